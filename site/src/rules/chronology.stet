// Whether a case's orders make sense in the order of their dates. Old orders are often typed in
// late, so a new one has to fit with those after it as well as those before.
import time { Date }
import ./number { Number }
import ./order { Act, Kind, Order, kind_of }

// What's wrong with an order. A number here is the position of another order in the list.
pub type Flaw =
  | before_filing
  | brings_nobody
  | death_after_order
  | not_on_record
  | not_a_minor
  | cannot_follow(earlier: Size)
  | unfit(representative: Number, Unfitness)
  | has_successor(Number)
  | already_closed(earlier: Size)

// Why a party can't be named to represent the deceased.
pub type Unfitness = is_deceased | is_heir | not_on_record | gone(earlier: Size) | already_named

pub data Conflict { at: Size, flaw: Flaw }

// For two orders about one party. More heirs can be brought on record after the first of them.
pub table may_follow(earlier: Kind, later: Kind) -> Bool {
  :striking_out                       | _                          => false
  :death or :substitution or :closing | :substitution or :closing  => true
  :death or :closing                  | :striking_out              => true
  :death or :substitution or :closing | _                          => false
  :majority                           | :guardianship or :majority => false
  _                                   | _                          => true
}

// Nothing follows a striking out. The dead can only be succeeded, have their death closed, or be
// struck out if they haven't been succeeded. Any order can be made about the living, except to
// treat a declared major as a minor.
claim every later: Kind {
  not may_follow(:striking_out, later)
    and may_follow(:death, later) == (later is :substitution | :closing | :striking_out)
    and may_follow(:closing, later) == may_follow(:death, later)
    and may_follow(:substitution, later) == (later is :substitution | :closing)
    and may_follow(:guardianship, later)
    and may_follow(:majority, later) == (later is not :guardianship | :majority)
}

// Whether every order makes sense among the others.
pub spec fn makes_sense(orders: [Order]) -> Bool {
  every at in 0..orders.size { orders[at].is_cancelled or is_sound(orders, at) }
}

spec fn is_sound(orders: [Order], at: Int) -> Bool {
  require 0 <= at < orders.size

  order = orders[at]
  (not order.kind().brings_parties() or order.newcomers.size + order.representatives.size > 0)
    and can_be_made(orders, at, order.date, order.act)
    and has_fit_representatives(orders, at)
    and (order.kind() != :closing or is_unsettled(orders, at))
}

// Whether the orders that precede this one leave its party with no heir or representative who
// isn't struck out, and no closing that isn't superseded. That's so of anyone living.
spec fn is_unsettled(orders: [Order], at: Int) -> Bool {
  require 0 <= at < orders.size

  (date, party) = (orders[at].date, orders[at].act.subject())
  every i, order in orders {
    if precedes(order, i, date, at) and order.act.subject() == party {
      (every heir in order.newcomers { was_struck_out(orders, at, date, heir.number) })
        and (every it in order.representatives { was_struck_out(orders, at, date, it) })
        and (order.kind() != :closing or was_superseded(orders, i, at))
    }
  }
}

spec fn was_superseded(orders: [Order], closing: Int, at: Int) -> Bool {
  require 0 <= closing < orders.size and 0 <= at < orders.size

  any i, order in orders {
    order.kind() == :substitution
      and order.act.subject() == orders[closing].act.subject()
      and precedes(orders[closing], closing, order.date, i)
      and precedes(order, i, orders[at].date, at)
  }
}

spec fn was_struck_out(orders: [Order], at: Int, date: Date, party: Number) -> Bool {
  any i, order in orders {
    precedes(order, i, date, at) and order.act == :striking_out(party)
  }
}

spec fn has_fit_representatives(orders: [Order], at: Int) -> Bool {
  require 0 <= at < orders.size

  order = orders[at]
  every x, party in order.representatives {
    not order.representatives[..x].has(party)
      and can_represent(orders, at, order.date, party, order.act.subject())
  }
}

// Whether the preceding orders have the party living and on record, and not yet standing for the
// deceased.
spec fn can_represent(
  orders: [Order],
  at: Int,
  date: Date,
  party: Number,
  deceased: Number?,
) -> Bool {
  party != deceased
    and (deceased is none or party.predecessor() != deceased)
    and (any i, order in orders { precedes(order, i, date, at) and order.brings(party) })
    and every i, order in orders {
      if precedes(order, i, date, at) {
        order.act.removed() != party
          and not (order.act.subject() == deceased and order.representatives.has(party))
      }
    }
}

// Whether the act makes sense after the orders that precede it: those with an earlier date, and
// those of its own date that were entered before position `at`.
spec fn can_be_made(orders: [Order], at: Int, date: Date, act: Act) -> Bool {
  if orders.size == 0 or date < orders[0].date { return false }
  if act.died_on() is some(died_on) and died_on > date { return false }
  subject = act.subject() else return true
  has_joined = any order in orders {
    not order.is_cancelled and order.date <= date and order.brings(subject)
  }

  is_allowed = every i, order in orders {
    if order.act.subject() == subject and precedes(order, i, date, at) {
      may_follow(order.kind(), kind_of(act))
    }
  }

  was_minor = any i, order in orders {
    (any party in order.newcomers { party.number == subject and party.person.capacity != :adult })
      or (order.act.subject() == subject
        and order.kind() == :guardianship
        and precedes(order, i, date, at))
  }

  has_joined and is_allowed and (kind_of(act) != :majority or was_minor)
}

spec fn precedes(order: Order, position: Int, date: Date, at: Int) -> Bool {
  not order.is_cancelled and (order.date < date or (order.date == date and position < at))
}

pub proof fn succeeded_are_never_struck_out(orders: [Order], at: Int, party: Number) {
  require every i in 0..orders.size { flaw_at(orders, i) is none }
  require 0 <= at < orders.size
    and not orders[at].is_cancelled
    and orders[at].act.replaced() == party

  claim every i, other in orders { other.is_cancelled or other.act != :striking_out(party) } by {
    prove flaw_at(orders, i) is none and flaw_at(orders, at) is none
  }
}

pub proof fn representatives_are_fit(orders: [Order], at: Size, party: Number) {
  require at < orders.size and flaw_at(orders, at) is none
  require not orders[at].is_cancelled and orders[at].representatives.has(party)

  claim any order in orders {
    not order.is_cancelled and order.date <= orders[at].date and order.brings(party)
  }

  claim every order in orders {
    if not order.is_cancelled and order.date < orders[at].date { order.act.removed() != party }
  }
}

// No order relies on a cancelled one, so each still makes sense once that one has been taken out.
pub proof fn stays_sound_without(orders: [Order], gone: Int, rest: [Order], at: Int) {
  require 0 < gone < orders.size and orders[gone].is_cancelled
  require rest == orders[..gone] + orders[gone + 1..] and 0 <= at < rest.size
  require every party in orders[gone].newcomers {
    every order in orders { order.is_cancelled or not order.brings(party.number) }
  }

  require makes_sense(orders)

  claim rest[at].is_cancelled or is_sound(rest, at)

  if rest[at].is_cancelled { return }
  was = if at < gone { at } else { at + 1 }
  order = rest[at]
  prove order == orders[was] and is_sound(orders, was)

  prove can_be_made(rest, at, order.date, order.act)
  prove has_fit_representatives(rest, at)
  prove every party: Number {
    if was_struck_out(orders, was, order.date, party) {
      was_struck_out(rest, at, order.date, party)
    }
  }

  prove every i in 0..rest.size {
    if was_superseded(orders, if i < gone { i } else { i + 1 }, was) { was_superseded(rest, i, at) }
  }
}

// Whether the order at `first` comes before one with that date and position. Orders of one date
// count in the order that they were entered.
fn is_earlier(orders: [Order], first: Size, date: Date, at: Size) -> Bool {
  not orders[first].is_cancelled and (orders[first].date, first) < (date, at)
}

pub fn first_conflict(orders: [Order]) -> Conflict? {
  claim (result is none) == (every at in 0..orders.size { flaw_at(orders, at) is none })
  claim (result is none) == makes_sense(orders)

  for at in 0..orders.size {
    if flaw_at(orders, at) is some(flaw) { return Conflict { at, flaw } }
  }

  none
}

pub fn flaw_at(orders: [Order], at: Size) -> Flaw? {
  require at < orders.size
  claim (result is none) == (orders[at].is_cancelled or is_sound(orders, at))

  order = orders[at]
  if order.is_cancelled { return none }
  if order.date < orders[0].date { return :before_filing }
  if order.kind().brings_parties()
      and order.newcomers.is_empty()
      and order.representatives.is_empty() {
    return :brings_nobody
  }

  if order.act.died_on() is some(died_on) and died_on > order.date { return :death_after_order }

  subject = try order.act.subject()
  if not orders.any(other => other.is_in_force(order.date) and other.brings(subject)) {
    return :not_on_record
  }

  var is_minor = orders.any(other => other.newcomers.any(party => {
    party.number == subject and party.person.capacity != :adult
  }))

  spec joined_as_minor = is_minor
  for earlier, other in orders {
    invariant is_minor
      == (joined_as_minor or any i in 0..earlier {
        orders[i].act.subject() == subject
          and orders[i].kind() == :guardianship
          and precedes(orders[i], i, order.date, at)
      })

    if other.act.subject() != subject or not is_earlier(orders, earlier, order.date, at) {
      continue
    }

    if not may_follow(other.kind(), order.kind()) { return :cannot_follow(earlier) }
    if other.kind() == :guardianship { is_minor = true }
  }

  if order.kind() == :majority and not is_minor { return :not_a_minor }
  if order.kind() == :closing { settlement(orders, at) } else { unfit_representative(orders, at) }
}

// What has already settled the death that this order would close.
fn settlement(orders: [Order], at: Size) -> Flaw? {
  require at < orders.size
  claim (result is none) == is_unsettled(orders, at)

  (date, party) = (orders[at].date, orders[at].act.subject())
  for earlier, other in orders {
    if other.act.subject() != party or not is_earlier(orders, earlier, date, at) { continue }
    if other.kind() == :closing and not is_superseded(orders, earlier, at) {
      return :already_closed(earlier)
    }

    for heir in other.newcomers {
      if not is_struck_out(orders, at, heir.number) { return :has_successor(heir.number) }
    }

    for named in other.representatives {
      if not is_struck_out(orders, at, named) { return :has_successor(named) }
    }
  }

  none
}

// Whether a substitution comes between the closing and the order at `at`.
fn is_superseded(orders: [Order], closing: Size, at: Size) -> Bool {
  require closing < orders.size and at < orders.size
  claim result == was_superseded(orders, closing, at)

  for between, order in orders {
    if order.kind() == :substitution
        and order.act.subject() == orders[closing].act.subject()
        and is_earlier(orders, closing, order.date, between)
        and is_earlier(orders, between, orders[at].date, at) {
      return true
    }
  }

  false
}

// Whether the party was struck out before the order at `at`.
fn is_struck_out(orders: [Order], at: Size, party: Number) -> Bool {
  require at < orders.size
  claim result == was_struck_out(orders, at, orders[at].date, party)

  for earlier, order in orders {
    if order.act is :striking_out(struck)
        and struck == party
        and is_earlier(orders, earlier, orders[at].date, at) {
      return true
    }
  }

  false
}

fn unfit_representative(orders: [Order], at: Size) -> Flaw? {
  require at < orders.size
  claim (result is none) == has_fit_representatives(orders, at)

  order = orders[at]
  for x, party in order.representatives {
    if order.representatives[..x].has(party) { return :unfit(party, :already_named) }
    if unfitness(orders, at, order.date, party, order.act.subject()) is some(why) {
      return :unfit(party, why)
    }
  }

  none
}

// What keeps an order with that position and date from naming the party. `deceased` is none on a
// form where they have yet to be chosen.
pub fn unfitness(
  orders: [Order],
  at: Size,
  date: Date,
  party: Number,
  deceased: Number?,
) -> Unfitness? {
  claim (result is none) == can_represent(orders, at, date, party, deceased)

  if party == deceased { return :is_deceased }
  if deceased is not none and party.predecessor() == deceased { return :is_heir }

  var has_joined = false
  for earlier, other in orders {
    if not is_earlier(orders, earlier, date, at) { continue }
    if other.act.removed() == party { return :gone(earlier) }
    if other.act.subject() == deceased and other.representatives.has(party) {
      return :already_named
    }

    if other.brings(party) { has_joined = true }
  }

  if has_joined { none } else { :not_on_record }
}
