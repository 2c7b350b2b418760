// Whether a case's orders make sense in the order of their dates. Old orders are often typed in
// late, so a new one has to fit with those after it as well as those before.
import time { Date }
import ./number { Number }
import ./order { Act, Kind, Order, kind_of }

// What's wrong with an order. A number here is the position of another order in the list.
pub type Flaw =
  | before_filing
  | brings_nobody
  | death_after_order
  | not_on_record
  | not_a_minor
  | cannot_follow(earlier: Size)

pub data Conflict { at: Size, flaw: Flaw }

// For two orders about one party. More heirs can be brought on record after the first of them.
pub table may_follow(earlier: Kind, later: Kind) -> Bool {
  :striking_out           | _                          => false
  :death or :substitution | :substitution              => true
  :death                  | :striking_out              => true
  :death or :substitution | _                          => false
  :majority               | :guardianship or :majority => false
  _                       | _                          => true
}

// Nothing follows a striking out. The dead can only be succeeded, or struck out if they haven't
// been. Any order can be made about the living, except to treat a declared major as a minor.
claim every later: Kind {
  not may_follow(:striking_out, later)
    and may_follow(:death, later) == (later is :substitution | :striking_out)
    and may_follow(:substitution, later) == (later == :substitution)
    and may_follow(:guardianship, later)
    and may_follow(:majority, later) == (later is not :guardianship | :majority)
}

// Whether every order makes sense among the others.
pub spec fn makes_sense(orders: [Order]) -> Bool {
  every at in 0..orders.size { orders[at].is_cancelled or is_sound(orders, at) }
}

spec fn is_sound(orders: [Order], at: Int) -> Bool {
  require 0 <= at < orders.size

  order = orders[at]
  (not order.kind().brings_parties() or order.newcomers.size > 0)
    and can_be_made(orders, at, order.date, order.act)
}

// Whether the act makes sense after the orders that precede it: those with an earlier date, and
// those of its own date that were entered before position `at`.
spec fn can_be_made(orders: [Order], at: Int, date: Date, act: Act) -> Bool {
  if orders.size == 0 or date < orders[0].date { return false }
  if act.died_on() is some(died_on) and died_on > date { return false }
  subject = act.subject() else return true
  has_joined = any order in orders {
    not order.is_cancelled and order.date <= date and order.brings(subject)
  }

  is_allowed = every i, order in orders {
    if order.act.subject() == subject and precedes(order, i, date, at) {
      may_follow(order.kind(), kind_of(act))
    }
  }

  was_minor = any i, order in orders {
    (any party in order.newcomers { party.number == subject and party.person.capacity != :adult })
      or (order.act.subject() == subject
        and order.kind() == :guardianship
        and precedes(order, i, date, at))
  }

  has_joined and is_allowed and (kind_of(act) != :majority or was_minor)
}

spec fn precedes(order: Order, position: Int, date: Date, at: Int) -> Bool {
  not order.is_cancelled and (order.date < date or (order.date == date and position < at))
}

// Whether a new order makes sense on its date, and any later ones about its party still do.
pub spec fn fits(orders: [Order], date: Date, act: Act) -> Bool {
  can_be_made(orders, orders.size, date, act) and every later in orders {
    if act.subject() is some(subject)
        and later.act.subject() == subject
        and not later.is_cancelled
        and later.date > date {
      may_follow(kind_of(act), later.kind())
    }
  }
}

pub proof fn succeeded_are_never_struck_out(orders: [Order], at: Int, party: Number) {
  require every i in 0..orders.size { flaw_at(orders, i) is none }
  require 0 <= at < orders.size
    and not orders[at].is_cancelled
    and orders[at].act.replaced() == party

  claim every i, other in orders { other.is_cancelled or other.act != :striking_out(party) } by {
    prove flaw_at(orders, i) is none and flaw_at(orders, at) is none
  }
}

// Orders of one date count in the order that they were entered.
fn is_earlier(orders: [Order], first: Size, second: Size) -> Bool {
  not orders[first].is_cancelled and (orders[first].date, first) < (orders[second].date, second)
}

pub fn first_conflict(orders: [Order]) -> Conflict? {
  claim (result is none) == (every at in 0..orders.size { flaw_at(orders, at) is none })
  claim (result is none) == makes_sense(orders)

  for at in 0..orders.size {
    if flaw_at(orders, at) is some(flaw) { return Conflict { at, flaw } }
  }

  none
}

pub fn flaw_at(orders: [Order], at: Size) -> Flaw? {
  require at < orders.size
  claim (result is none) == (orders[at].is_cancelled or is_sound(orders, at))

  order = orders[at]
  if order.is_cancelled { return none }
  if order.date < orders[0].date { return :before_filing }
  if order.kind().brings_parties() and order.newcomers.is_empty() { return :brings_nobody }
  if order.act.died_on() is some(died_on) and died_on > order.date { return :death_after_order }

  subject = try order.act.subject()
  if not orders.any(other => other.is_in_force(order.date) and other.brings(subject)) {
    return :not_on_record
  }

  var is_minor = orders.any(other => other.newcomers.any(party => {
    party.number == subject and party.person.capacity != :adult
  }))

  spec joined_as_minor = is_minor
  for earlier, other in orders {
    invariant is_minor
      == (joined_as_minor or any i in 0..earlier {
        orders[i].act.subject() == subject
          and orders[i].kind() == :guardianship
          and precedes(orders[i], i, order.date, at)
      })

    if other.act.subject() != subject or not is_earlier(orders, earlier, at) { continue }
    if not may_follow(other.kind(), order.kind()) { return :cannot_follow(earlier) }
    if other.kind() == :guardianship { is_minor = true }
  }

  if order.kind() == :majority and not is_minor { :not_a_minor } else { none }
}
