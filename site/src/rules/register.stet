// The register of a case: its filing and its orders, in the order that they were entered. This is
// the only place where numbers are given. Only a cancelled order is ever taken out of it, and its
// numbers stay behind.
import json { Json }
import time { Date }
import ./chronology { Conflict, first_conflict, flaw_at, makes_sense, stays_sound_without }
import ./number { Number, Place, Side, last_place }
import ./numbering { are_numbered_in_turn, has_room, is_in_series, last_after, last_given }
import ./order { Act, Entrant, Order, Party, kind_of }

pub type Refusal =
  | conflict(Conflict)
  | out_of_numbers
  // A second filing, a cancelled one, people on an order that brings none, or a changed number.
  | malformed

// `retired` has the numbers that deleted orders gave, and `deletions` has the position that each of
// those orders had when it went.
pub type Register {
  pub readonly orders: List<Order>,
  pub readonly retired: List<Number> = [],
  pub readonly deletions: List<Size> = [],
}
  claim begins_with_filing(@orders)
  // allow(slow-guard): Even a very large suit has only some hundreds of parties.
  claim has_unique_numbers(@orders)
  claim has_heirs_beneath(@orders)
  // allow(slow-guard): There are fewer still of these.
  claim are_unused(@retired, @orders)
  claim @retired.is_empty() or not @deletions.is_empty()
  claim every at in 0..@orders.size { flaw_at(@orders, at) is none }
  claim every method {
    keeps_numbers(old self, self)
      or any at in 0..(old self).orders.size { is_deletion(old self, self, at) }
  }

pub Register is Json

fn begins_with_filing(orders: [Order]) -> Bool {
  [filing, ..] = orders else return false
  filing.act == :filing and not filing.is_cancelled and orders[1..].all(it => it.act != :filing)
}

// No number belongs to two people, whether they're living, dead, struck out or cancelled.
pub spec fn has_unique_numbers(orders: [Order]) -> Bool {
  every i, order in orders {
    every j, other in orders {
      every x, party in order.newcomers {
        every y, rival in other.newcomers { party.number != rival.number or (i, x) == (j, y) }
      }
    }
  }
}

// Nobody has any of these numbers.
spec fn are_unused(numbers: [Number], orders: [Order]) -> Bool {
  every order in orders {
    every party in order.newcomers { not numbers.has(party.number) }
  }
}

// A successor is directly beneath the one they replace, and nobody else is beneath anyone.
spec fn has_heirs_beneath(orders: [Order]) -> Bool {
  every order in orders {
    every party in order.newcomers { party.number.predecessor() == order.act.replaced() }
  }
}

// Whether every number that has been given is still where it was, in the order that gave it or
// among the retired. Since no number appears twice, it then can't have gone to anyone else's entry.
pub spec fn keeps_numbers(before: Register, after: Register) -> Bool {
  (after.retired, after.deletions) == (before.retired, before.deletions)
    and after.orders.size >= before.orders.size
    and every at, order in before.orders {
      every x, party in order.newcomers {
        after.orders[at].newcomers.get(x)?.number == party.number
      }
    }
}

// Whether the one difference is that a cancelled order has gone from `at`, leaving its numbers.
pub spec fn is_deletion(before: Register, after: Register, at: Int) -> Bool {
  0 <= at < before.orders.size
    and before.orders[at].is_cancelled
    and after.orders == before.orders[..at] + before.orders[at + 1..]
    and after.retired == before.retired + before.orders[at].numbers()
    and after.deletions == before.deletions + [at]
}

pub fn Register.file(date: Date, parties: [Entrant]) -> Register {
  claim succeeds == (parties.size > 0 and has_room([], [], none, parties))
  claim if succeeds {
    result.orders is [filing]
      and filing.date == date
      and are_numbered_in_turn(filing.newcomers, [], [], none, parties)
  }

  var orders: List<Order> = [Order { date, act: :filing }]
  bring_in(edit orders, [], 0, parties)
  check(orders)
  Register { orders }
}

pub fn Register.filed_on(self) -> Date { @orders[0].date }

pub fn Register.party(self, number: Number) -> Party? {
  claim every order in @orders {
    every party in order.newcomers {
      if party.number == number { result == party }
    }
  }

  for order in @orders {
    if order.newcomers.first_where(party => party.number == number) is some(party) { return party }
  }

  none
}

// The dates on which the heading changes, earliest first.
pub fn Register.dates(self) -> List<Date> {
  var dates = Set<Date>()
  for order in @orders {
    if not order.is_cancelled { dates.add(order.date) }
  }

  dates.keys().sorted()
}

// Enters a new order, and numbers the people that it brings. Its representatives get no number.
pub fn Register.record(
  edit self,
  date: Date,
  act: Act,
  note: Str,
  entrants: [Entrant],
  representatives: [Number] = [],
) {
  // Every sensible order is accepted, even an old one that's typed in late, and no other is.
  spec is_well_formed = act != :filing
    and (entrants.is_empty() or kind_of(act).brings_parties())
    and (representatives.is_empty() or kind_of(act) == :substitution)
    and has_room(old @orders, old @retired, act.replaced(), entrants)
  claim if not is_well_formed { fails }
  claim every made: Order {
    if (made.date, made.act, made.note, made.is_cancelled) == (date, act, note, false)
        and made.representatives == representatives
        and are_numbered_in_turn(
          made.newcomers,
          old @orders,
          old @retired,
          act.replaced(),
          entrants,
        ) {
      succeeds == (is_well_formed and makes_sense(old @orders + [made]))
    }
  }

  claim if fails { identical(self, old self) }
  claim if succeeds {
    @orders.last() is some(made)
      and @orders == old @orders + [made]
      and (made.date, made.act, made.is_cancelled) == (date, act, false)
      and made.representatives == representatives
      and made.newcomers.map(party => party.person) == entrants.map(entrant => entrant.person)
      and are_numbered_in_turn(made.newcomers, old @orders, old @retired, act.replaced(), entrants)
  }

  if act == :filing { fail Refusal.malformed }
  if kind_of(act) != :substitution and not representatives.is_empty() { fail Refusal.malformed }
  var orders = @orders + [Order { date, act, note, representatives }]
  bring_in(edit orders, @retired, @orders.size, entrants)
  spec entered = orders[@orders.size]
  prove orders == @orders + [entered]

  // There's only one way to number them.
  prove every made: Order {
    if are_numbered_in_turn(made.newcomers, @orders, @retired, act.replaced(), entrants) {
      made.newcomers == entered.newcomers
    }
  }

  check(orders)
  @orders = orders
}

// Corrects, cancels or restores an order, and numbers anyone who was left out of it. Everyone who
// has a number keeps it.
pub fn Register.revise(edit self, at: Size, revised: Order, omitted: [Entrant]) {
  require at < @orders.size

  // A correction is accepted if it keeps its party and numbers, and the orders still make sense
  // with anyone whom it adds. Another heir can unsettle a later closing.
  spec was = (old @orders)[at]
  claim every made: Order {
    if revised.kind() == was.kind()
        and revised.act.subject() == was.act.subject()
        and revised.numbers() == was.numbers()
        and not (at == 0 and revised.is_cancelled)
        and (omitted.is_empty()
          or (revised.kind().brings_parties()
            and has_room(old @orders, old @retired, revised.act.replaced(), omitted)))
        and is_completion(made, revised, old self, omitted) {
      succeeds == makes_sense((old @orders).with_item_at(at, made))
    }
  }

  claim if fails { identical(self, old self) }
  claim @orders.size == old @orders.size
  claim every other in 0..@orders.size { other == at or @orders[other] == (old @orders)[other] }
  claim every x, party in (old @orders)[at].newcomers {
    @orders[at].newcomers.get(x)?.number == party.number
  }

  claim if succeeds { is_completion(@orders[at], revised, old self, omitted) }

  if not is_revision(revised, @orders[at]) { fail Refusal.malformed }
  var orders = @orders
  orders[at] = revised
  prove every side: Side {
    last_given(orders, @retired, side, revised.act.replaced())
      == last_given(@orders, @retired, side, revised.act.replaced())
  }

  bring_in(edit orders, @retired, at, omitted)
  check(orders)
  @orders = orders
}

// Takes a cancelled order out for good.
pub fn Register.delete(edit self, at: Size) {
  require at < @orders.size and @orders[at].is_cancelled
  claim is_deletion(old self, self, at)

  spec before = @orders
  @retired += @orders[at].numbers()
  @deletions.push(at)
  @orders.remove(at)
  prove every i in 0..@orders.size { flaw_at(@orders, i) is none } by {
    stays_sound_without(before, at, @orders, i)
  }
}

// Whether `made` is the order with the entrants numbered at the end of its list.
spec fn is_completion(made: Order, order: Order, register: Register, entrants: [Entrant]) -> Bool {
  kept = order.newcomers.size
  made == Order { ..order, newcomers: made.newcomers }
    and made.newcomers.size >= kept
    and made.newcomers[..kept] == order.newcomers
    and are_numbered_in_turn(
      made.newcomers[kept..],
      register.orders,
      register.retired,
      order.act.replaced(),
      entrants,
    )
}

fn is_revision(revised: Order, original: Order) -> Bool {
  revised.kind() == original.kind()
    and revised.act.subject() == original.act.subject()
    and revised.numbers() == original.numbers()
    and not (revised.is_cancelled and revised.act == :filing)
}

fn check(orders: [Order]) {
  if first_conflict(orders) is some(conflict) { fail Refusal.conflict(conflict) }
}

// Whether the one difference is that the order at `at` has more people at the end of its list.
spec fn only_adds_parties(before: [Order], after: [Order], at: Size) -> Bool {
  at < before.size == after.size
    and (every other in 0..after.size { other == at or after[other] == before[other] })
    and after[at] == Order { ..before[at], newcomers: after[at].newcomers }
    and after[at].newcomers.size >= before[at].newcomers.size
    and after[at].newcomers[..before[at].newcomers.size] == before[at].newcomers
}

fn bring_in(edit orders: List<Order>, retired: [Number], at: Size, entrants: [Entrant]) {
  require at < orders.size
  spec predecessor = (old orders)[at].act.replaced()
  spec kept = (old orders)[at].newcomers.size
  claim succeeds
    == (entrants.is_empty()
      or ((old orders)[at].kind().brings_parties()
        and has_room(old orders, retired, predecessor, entrants)))
  claim if has_unique_numbers(old orders) { has_unique_numbers(orders) }
  claim if has_heirs_beneath(old orders) { has_heirs_beneath(orders) }
  claim if are_unused(retired, old orders) { are_unused(retired, orders) }
  claim if succeeds {
    only_adds_parties(old orders, orders, at)
      and are_numbered_in_turn(
        orders[at].newcomers[kept..],
        old orders,
        retired,
        predecessor,
        entrants,
      )
  }

  for x, entrant in entrants {
    invariant only_adds_parties(old orders, orders, at)
    invariant orders[at].newcomers.size == kept + x
    invariant x == 0 or orders[at].kind().brings_parties()
    invariant every side: Side {
      last_given(orders, retired, side, predecessor)
        == last_after(old orders, retired, side, predecessor, entrants[..x])
    }

    invariant are_numbered_in_turn(
      orders[at].newcomers[kept..],
      old orders,
      retired,
      predecessor,
      entrants[..x],
    )
    invariant if has_unique_numbers(old orders) { has_unique_numbers(orders) }
    invariant if has_heirs_beneath(old orders) { has_heirs_beneath(orders) }
    invariant if are_unused(retired, old orders) { are_unused(retired, orders) }

    if not orders[at].kind().brings_parties() { fail Refusal.malformed }
    number = next_number(orders, retired, entrant.side, orders[at].act.replaced())
      else fail Refusal.out_of_numbers
    orders[at].newcomers.push(Party { number, person: entrant.person })
  }
}

// The number after the highest that has ever been given on a side, or beneath a predecessor.
pub fn next_number(
  orders: [Order],
  retired: [Number],
  side: Side,
  predecessor: Number?,
) -> Number? {
  claim if result is some(number) {
    number.predecessor() == predecessor
      and orders.all(order => not order.brings(number))
      and not retired.has(number)
  }

  claim if result is some(number) {
    is_in_series(number, side, predecessor)
      and number.place() == last_given(orders, retired, side, predecessor) + 1
  }

  claim (result is none) == (last_given(orders, retired, side, predecessor) == last_place)

  numbers = orders.flat_map(order => order.numbers()) + retired
  prove every order in orders {
    every party in order.newcomers { numbers.has(party.number) }
  }

  prove every number in numbers {
    retired.has(number) or any order in orders { order.brings(number) }
  }

  highest = numbers
      .filter(
        given => given.predecessor() == predecessor
          and (predecessor is not none or given.side == side)
      )
      .map(given => given.place())
      .max()
    else 0
  place = try Place.of(highest + 1)
  if predecessor is some(deceased) { deceased.heir(place) } else { Number { side, serial: place } }
}
