// Which number is the next one, in the words of the register's claims. None of this is run.
import ./number { Number, Side, last_place }
import ./order { Entrant, Order, Party }

// Whether the number is one of those beneath `predecessor`, or with none, a whole one on the side.
pub spec fn is_in_series(number: Number, side: Side, predecessor: Number?) -> Bool {
  number.predecessor() == predecessor and (predecessor is not none or number.side == side)
}

// The highest place that has ever been given in a series, even to someone who's gone or cancelled,
// or by an order that has been deleted.
pub spec fn last_given(
  orders: [Order],
  retired: [Number],
  side: Side,
  predecessor: Number?,
) -> Int {
  opaque

  claim 0 <= result <= last_place
  claim every order in orders {
    every party in order.newcomers {
      if is_in_series(party.number, side, predecessor) { party.number.place() <= result }
    }
  }

  claim every number in retired {
    if is_in_series(number, side, predecessor) { number.place() <= result }
  }

  claim result == 0
    or (any number in retired {
      is_in_series(number, side, predecessor) and number.place() == result
    })
    or any order in orders {
      any party in order.newcomers {
        is_in_series(party.number, side, predecessor) and party.number.place() == result
      }
    }

  order = orders.last() else return highest_among(retired, side, predecessor)
  earlier = last_given(orders[..orders.size - 1], retired, side, predecessor)
  max(earlier, highest_among(order.numbers(), side, predecessor))
}

spec fn highest_among(numbers: [Number], side: Side, predecessor: Number?) -> Int {
  opaque

  claim 0 <= result <= last_place
  claim every number in numbers {
    if is_in_series(number, side, predecessor) { number.place() <= result }
  }

  claim result == 0 or any number in numbers {
    is_in_series(number, side, predecessor) and number.place() == result
  }

  number = numbers.last() else return 0
  earlier = highest_among(numbers[..numbers.size - 1], side, predecessor)
  if is_in_series(number, side, predecessor) { max(earlier, number.place()) } else { earlier }
}

// The last place in a series once the entrants have been numbered. Heirs make one series, and
// other people make one on each side.
pub spec fn last_after(
  orders: [Order],
  retired: [Number],
  side: Side,
  predecessor: Number?,
  entrants: [Entrant],
) -> Int {
  last_given(orders, retired, side, predecessor)
    + entrants.count(entrant => predecessor is not none or entrant.side == side)
}

// Whether the parties are the entrants, who have each been given the next number in turn.
pub spec fn are_numbered_in_turn(
  parties: [Party],
  orders: [Order],
  retired: [Number],
  predecessor: Number?,
  entrants: [Entrant],
) -> Bool {
  parties.size == entrants.size and every x, entrant in entrants {
    parties[x].person == entrant.person
      and is_in_series(parties[x].number, entrant.side, predecessor)
      and parties[x].number.place()
        == last_after(orders, retired, entrant.side, predecessor, entrants[..x]) + 1
  }
}

// Whether there are enough numbers left for all of the entrants.
pub spec fn has_room(
  orders: [Order],
  retired: [Number],
  predecessor: Number?,
  entrants: [Entrant],
) -> Bool {
  every side: Side {
    last_after(orders, retired, side, predecessor, entrants) <= last_place
  }
}
