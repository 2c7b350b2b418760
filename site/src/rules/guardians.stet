// Whether a minor's guardian has died. A guardian is only a name, so this goes by the first order
// that records the death of a party who has that name.
import time { Date }
import unicode
import ./heading { Line }
import ./number { Number }
import ./order { Order }

// `guardian` is the dead party who has the guardian's name.
pub data Bereavement { minor: Number, guardian: Number }

data Death { party: Number, spelling: Text, recorded_on: Date }

// `lines` is the heading on the date.
pub fn bereavements(lines: [Line], orders: [Order], date: Date) -> List<Bereavement> {
  claim are_bereavements(result, lines, orders, date)

  deaths = recorded_deaths(lines, orders, date)
  lines.filter_map(line => bereavement(line, deaths))
}

fn recorded_deaths(lines: [Line], orders: [Order], date: Date) -> List<Death> {
  claim every death in result {
    any order in orders {
      order.date == death.recorded_on and records_death_of(death.spelling, order, lines, date)
    }
  }

  claim every order in orders {
    every spelled: Text {
      if records_death_of(spelled, order, lines, date) {
        any death in result {
          death.spelling == spelled and death.recorded_on == order.date
        }
      }
    }
  }

  orders
    .filter(order => order.is_in_force(date) and order.kind().records_death())
    .flat_map(order => lines.filter(line => line.number == order.act.subject()).map(line => {
      Death { party: line.number, spelling: spelling(line.person.name), recorded_on: order.date }
    }))
}

fn bereavement(line: Line, deaths: [Death]) -> Bereavement? {
  claim if result is some(it) { it.minor == line.number }
  claim (result is not none)
    == (not line.is_gone()
      and line.capacity() is :minor(name)
      and not name.is_blank()
      and (any death in deaths { death.spelling == spelling(name) })
      and every death in deaths {
        if death.spelling == spelling(name) { named_on(line) <= death.recorded_on }
      })

  :minor(guardian) = line.capacity() else return none
  if line.is_gone() or guardian.is_blank() { return none }
  spelled = spelling(guardian)
  first = try deaths.filter(death => death.spelling == spelled).min_by(death => death.recorded_on)

  // Someone who's named after that order can only be a namesake.
  if named_on(line) > first.recorded_on { return none }
  Bereavement { minor: line.number, guardian: first.party }
}

// Whether they're for just the minors who have dead guardians.
pub spec fn are_bereavements(
  found: [Bereavement],
  lines: [Line],
  orders: [Order],
  date: Date,
) -> Bool {
  (every line in lines {
    if has_dead_guardian(line, lines, orders, date) {
      any it in found { it.minor == line.number }
    }
  })
    and every it in found {
      any line in lines {
        line.number == it.minor and has_dead_guardian(line, lines, orders, date)
      }
    }
}

// Whether the death of someone with the guardian's name has been recorded by the date, and no such
// death had been before the day that the guardian was named.
pub spec fn has_dead_guardian(minor: Line, lines: [Line], orders: [Order], date: Date) -> Bool {
  not minor.is_gone()
    and minor.capacity() is :minor(guardian)
    and not guardian.is_blank()
    and (any order in orders { records_death_of(spelling(guardian), order, lines, date) })
    and every order in orders {
      if records_death_of(spelling(guardian), order, lines, date) { named_on(minor) <= order.date }
    }
}

spec fn records_death_of(spelled: Str, order: Order, lines: [Line], date: Date) -> Bool {
  not order.is_cancelled
    and order.date <= date
    and (order.act is :death(dead, _) | :substitution(dead, _) | :closing(dead, _, _))
    and any line in lines {
      line.number == dead and spelling(line.person.name) == spelled
    }
}

// The date of the latest appointment, or else of the order that brought the minor on record.
fn named_on(minor: Line) -> Date {
  minor.history.last_where(step => step.kind() == :guardianship)?.date else minor.arrival.date
}

// A name, apart from its capitals and spacing.
fn spelling(name: Str) -> Text { unicode.name_key(unicode.words(name).join("")) }

expect spelling("K. R.\u{a0}UMA") == spelling("k.r. Uma")
  and spelling("K R Uma") != spelling("K.R. Uma")
