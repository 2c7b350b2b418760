// Whether a minor's guardian has died. A guardian is only a name, so this goes by the first order
// that records the death of a party who has that name.
import time { Date }
import unicode
import ./heading { Line }
import ./order { Order }

// Whether the death of someone with the guardian's name has been recorded by the date, and no such
// death had been before the day that the guardian was named.
pub spec fn has_dead_guardian(minor: Line, lines: [Line], orders: [Order], date: Date) -> Bool {
  not minor.is_gone()
    and minor.capacity() is :minor(guardian)
    and not guardian.is_blank()
    and (any order in orders { records_death_of(guardian, order, lines, date) })
    and every order in orders {
      if records_death_of(guardian, order, lines, date) { named_on(minor) <= order.date }
    }
}

spec fn records_death_of(name: Str, order: Order, lines: [Line], date: Date) -> Bool {
  not order.is_cancelled
    and order.date <= date
    and (order.act is :death(dead, _) | :substitution(dead, _))
    and any line in lines { line.number == dead and spelling(line.person.name) == spelling(name) }
}

// The date of the latest appointment, or else of the order that brought the minor on record.
fn named_on(minor: Line) -> Date {
  minor.history.last_where(step => step.kind() == :guardianship)?.date else minor.arrival.date
}

// A name, apart from its capitals and spacing.
fn spelling(name: Str) -> Text { unicode.name_key(unicode.words(name).join("")) }

expect spelling("K. R.\u{a0}UMA") == spelling("k.r. Uma") and spelling("K R Uma") != spelling("K.R. Uma")
