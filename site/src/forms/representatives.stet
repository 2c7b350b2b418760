// What the form for a substitution says about those who are already parties.
import time { Date }
import ../rules/case { Case }
import ../rules/chronology { unfitness }
import ../rules/english { capitalized }
import ../rules/heading { Line }
import ../rules/number { Number }
import ./people { Row, tidy }

// Those who can be named for the deceased. `lines` is the heading on the order's date, and
// `correcting` is the order's position if it's already in the register.
pub fn choices(
  case: Case,
  lines: [Line],
  date: Date,
  deceased: Number?,
  correcting: Size?,
) -> List<Line> {
  at = correcting else case.register.orders.size

  // An order that's being moved to a later date mustn't stand in its own way.
  var orders = copy case.register.orders
  if at < orders.size { orders[at].is_cancelled = true }
  lines.filter(line => unfitness(orders, at, date, line.number, deceased) is none)
}

// A sentence for each living party who has just the name of one of the heirs.
pub fn namesakes(case: Case, lines: [Line], deceased: Number?, heirs: [Row]) -> List<Text> {
  names = Set.of(heirs.map(row => tidy(row.name)))
  lines
    .filter(line => names.has(line.person.name) and not line.is_gone() and line.number != deceased)
    .filter(
      line => heirs.any(row => row.number != line.number and tidy(row.name) == line.person.name)
    )
    .map(
      line => "{capitalized(case.proceeding.cite(line.number))} already has the name {line.person.name}."
    )
}
