// What's unsettled in a heading itself, whether or not a draft mentions it.
import time { Date }
import ./check { Concern }
import ./guardians { bereavements }
import ./heading { Line, lines_on }
import ./order { Order }
import ./register { Register }

pub type LooseEnd = no_heirs(Line) | minor(Concern)

// `lines` is the heading on the date.
pub fn outstanding(lines: [Line], orders: [Order], date: Date) -> List<LooseEnd> {
  bereaved = bereavements(lines, orders.filter(order => order.is_in_force(date)), date)
  lines.filter_map(line => {
    if line.lacks_guardian() { return LooseEnd.minor(:no_guardian(line.number)) }
    if bereaved.first_where(it => it.minor == line.number) is some(bereavement) {
      return LooseEnd.minor(:dead_guardian(bereavement))
    }

    if line.lacks_heirs(lines) { LooseEnd.no_heirs(line) } else { none }
  })
}

// Two registers that differ only in later orders, or in cancelled ones, have the same loose ends.
pub proof fn later_orders_settle_nothing(one: Register, other: Register, date: Date) {
  require one.orders.filter(order => not order.is_cancelled and order.date <= date)
    == other.orders.filter(order => not order.is_cancelled and order.date <= date)

  claim outstanding(lines_on(one, date), one.orders, date)
    == outstanding(lines_on(other, date), other.orders, date)
}
