// Tells the typist why the register refused a change.
import ../rules/case { Case }
import ../rules/chronology { Conflict }
import ../rules/english { dotted }
import ../rules/number { last_place }
import ../rules/order { Kind, Order }
import ../rules/register { Refusal }
import ./people { Problem }

pub const changed_elsewhere =
  "This case has been changed in another tab. Close this form and try again."

// `order` is what was to go at position `at` in the register.
pub fn explain(refusal: Refusal, case: Case, at: Size, order: Order) -> Problem {
  var orders = case.register.orders
  if at < orders.size { orders[at] = order } else { orders.push(order) }
  text = match refusal {
    :conflict(conflict) => describe(conflict, case, orders, conflict.at == at)
    :out_of_numbers => "A list can't be numbered past {last_place}."
    :malformed => changed_elsewhere
  }

  Problem { text }
}

// `is_own` is false if the change would make nonsense of some other order.
fn describe(conflict: Conflict, case: Case, orders: [Order], is_own: Bool) -> Text {
  date = dotted(orders[conflict.at].date)
  state = match conflict.flaw {
    :before_filing if is_own =>
      return "An order can't be dated before the filing, on {dotted(orders[0].date)}."
    :before_filing => return "The case can't have been filed after its order dated {date}."
    :brings_nobody => return "Enter at least one name."
    :death_after_order => return "The date of death can't be after the date of the order."
    :not_on_record => "not on record"
    :not_a_minor => "not a minor"
    :cannot_follow(at) =>
      "already {outcome(orders[at].kind())} by the order dated {dotted(orders[at].date)}"
  }

  who = orders[conflict.at].act.subject().map(number => case.identify(number)) else "the party"
  if is_own { return "On {date}, {who}, was {state}." }
  would_be = if state.strip_prefix("not ") is some(rest) { "not be {rest}" } else { "be {state}" }
  "That conflicts with the order dated {date}, when {who}, would {would_be}."
}

table outcome(kind: Kind) -> Str {
  :striking_out => "struck out"
  :majority     => "declared major"
  else          => "recorded as deceased"
}
