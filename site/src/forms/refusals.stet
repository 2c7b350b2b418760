// Tells the typist why the register refused a change.
import ../rules/case { Case }
import ../rules/chronology { Conflict, Unfitness }
import ../rules/english { dotted }
import ../rules/number { Number, last_place }
import ../rules/order { Kind, Order }
import ../rules/register { Refusal }
import ./people { Problem }

pub const changed_elsewhere =
  "This case has been changed in another tab. Close this form and try again."

// `order` is what was to go at position `at` in the register.
pub fn explain(refusal: Refusal, case: Case, at: Size, order: Order) -> Problem {
  var orders = case.register.orders
  if at < orders.size { orders[at] = order } else { orders.push(order) }
  text = match refusal {
    :conflict(conflict) => describe(conflict, case, orders, conflict.at == at)
    :out_of_numbers => "A list can't be numbered past {last_place}."
    :malformed => changed_elsewhere
  }

  Problem { text }
}

// `is_own` is false if the change would make nonsense of some other order.
fn describe(conflict: Conflict, case: Case, orders: [Order], is_own: Bool) -> Text {
  date = dotted(orders[conflict.at].date)
  state = match conflict.flaw {
    :before_filing if is_own =>
      return "An order can't be dated before the filing, on {dotted(orders[0].date)}."
    :before_filing => return "The case can't have been filed after its order dated {date}."
    :brings_nobody => return "Enter at least one name."
    :death_after_order => return "The date of death can't be after the date of the order."
    :not_on_record => "not on record"
    :not_a_minor => "not a minor"
    :cannot_follow(at) => already(orders[at])
    :has_successor(party) =>
      "not outstanding, with {case.proceeding.cite(party)} as a legal representative"
    :already_closed(at) =>
      "not outstanding, since the order dated {dotted(orders[at].date)} had closed the death"
    :unfit(party, why) =>
      return describe_unfit(party, why, orders[conflict.at], case, orders, is_own)
  }

  who = orders[conflict.at].act.subject().map(number => set_off(case, number)) else "the party"
  if is_own { return "On {date}, {who} was {state}." }
  "That conflicts with the order dated {date}, when {who} would {to_be(state)}."
}

// `order` is the one that names the party as a representative.
fn describe_unfit(
  party: Number,
  why: Unfitness,
  order: Order,
  case: Case,
  orders: [Order],
  is_own: Bool,
) -> Text {
  (date, who) = (dotted(order.date), set_off(case, party))
  deceased = order.act.subject().map(number => case.proceeding.cite(number)) else "the party"
  state = match why {
    :is_deceased => return "A party can't be their own representative."
    :is_heir => "already an heir of {deceased}"
    :not_on_record => "not on record"
    :gone(at) => already(orders[at])
    :already_named => "already a representative of {deceased}"
  }

  if is_own { return "On {date}, {who} was {state}." }
  "That conflicts with the order dated {date}, which names a representative for {deceased}. By then {who} would {to_be(state)}."
}

// A party in the middle of a sentence. One whose order was deleted has no name to put between
// commas.
fn set_off(case: Case, number: Number) -> Text {
  "{case.identify(number)}{if case.register.party(number) is none { "" } else { "," }}"
}

fn already(order: Order) -> Text {
  "already {outcome(order.kind())} by the order dated {dotted(order.date)}"
}

fn to_be(state: Str) -> Text {
  if state.strip_prefix("not ") is some(rest) { "not be {rest}" } else { "be {state}" }
}

table outcome(kind: Kind) -> Str {
  :striking_out => "struck out"
  :majority     => "declared major"
  else          => "recorded as deceased"
}
