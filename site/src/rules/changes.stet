// Tells the typist what Undo or Redo did. `before` and `after` are the case on either side of the
// change, as it was first made.
import ./case { Case }
import ./docket { caption }
import ./english { dotted }
import ./order { Order }

pub fn undone(before: Case, after: Case) -> Text {
  is_entry = after.register.orders.size > before.register.orders.size
  "{change(before, after)} was undone. Redo brings {if is_entry { "it" } else { "the change" }} back."
}

pub fn redone(before: Case, after: Case) -> Text { "{change(before, after)} was redone." }

// A change is to one order. The court, the case's number and its kind are the filing's.
fn change(before: Case, after: Case) -> Text {
  (earlier, later) = (before.register.orders, after.register.orders)
  if later.size > earlier.size { return cited(later[earlier.size]) }

  var at = 0
  while at < later.size and earlier[at] == later[at] { at += 1 }
  if later.size < earlier.size { return "The deletion of {cited(earlier[at])}" }
  if at == later.size { return "The correction of {cited(earlier[0])}" }

  (was, now) = (earlier[at], later[at])
  if was.is_cancelled != now.is_cancelled {
    return "The {if now.is_cancelled { "cancelling" } else { "restoring" }} of {cited(was)}"
  }

  "The correction of {cited(was)}{if now.date == was.date { "" } else { " to {dotted(now.date)}" }}"
}

fn cited(order: Order) -> Text { "“{caption(order.kind())}”, {dotted(order.date)}," }
