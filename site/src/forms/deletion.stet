// Deleting the cancelled order that the typist was asked about.
import time { Date }
import ../rules/case { Case }
import ../rules/docket { Item, caption }
import ../rules/english { dotted }
import ../rules/heading { lines_on }
import ../rules/original { Original }
import ../rules/outstanding { outstanding }
import ../rules/register { is_deletion }
import ./people { Problem }

// What the typist is told before confirming.
pub fn deletion_warning(item: Item) -> Text {
  order = item.original.order
  described = "{caption(order.kind())}, {dotted(order.date)}\n{item.summary}"
  if order.newcomers.is_empty() { return described }
  "{described}\n\nThe numbers that it gave won't be given to anyone else."
}

pub fn delete_order(edit case: Case, original: Original) {
  // It's deleted just if it's cancelled, and is still as and where the typist saw it.
  spec before = (old case).register
  claim succeeds
    == (original.order.is_cancelled
      and before.orders.get(original.at) == original.order
      and before.deletions == original.deletions)
  claim if fails { identical(case, old case) }
  claim if succeeds { is_deletion(before, case.register, original.at) }
  claim case == Case { ..old case, register: case.register }

  // The harm to prevent: tidying the list changes what the court has on record.
  claim every date: Date {
    lines_on(case.register, date) == lines_on(before, date)
      and outstanding(lines_on(case.register, date), case.register.orders, date)
        == outstanding(lines_on(before, date), before.orders, date)
  }

  if original.order.is_cancelled and original.is_still_in(case.register) {
    case.register.delete(original.at)
    return
  }

  var restored = copy original
  restored.order.is_cancelled = false
  fail Problem {
    text: if restored.is_still_in(case.register) {
      "That order has been restored in another tab, so it wasn't deleted."
    } else {
      "This case has been changed in another tab, so nothing was deleted. Check the list and try again."
    },
  }
}
