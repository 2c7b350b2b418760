// Correcting, cancelling or restoring an order, from either form or from the order's menu.
import ../rules/case { Case }
import ../rules/order { Entrant, Order }
import ../rules/original { Original }
import ../rules/register { keeps_numbers }
import ./people { Problem }
import ./refusals { changed_elsewhere, explain }

// It's refused if the order is no longer as the typist saw it.
pub fn revise(edit case: Case, original: Original, revised: Order, omitted: [Entrant]) {
  claim keeps_numbers((old case).register, case.register)
  claim if fails { identical(case, old case) }

  if not original.is_still_in(case.register) { fail Problem { text: changed_elsewhere } }

  case.register.revise(original.at, revised, omitted) catch refusal {
    fail explain(refusal, case, original.at, revised)
  }
}
