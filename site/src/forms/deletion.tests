import ../review/review { review }
import ../rules/drawn_cases { Member, Pick, Story, date_in, last_year }
import ../rules/example { example_case }
import ../rules/memo { memo_on }

test "neither the filing nor an order in force is deleted" {
  var case = example_case()
  expect delete_order(edit case, Original(case.register, each(0..9))) fails Problem { .. }
  expect case == example_case()
}

// Each member's number by itself, and as both ends of ranges.
fn draft_about(case: Case, members: [Member], pick: Pick) -> Text {
  members
    .map(member => {
      on_side = members.filter(other => other.side == member.side)
      cited = case.proceeding.cite(member.number())
      "Notice to {cited}. Costs against {cited} to {on_side[pick % on_side.size].label()}."
    })
    .join("\n")
}

test "deleting changes no heading, nothing that's outstanding and no mark in a draft" (
  story: Story,
  pick: Pick,
) {
  drawn = story.drawn()
  var case = copy drawn.case
  while case.register.orders.find_where(order => order.is_cancelled) is some(at) {
    delete_order(edit case, Original(case.register, at))
  }

  (date, draft) = (date_in(pick % last_year), draft_about(case, drawn.members, pick))
  (was, now) = (review(drawn.case, date, draft), review(case, date, draft))
  expect memo_on(case, date) == memo_on(drawn.case, date)
  expect (now.loose_ends, now.pieces) == (was.loose_ends, was.pieces)
  expect now.points.map(it => (it.quote, it.remainder))
    == was.points.map(it => (it.quote, it.remainder))
}
