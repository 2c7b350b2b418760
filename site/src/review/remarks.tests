// A list or a range goes on after what's said of one of its parties.
import ../rules/case { Case }
import ../rules/example { example_case }
import ../rules/fixtures { day }
import ./review { review }

// Each point, as far as the number in each of its sentences, and then those who remain.
pub fn points(draft: Str, case: Case = example_case()) -> List<Text> {
  review(case, day("2027-03-01"), draft).points.map(point => {
    about = point.reasons.map(reason => copy reason.cut(',').0).join(", ")
    if point.remainder is some(rest) { "{about}; remain: {rest}" } else { about }
  })
}

test "a list or a range goes on after a remark that has brackets of its own" {
  remark = each("(guardian of 2(c))", "(a widow (since remarried))")
  expect points("Defendants 3 {remark} to 6 shall pay.")
    == ["Defendant 4, Defendant 5; remain: Defendants 3 and 6"]
  expect points("Defendants 1 (through defendant 2(a)), 4 and 5 shall pay.")
    == ["Defendant 4, Defendant 5; remain: Defendant 1"]
  expect points("Defendants 1 (through plaintiff 1(a)) and 5 shall pay.")
    == ["Defendant 5; remain: Defendant 1"]
}

test "a reference inside such a remark is checked by itself" {
  expect points("Defendants 1 (through defendant 2(b)) and 3 shall pay.")
    == ["Defendant 2(b), Defendant 2(b)(ii); remain: defendants 2(b)(i) and 2(b)(ii)"]
  expect points("Defendants 1 (through defendant 2(a)) and 3 shall pay.").is_empty()
  expect points("Defendant No.3 (guardian of 2(c)) to pay the costs.").is_empty()
}

test "a remark whose bracket was left open doesn't take the rest of the list with it" {
  later = each("", "\n2) Costs are reserved.", "\n\nb) Costs.", " They owe: a) costs; b) interest.")
  expect points("Defendants 3 (guardian of 2(c) to 6 shall pay.{later}")
    == ["Defendant 4, Defendant 5; remain: Defendants 3 and 6"]
}
