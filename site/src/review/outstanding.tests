// What's outstanding in a case on a date, and what a draft is told about it.
import ../output/documents { note_paragraphs, plain_text }
import ../rules/case { Case }
import ../rules/example { example_case }
import ../rules/fixtures { day, defendant, entrants }
import ../rules/memo { memo_on }
import ../rules/order { Act }
import ./review { Review, review }

fn outstanding(case: Case, date: Str, party: Str) -> List<Text> {
  review(case, day(date), "").loose_ends.filter(it => it.starts_with("Defendant {party},"))
}

fn reasons(checked: Review) -> List<Text> { checked.points.flat_map(point => point.reasons) }

test "a dead party whose only heir is struck out has no legal representative, until the next" {
  var case = example_case()
  replaced = Act.substitution(defendant(5), none)
  case.register.record(day("2025-02-01"), replaced, "", entrants(:second, ["Salma Shaikh"]))
  case.register.record(day("2025-06-01"), :striking_out(defendant(5, branch: [1])), "", [])
  case.register.record(day("2025-08-01"), replaced, "", entrants(:second, ["Imran Shaikh"]))
  expect case.identify(defendant(5, branch: [2])) == "defendant 5(b), Imran Shaikh"
  expect outstanding(case, each("2025-05-31", "2025-08-01"), "5").is_empty()

  sentence =
    "Defendant 5, Yusuf Shaikh, died on 27.01.2024, and no legal representative is on record."
  expect outstanding(case, "2025-06-01", "5") == [sentence]
  checked = review(case, day("2025-06-01"), "Defendant No.5 shall pay.")
  expect reasons(checked)
    == [sentence, "Defendant 5(a), Salma Shaikh, was struck out by order dated 01.06.2025."]
  note = plain_text(note_paragraphs(memo_on(case, day("2025-06-01")), checked))
  expect note.lines().count(line => line.trim() == sentence) == 2
}
