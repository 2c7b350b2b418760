import ../rules/example { example_case, example_draft }
import ../rules/fixtures { add_defendant, cancel, day, defendant, entrants, plain_suit, strike_out }
import ./checking { reviewed }

test "the example draft" {
  found = reviewed(example_draft)
  expect found.points.map(point => (point.paragraph, point.quote)) == [
    (some(2), "4th defendant"),
    (some(2), "Yusuf Shaikh"),
    (some(3), "Defendants two to five"),
    (some(4), "D7"),
    (some(5), "defendants"),
  ]
  expect (found.count(:flagged), found.count(:queried), found.count(:clear)) == (4, 1, 4)
  expect found.points[2].reasons == [
    "Defendant 2, Ramrao Patil, died on 21.03.2004, and was succeeded by 2(a), 2(b) and 2(c).",
    "Defendant 2(b), Vijay Patil, died on 08.05.2021, and was succeeded by 2(b)(i) and 2(b)(ii).",
    "Defendant 4, The Tahsildar, was struck out by order dated 19.11.2008.",
    "Defendant 5, Yusuf Shaikh, died on 27.01.2024, and no legal representative is on record.",
    "Defendant 2(b)(ii), Aarav Patil, is a minor with no guardian ad litem on record.",
  ]
  expect found.points.map(point => point.remainder else "")
    == ["", "", "Defendants 2(a), 2(b)(i), 2(b)(ii), 2(c) and 3", "", ""]
}

test "a general reference is listed once for each side" {
  found = reviewed("The plaintiffs served the defendants, and the defendants replied.")
  expect found.points.map(point => (point.quote, point.times))
    == [("plaintiffs", 1), ("defendants", 2)]
}

test "three or more who remain in a row are given as a range" {
  var case = Case { ..example_case(), register: plain_suit() }
  strike_out(edit case.register, "2001-01-01", defendant(2))
  expect reviewed("D1 to D5", case: case).points[0].remainder == "defendants 1 and 3 to 5"
  expect reviewed("D1 to D9", case: case).points[0].remainder is none
}

test "“those who remain” reads as just those who remain, and nobody who's gone" {
  (low, high) = (each(1..=6), each(1..=6))
  draft = "Notice to defendants {low} to {high} forthwith."
  point = reviewed(draft).points.first() else return
  [after] = reviewed(point.remainder else return).findings else panic("not one reference")
  expect after.covered == point.finding.covered.filter(line => not line.is_gone())
}

test "a flagged reference inside a clear one is still marked" {
  found = reviewed("Call defendants 1 (Yusuf Shaikh) and 3.")
  expect found.pieces.map(piece => "{piece.text}|{piece.verdict?.name else ""}")
    == ["Call |", "defendants 1 (|clear", "Yusuf Shaikh|flagged", ") and 3|clear", ".|"]
}

test "the pieces add up to the draft" (before: Text, after: Text) {
  draft = "{before} D2 to D5 {after}"
  expect reviewed(draft).pieces.map(piece => piece.text).join("") == draft
}

test "loose ends are listed whatever the draft says" {
  expect reviewed("").loose_ends == [
    "Defendant 2(b)(ii), Aarav Patil, is a minor with no guardian ad litem on record.",
    "Defendant 5, Yusuf Shaikh, died on 27.01.2024, and no legal representative is on record.",
  ]
}

test "a long draft in a suit against a whole village" {
  var register = plain_suit()
  register.record(
    day("2001-01-01"),
    :addition,
    "",
    entrants(:second, List<Str>.filled(195, "Villager")),
  )
  for serial in 10..=200 by 10 {
    register.record(day("2002-01-01"), :death(defendant(serial), none), "", [])
  }

  // Of the ranges 1 to 5, 6 to 10 and so on, every second one ends in someone who has died.
  draft = List.filled_by(40, i => "Notice to defendants {i * 5 + 1} to {i * 5 + 5}.").join("\n")
  found = reviewed(draft, case: Case { ..example_case(), register })
  expect (found.count(:flagged), found.count(:clear)) == (20, 20)
  expect found.points.last()?.remainder == "defendants 196 to 199"
}

test "a death that was entered by mistake and cancelled raises no flag or caution" {
  var case = example_case()
  cancel(edit case.register, 8)
  found = reviewed("defendant 5", case: case, date: "2024-02-01")
  expect found.count(:clear) == 1 and found.caution is none
}

test "a range is told of a cancelled order, then of a later one, and then of a deleted one" {
  var case = example_case()
  for (date, name) in [("2025-02-01", "Gopal"), ("2025-03-01", "Hari"), ("2026-02-01", "Indu")] {
    add_defendant(edit case.register, date, "{name} Rao")
  }

  for at in [9, 10] { cancel(edit case.register, at) }
  case.register.delete(10)
  cancelled = "The order that brought in defendant 7, Gopal Rao, has been cancelled."
  later = "Defendant 9, Indu Rao, didn't become a party until 01.02.2026."
  deleted = "There is no defendant 8 in this case."
  found = ["6 to 9", "6 to 8", "6 onwards"].map(
    range => reviewed("Defendants {range} shall pay.", case: case, date: "2026-01-01")
  )
  expect found[0].points.map(point => point.reasons) == [[cancelled, later, deleted]]
  expect found[1].points.map(point => point.reasons) == [[cancelled, deleted]]
  expect found[2].tally() == "1 reference checked: 1 is in order."
}
