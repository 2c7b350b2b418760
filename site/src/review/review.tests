import ../rules/example { example_case, example_draft }
import ../rules/fixtures { add_defendant, cancel, day, defendant, entrants, plain_suit, strike_out }
import ./checking { only_point, reported, reviewed }

test "the example draft" {
  found = reviewed(example_draft)
  expect found.points.map(point => (point.paragraph, point.quote)) == [
    (some(2), "4th defendant"),
    (some(2), "Yusuf Shaikh"),
    (some(3), "Defendants two to five"),
    (some(4), "D7"),
    (some(5), "defendants"),
  ]
  expect (found.count(:flagged), found.count(:queried), found.count(:clear)) == (4, 1, 4)
  expect found.points[2].reasons == [
    "Defendant 2, Ramrao Patil, died on 21.03.2004, and was succeeded by 2(a), 2(b) and 2(c).",
    "Defendant 2(b), Vijay Patil, died on 08.05.2021, and was succeeded by 2(b)(i) and 2(b)(ii).",
    "Defendant 4, The Tahsildar, was struck out by order dated 19.11.2008.",
    "Defendant 5, Yusuf Shaikh, died on 27.01.2024, and no legal representative is on record.",
    "Defendant 2(b)(ii), Aarav Patil, is a minor with no guardian ad litem on record.",
  ]
  expect found.points.map(point => point.remainder else "")
    == ["", "", "Defendants 2(a), 2(b)(i), 2(b)(ii), 2(c) and 3", "", ""]
}

test "a general reference is listed once for each side" {
  found = reviewed("The plaintiffs served the defendants, and the defendants replied.")
  expect found.points.map(point => (point.quote, point.times))
    == [("plaintiffs", 1), ("defendants", 2)]
}

test "three or more who remain in a row are given as a range" {
  var case = Case { ..example_case(), register: plain_suit() }
  strike_out(edit case.register, "2001-01-01", defendant(2))
  expect reviewed("D1 to D5", case: case).points[0].remainder == "defendants 1 and 3 to 5"
  expect reviewed("D1 to D9", case: case).points[0].remainder is none
}

test "“those who remain” reads as just those who remain, and nobody who's gone" {
  (low, high) = (each(1..=6), each(1..=6))
  draft = "Notice to defendants {low} to {high} forthwith."
  point = reviewed(draft).points.first() else return
  [after] = reviewed(point.remainder else return).findings else panic("not one reference")
  expect after.covered == point.finding.covered.filter(line => not line.is_gone())
}

test "a flagged reference inside a clear one is still marked" {
  found = reviewed("Call defendants 1 (Yusuf Shaikh) and 3.")
  expect found.pieces.map(piece => "{piece.text}|{piece.verdict?.name else ""}")
    == ["Call |", "defendants 1 (|clear", "Yusuf Shaikh|flagged", ") and 3|clear", ".|"]
}

test "the pieces add up to the draft" (before: Text, after: Text) {
  draft = "{before} D2 to D5 {after}"
  expect reviewed(draft).pieces.map(piece => piece.text).join("") == draft
}

test "loose ends are listed whatever the draft says" {
  expect reviewed("").loose_ends == [
    "Defendant 2(b)(ii), Aarav Patil, is a minor with no guardian ad litem on record.",
    "Defendant 5, Yusuf Shaikh, died on 27.01.2024, and no legal representative is on record.",
  ]
}

test "a long draft in a suit against a whole village" {
  var register = plain_suit()
  register.record(
    day("2001-01-01"),
    :addition,
    "",
    entrants(:second, List<Str>.filled(195, "Villager")),
  )
  for serial in 10..=200 by 10 {
    register.record(day("2002-01-01"), :death(defendant(serial), none), "", [])
  }

  // Of the ranges 1 to 5, 6 to 10 and so on, every second one ends in someone who has died.
  draft = List.filled_by(40, i => "Notice to defendants {i * 5 + 1} to {i * 5 + 5}.").join("\n")
  found = reviewed(draft, case: Case { ..example_case(), register })
  expect (found.count(:flagged), found.count(:clear)) == (20, 20)
  expect found.points.last()?.remainder == "defendants 196 to 199"
}

test "a death that was entered by mistake and cancelled raises no flag or caution" {
  var case = example_case()
  cancel(edit case.register, 8)
  found = reviewed("defendant 5", case: case, date: "2024-02-01")
  expect found.count(:clear) == 1 and found.caution is none
}

test "a range is told of a cancelled order, then of a later one, and then of a deleted one" {
  var case = example_case()
  for (date, name) in [("2025-02-01", "Gopal"), ("2025-03-01", "Hari"), ("2026-02-01", "Indu")] {
    add_defendant(edit case.register, date, "{name} Rao")
  }

  for at in [9, 10] { cancel(edit case.register, at) }
  case.register.delete(10)
  cancelled = "The order that brought in defendant 7, Gopal Rao, has been cancelled."
  later = "Defendant 9, Indu Rao, didn't become a party until 01.02.2026."
  deleted = "There is no defendant 8 in this case."
  found = ["6 to 9", "6 to 8", "6 onwards"].map(
    range => reviewed("Defendants {range} shall pay.", case: case, date: "2026-01-01")
  )
  expect found[0].points.map(point => point.reasons) == [[cancelled, later, deleted]]
  expect found[1].points.map(point => point.reasons) == [[cancelled, deleted]]
  expect found[2].tally() == "1 reference checked: 1 is in order."
}

test "a list goes on after “nor”, in figures or ordinals" {
  expect reported(
    "Neither defendant No.3 nor No.4 has appeared. Neither the 4th nor the 3rd defendant has replied."
  ) == ["defendant No.3 nor No.4: 4", "4th nor the 3rd defendant: 4"]
}

test "a list goes on after “together with”, and after “and” whatever follows" {
  expect reported(
    "Defendants 1 and 3 together with 5 shall pay. Defendant No.1 and 4 share the well."
  ) == ["Defendants 1 and 3 together with 5: 5", "Defendant No.1 and 4: 4"]
}

test "“and two others” needs attention for the same reasons as “and others”" {
  draft = "Defendant No.1 and two others are absent."
  expect reported(draft) == ["Defendant No.1 and two others: 2 2(b) 4 5"]
  reasons = reviewed(draft).points[0].reasons
  expect reasons == reviewed("Defendant No.1 and others are absent.").points[0].reasons
  expect reasons.last()
    == "Defendant 2(b)(ii), Aarav Patil, is a minor with no guardian ad litem on record."
}

test "a “Nos.” later in the sentence is a reference of its own" {
  draft = "Defendant Nos.1 and 3 are served and Nos.4 and 5 are not."
  expect reported(draft) == ["Defendant Nos.1 and 3: in order", "Nos.4 and 5: 4 5"]
  expect reviewed(draft, date: "2008-01-01").tally() == "2 references checked: 2 are in order."
  expect reviewed("D1 is served, but Nos.3 to 6 are not.").points[0].remainder
    == "defendants 3 and 6"
}

test "land, interest, rules and exhibits have numbers that aren't parties'" {
  expect reported(
    "Defendant No.3 holds Gat No. 2 and No. 4. Pay defendants 1 and 3 together with 4% interest under O.21 R.4, as Ex.R4 shows."
  ) == ["Defendant No.3: in order", "defendants 1 and 3: in order"]
}

test "a suit has no R4 to check, and says so" {
  found = reviewed("R4 is absent.")
  expect found.tally() == "1 reference checked: 1 needs attention."
  expect found.points[0].reasons
    == ["This case has plaintiffs and defendants, so that number couldn't be checked."]
}

test "an R4 that's near the word “order” is still a party" {
  draft = each("ORDER\n\nR4 is absent.", "Set aside the order against R4.")
  expect reviewed(draft).count(:flagged) == 1
  expect reviewed(draft, case: Case { ..example_case(), proceeding: :appeal }).count(:flagged) == 1
}

// A plain suit in which a sixth defendant, with this name, has died.
fn mourning(name: Str) -> Case {
  var register = plain_suit()
  add_defendant(edit register, "2001-01-01", name)
  register.record(day("2002-01-01"), :death(defendant(6), none), "", [])
  Case { ..example_case(), register }
}

test "the ligatures of a PDF hide nobody, in a draft or in a name" {
  expect reported("Defendants three to ﬁve shall pay.") == ["Defendants three to ﬁve: 4 5"]
  expect reported("Plaintiﬀ No.1 shall pay.") == ["Plaintiﬀ No.1: 1"]
  expect reported("The ﬁfth and sixth defendants") == ["ﬁfth and sixth defendants: 5"]
  expect reviewed("Rafiq Khan shall pay.", case: mourning("Raﬁq Khan")).count(:flagged) == 1
}

test "nor does another keyboard's way of typing a letter or a dash" {
  expect reviewed("\u{91c}\u{93c}हीर खान", case: mourning("\u{95b}हीर खान")).count(:flagged) == 1
  dash = each("\u{ff0d}", "\u{fe63}", "\u{2e3a}")
  expect reported("Defendants 3{dash}6") == ["Defendants 3{dash}6: 4 5"]
}

test "a range is read to its end, past a remark or a change of style" {
  range = each(
    "Defendant No.3 (since served) to defendant No.6",
    "Defendant No.3 herein to defendant No.6",
    "Defendant Nos. 3rd to 6th",
    "Defendants 3 to the 6th",
    "3rd defendant to No.6",
    "3rd defendant onwards",
    "DEFENDANTS 3 ONWARDS",
    "Defendants 3 (since served) onwards",
    "3rd (since served) to 6th defendants",
  )
  expect reported("{range} shall pay.") == ["{range}: 4 5"]
}

test "a list of ordinals isn't taken for its last one alone" {
  expect reported("The 4th (since deleted) and 6th defendants")
    == ["4th (since deleted) and 6th defendants: 4"]
  expect reviewed(each("The 3 to 6th defendants", "The 4 and 6th defendants")).count(:flagged) == 1
}

test "a list that breaks off isn't in order" {
  draft = each(
    "Defendants 1, 3 and\n\n4 shall pay.",
    "Defendants 3\n\nto 6 shall pay.",
    "Defendants 3 through\n\n6 shall pay.",
    "Defendants 3 to ... shall pay.",
    "Defendants 3 to [ ] shall pay.",
    "Defendants 3 to (6) shall pay.",
    "Defendants 3 to the last shall pay.",
    "Defendants 1 and 2.1 to 2.3 shall pay.",
    "Defendants 1 and 3.1 and 4 shall pay.",
  )
  expect reviewed(draft).tally() == "1 reference checked: 1 needs attention."
}

test "but one may end with its paragraph, or before a measure" {
  draft = each(
    "Notice to defendants 1 and 3; and\n\n4. Costs are reserved.",
    "Notice to defendants 1 and 3\n\n4 weeks are granted.",
    "It directs defendants 1 and 3\n\nto pay.",
    "Allot to defendant 3, 4.5 acres.",
  )
  expect reviewed(draft).tally() == "1 reference checked: 1 is in order."
}

test "heirs whose letters are run together are each read" {
  list = each("Defendants 2(a)(b)(c)", "Defendants 2(a) (b) and (c)", "Defendants 2(a)/(b)")
  expect reported("{list} shall pay.") == ["{list}: 2(b)"]
}

test "a quantity or a paragraph's number after a title doesn't hide the rest of the side" {
  draft = each(
    "Give the defendants one last opportunity.",
    "Allot the defendants one-sixth share.",
    "Call the defendants one by one.",
    "Costs on the defendants\n3. Decree be drawn.",
  )
  expect reported(draft) == ["defendants: 2 2(b) 4 5"]
}

test "nor does a bracket that isn't an heir's pass a dead party off as a living heir" {
  draft =
    each("Plaintiff one (1) shall pay.", "Serve defendant No.2\n(a) by post, and\n(b) by hand.")
  expect reviewed(draft).tally() == "1 reference checked: 1 needs attention."
}

test "a party who's given an exhibit isn't taken for another exhibit" {
  exhibits = each("Ex. P1", "Exs. P1 to P4", "Exs. D1 to D3")
  expect reported("Supply a copy of {exhibits} to D5.") == ["D5: 5"]
}

test "“and the others” takes in the whole side, as “and others” does" {
  list =
    each("Defendant No.3 and the others", "Defendant No.3 and all others", "Defendant No.3 et al")
  expect reported("{list} shall pay.") == ["{list}: 2 2(b) 4 5"]
}

test "a dead party is found by name, whatever else was entered in the name's field" {
  entered = each(
    "Dr. (Mrs.) Gita Bai",
    "1. Gita Bai",
    "3(a). Gita Bai",
    "Sau. Gita Bai",
    "Gita Bai c/o Ram Lal",
    "Gita Bai through LRs",
    "Devamma (alias Gita Bai)",
  )
  expect reviewed("Gita Bai shall pay.", case: mourning(entered)).count(:flagged) == 1
}

test "or if her whole name is also an honorific" {
  expect reviewed("Kumari shall pay.", case: mourning("Smt. Kumari")).count(:flagged) == 1
}

test "two people in a list aren't taken for a third who has both their names" {
  draft = each("Bhim, Rao and Asha shall pay.", "Notice has gone to Bhim. Rao shall prove it.")
  expect reviewed(draft, case: mourning(each("Bhim", "Rao"))).count(:flagged) == 1
}

test "a short form with a full stop isn't a number such as 2.1" {
  draft = each(
    "D.1 and D.3 are present.",
    "Pltf.2 and Deft.3 are present.",
    "P.1(a), P.1(b) and P.2 are present.",
    "The 1st defendant and PW.2 were present.",
  )
  expect reviewed(draft).points.is_empty()
}

test "nor is an exhibit, a section or a sum" {
  party = each("No.1", "No.2(a)")
  clause = each(
    "Exh.45 is a will",
    "Sec.6 applies",
    "O.22 R.4 applies",
    "Rs.50,000 was paid",
    "S. 6 applies",
    "P. W. 2 lied",
  )
  expect reported("According to defendant {party}, {clause}.") == ["defendant {party}: in order"]
}

test "short forms with full stops make ranges and lists" {
  point = only_point("D.3 to D.6 called absent.")
  expect (point.quote, point.remainder) == ("D.3 to D.6", "defendants 3 and 6")
  expect point.reasons.map(it => copy it.cut(',').0) == ["Defendant 4", "Defendant 5"]
  expect reported("D.1 and D.4 are present.") == ["D.1: in order", "D.4: 4"]
}

test "a number such as 2.1 is unreadable however it's introduced" {
  list = each("Defendants 1 and 2.1", "Defendants 1 and two.1", "D.1 and D.2.1", "D1 and D2.1")
  expect reviewed("{list} are absent.").points.map(point => point.reasons.last())
    == [some("The number couldn't be read, so it could be anyone on that side.")]
}

test "an heir's letter that ends a sentence isn't taken for a section" {
  draft = each("Serve defendants 2A to S. 6 weeks are granted.", "Serve D2(a) to S.\n6. Costs")
  expect reviewed(draft).findings[0].gone.map(line => line.number.label()) == ["2(b)"]
}

test "a sum after “one” isn't taken for a name, as in “one Ram Lal”" {
  expect reported("Pay plaintiffs two along with one Rs.500 each.")
    == ["plaintiffs two along with one: 1"]
}
