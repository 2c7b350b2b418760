import ../review/checking { only_point, reported, reviewed }
import ../rules/case { Case }
import ../rules/example { example_case }

test "a suit has no R4 to check, and says so" {
  found = reviewed("R4 is absent.")
  expect found.tally() == "1 reference checked: 1 needs attention."
  expect found.points[0].reasons
    == ["This case has plaintiffs and defendants, so that number couldn't be checked."]
}

test "an R4 that's near the word “order” is still a party" {
  draft = each("ORDER\n\nR4 is absent.", "Set aside the order against R4.")
  expect reviewed(draft).count(:flagged) == 1
  expect reviewed(draft, case: Case { ..example_case(), proceeding: :appeal }).count(:flagged) == 1
}

test "a party who's given an exhibit isn't taken for another exhibit" {
  exhibits = each("Ex. P1", "Exs. P1 to P4", "Exs. D1 to D3")
  expect reported("Supply a copy of {exhibits} to D5.") == ["D5: 5"]
}

test "a short form with a full stop isn't a number such as 2.1" {
  draft = each(
    "D.1 and D.3 are present.",
    "Pltf.2 and Deft.3 are present.",
    "P.1(a), P.1(b) and P.2 are present.",
    "The 1st defendant and PW.2 were present.",
  )
  expect reviewed(draft).points.is_empty()
}

test "nor is an exhibit, a section or a sum" {
  party = each("No.1", "No.2(a)")
  clause = each(
    "Exh.45 is a will",
    "Sec.6 applies",
    "O.22 R.4 applies",
    "Rs.50,000 was paid",
    "S. 6 applies",
    "P. W. 2 lied",
  )
  expect reported("According to defendant {party}, {clause}.") == ["defendant {party}: in order"]
}

test "short forms with full stops make ranges and lists" {
  point = only_point("D.3 to D.6 called absent.")
  expect (point.quote, point.remainder) == ("D.3 to D.6", "defendants 3 and 6")
  expect point.reasons.map(it => copy it.cut(',').0) == ["Defendant 4", "Defendant 5"]
  expect reported("D.1 and D.4 are present.") == ["D.1: in order", "D.4: 4"]
}
