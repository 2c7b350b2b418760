import ../review/checking { only_point, reported, reviewed }
import ../rules/case { Case }
import ../rules/example { example_case }
import ../rules/fixtures { plain_case }
import ./meanings { meaning }

test "a suit has no R4 to check, and says so" {
  found = reviewed("R4 is absent.")
  expect found.tally() == "1 reference checked: 1 needs attention."
  expect found.points[0].reasons
    == ["This case has plaintiffs and defendants, so that number couldn't be checked."]
}

test "an R4 that's near the word “order” is still a party" {
  draft = each("ORDER\n\nR4 is absent.", "Set aside the order against R4.")
  expect reviewed(draft).count(:flagged) == 1
  expect reviewed(draft, case: Case { ..example_case(), proceeding: :appeal }).count(:flagged) == 1
}

test "a party who's given an exhibit isn't taken for another exhibit" {
  exhibits = each("Ex. P1", "Exs. P1 to P4", "Exs. D1 to D3")
  expect reported("Supply a copy of {exhibits} to D5.") == ["D5: 5"]
}

test "a short form with a full stop isn't a number such as 2.1" {
  draft = each(
    "D.1 and D.3 are present.",
    "Pltf.2 and Deft.3 are present.",
    "P.1(a), P.1(b) and P.2 are present.",
    "The 1st defendant and PW.2 were present.",
  )
  expect reviewed(draft).points.is_empty()
}

test "nor is an exhibit, a section or a sum" {
  party = each("No.1", "No.2(a)")
  clause = each(
    "Exh.45 is a will",
    "Sec.6 applies",
    "O.22 R.4 applies",
    "Rs.50,000 was paid",
    "S. 6 applies",
    "P. W. 2 lied",
  )
  expect reported("According to defendant {party}, {clause}.") == ["defendant {party}: in order"]
}

test "short forms with full stops make ranges and lists" {
  point = only_point("D.3 to D.6 called absent.")
  expect (point.quote, point.remainder) == ("D.3 to D.6", "defendants 3 and 6")
  expect point.reasons.map(it => copy it.cut(',').0) == ["Defendant 4", "Defendant 5"]
  expect reported("D.1 and D.4 are present.") == ["D.1: in order", "D.4: 4"]
}

test "exhibits, witnesses and citations aren't parties" {
  expect meaning("Ex. D2, Exs. P1 to P4 and D3, Exh.D-5, Annexure P-2, PW1, D.W.2, p. 12, C.R.P. 4")
    == ""
  expect meaning("On Ex. D1, D2 has signed.") == "D2"
  expect meaning("P.W.1 hasn't proved Exs. P1 and P2, nor D2 his title.") == "D2"
  appeal = plain_case(proceeding: :appeal)
  expect meaning("I.A. 7 under O.22 R.4 by A1 against R-3", case: appeal) == "P1; D3"
}

test "in a suit, a rule or an exhibit isn't a respondent" {
  draft = each(
    "O.22 R.4",
    "Order XLI R.5",
    "O.XXIIA R4",
    "O.22, R.4",
    "Or.22 R.4",
    "O.39 R.1 & R.2",
    "Ex.R4",
    "Exs. R1 to R4",
    "F.I.R. 4",
  )
  expect meaning(draft) == ""
  expect meaning(each("Under O.22, R4 is deleted", "O.22 R.4. R.5 is dead")) == "other_title"
}

test "an appeal or a petition has respondents of its own" {
  case = plain_case(proceeding: each(Proceeding.appeal, :petition))
  expect meaning("R3 to R5, under O.22 R.4, and D2", case: case) == "D3..D5"
  expect meaning("Under O.22, R.4 is deleted", case: case) == "D4"
}
