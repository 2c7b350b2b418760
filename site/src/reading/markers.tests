import ../review/checking { reported, reviewed }
import ./meanings { meaning }

test "a “Nos.” later in the sentence is a reference of its own" {
  draft = "Defendant Nos.1 and 3 are served and Nos.4 and 5 are not."
  expect reported(draft) == ["Defendant Nos.1 and 3: in order", "Nos.4 and 5: 4 5"]
  expect reviewed(draft, date: "2008-01-01").tally() == "2 references checked: 2 are in order."
  expect reviewed("D1 is served, but Nos.3 to 6 are not.").points[0].remainder
    == "defendants 3 and 6"
}

test "land, interest, rules and exhibits have numbers that aren't parties'" {
  expect reported(
    "Defendant No.3 holds Gat No. 2 and No. 4. Pay defendants 1 and 3 together with 4% interest under O.21 R.4, as Ex.R4 shows."
  ) == ["Defendant No.3: in order", "defendants 1 and 3: in order"]
}

test "a later “No.” takes after the last numbered reference" {
  expect meaning("D1 met plaintiff 1, who left, but No. 2 stayed") == "D1; P1; P2"
  expect meaning("defendants 1 (son of plaintiff 1) and 3 came, but No. 4 did not")
    == "D1 D3; P1; D4"
  expect meaning("The 3rd defendant and No. 4") == "D3; D4"
  expect meaning("Defendant No.1, No.4 share the well") == "D1; D4"
  expect meaning("Gat No. 88 is D1's, while no. four to six claim it") == "D1; D4..D6"
  expect meaning("D1 came, but No. ___ did not, and No. 4 left") == "D1; unreadable; D4"
  expect meaning("D1 and respondent 2 came, but No. 4 did not") == "D1; other_title; other_title"
  expect meaning("defendants 1 and No. ___") == "unreadable"
  expect meaning("The defendants came, but No. 4 did not") == "general"
  expect meaning(each("D1 came. No. 4 did not", "D1 came\n\nand No. 4 did not")) == "D1"
}
