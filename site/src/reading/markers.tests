import ../review/checking { reported, reviewed }

test "a “Nos.” later in the sentence is a reference of its own" {
  draft = "Defendant Nos.1 and 3 are served and Nos.4 and 5 are not."
  expect reported(draft) == ["Defendant Nos.1 and 3: in order", "Nos.4 and 5: 4 5"]
  expect reviewed(draft, date: "2008-01-01").tally() == "2 references checked: 2 are in order."
  expect reviewed("D1 is served, but Nos.3 to 6 are not.").points[0].remainder
    == "defendants 3 and 6"
}

test "land, interest, rules and exhibits have numbers that aren't parties'" {
  expect reported(
    "Defendant No.3 holds Gat No. 2 and No. 4. Pay defendants 1 and 3 together with 4% interest under O.21 R.4, as Ex.R4 shows."
  ) == ["Defendant No.3: in order", "defendants 1 and 3: in order"]
}
