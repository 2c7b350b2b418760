import ../review/checking { reported, reviewed }

test "“and two others” needs attention for the same reasons as “and others”" {
  draft = "Defendant No.1 and two others are absent."
  expect reported(draft) == ["Defendant No.1 and two others: 2 2(b) 4 5"]
  reasons = reviewed(draft).points[0].reasons
  expect reasons == reviewed("Defendant No.1 and others are absent.").points[0].reasons
  expect reasons.last()
    == "Defendant 2(b)(ii), Aarav Patil, is a minor with no guardian ad litem on record."
}

test "“and the others” takes in the whole side, as “and others” does" {
  list =
    each("Defendant No.3 and the others", "Defendant No.3 and all others", "Defendant No.3 et al")
  expect reported("{list} shall pay.") == ["{list}: 2 2(b) 4 5"]
}
