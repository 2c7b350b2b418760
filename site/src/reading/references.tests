import ../rules/fixtures { add_defendant, plain_case }
import ./meanings { meaning }

fn quoted(draft: Str) -> List<Text> {
  references_in(draft, plain_case()).map(it => draft[it.start..it.end])
}

test "the many ways to write one defendant" {
  draft = each(
    "defendant No. 2",
    "Defendant no.2's share",
    "DEFENDANT NUMBER TWO",
    "defendant-2",
    "defendant#2",
    "Deft. No. 2",
    "deft. 2",
    "defendant.2",
    "the defendent No:2",
    "the 2nd defendant",
    "the second defendant",
    "defendant at Sl. No. 2",
    "defendant\nNo. 2",
    "D2",
    "D-2",
    "D.2",
    "d2",
    "defendant D2",
    "co-defendant 2",
    "defendant(s) No(s). 2",
  )
  expect meaning(draft) == "D2"
}

test "the many ways to write a range" {
  draft = each(
    "defendants two to five",
    "Defendant Nos. 2 to 5",
    "defendants no's 2–5",
    "D2 to D5",
    "D2-D5",
    "D-2 to 5",
    "D-2-D-5",
    "the 2nd to 5th defendants",
    "defendant No. 2 to defendant No. 5",
    "the second defendant to the fifth defendant",
    "Defts. 2 to 5",
    "D.Nos.2 to 5",
    "defendants D2 to D5",
  )
  expect meaning(draft) == "D2..D5"
}

test "a payment down the list, or across it, isn't a range" {
  expect meaning("paid by defendant 5 to defendant 2") == "D5; D2"
  expect meaning("paid by plaintiff 1 to defendant 2") == "P1; D2"
  expect meaning(each("D-2, D-5", "D2/D5")) == "D2; D5"
  expect meaning("paid by defendants 1 to 3 to defendant 5") == "D1..D3; D5"
}

test "a reference knows just which words it is" {
  expect quoted("On “notice”, the 2nd defendant and Plaintiff Nos. 1(a) to (c) met D3 to D5.")
    == ["2nd defendant", "Plaintiff Nos. 1(a) to (c)", "D3 to D5"]
}

test "a reference inside a list doesn't hide the rest of it" {
  expect meaning("defendants 1 (father of defendant 3), 2 (Farid) and 4") == "D1 D2 D4; D3; D5"
}

test "a title without a number means the whole side" {
  draft = each(
    "all the defendants",
    "the defendant no longer",
    "allot the plaintiff two acres",
    "the plaintiffs 1/3rd share",
    "pay the plaintiff 50,000",
    "for the plaintiff.\n2. Costs",
  )
  expect meaning(draft) == "general"
}

test "a number that can't be read isn't passed over" {
  expect meaning(each("defendants 1 and IV", "D1 to ___", "defendants 3 to\n\n6")) == "unreadable"
  expect meaning(each("defendant No. ___", "defendant Nos. II to V", "defendant no 0"))
    == "unreadable"
}

test "a numbered title that the case doesn't use is noticed" {
  expect meaning("respondent No. 2, and the respondents") == "other_title"
  expect meaning(each("R4", "respondent R-4", "R3 to R6", "R.3 to 6")) == "other_title"
  expect quoted("Notice to R3 to R6, and R8.") == ["R3 to R6", "R8"]
  expect meaning("A1 and B2") == ""
}

table Piece | text: Str {
  title     | "defendants"
  short     | "D"
  marker    | "No."
  two       | "2"
  five      | "five"
  second    | "second"
  range     | "to"
  dash      | "-"
  comma     | ","
  heir      | "(a)"
  open      | "("
  close     | ")"
  exhibit   | "Ex."
  name      | "Farid"
  space     | " "
  gap       | "\n\n"
  hindi     | "वादी"
  line      | "\n"
  stop      | "."
  slash     | "/"
  article   | "the"
  ending    | "th"
  joined    | "and"
  others    | "others"
  honorific | "Smt"
  alias     | "alias"
}

test "no mention of a side is ever passed over" (pieces: List<(Piece, Bool)>) {
  draft = pieces
    .map(((piece, is_spaced)) => if is_spaced { "{piece.text} " } else { "{piece.text}" })
    .join("")
  references = references_in(draft, plain_case())
  for token in Tokens(draft).all {
    if token.text != "defendants" { continue }

    // In "defendants D2", the reference is the short form that follows the title.
    expect references.any(it => {
      it.start <= token.start < it.end
        or (it.start >= token.end and draft[it.start..].starts_with("D"))
    })
  }
}

test "any name can be looked for in any draft" (name: List<Piece>, draft: List<Piece>) {
  var case = plain_case()
  entered = "{name.map(piece => piece.text).join(" ")} ."
  add_defendant(edit case.register, "2001-01-01", entered)
  text = (name + draft).map(piece => piece.text).join(" ")
  expect references_in(text, case).all(it => it.start < it.end <= text.size)
}

test "any text can be read" (draft: Text) {
  for reference in references_in(draft, plain_case()) {
    expect not draft[reference.start..reference.end].is_empty()
  }
}
