import ../rules/fixtures { add_defendant, day, entrants, plain_suit }
import ../rules/number { Number }

fn suit() -> Case {
  Case { court: "", case_number: "", proceeding: :suit, register: plain_suit() }
}

fn tag(number: Number) -> Text {
  "{if number.side == :first { "P" } else { "D" }}{number.label()}"
}

// What each reference is taken to mean.
fn read(draft: Str, case: Case = suit()) -> Text {
  references_in(draft, case)
    .map(reference => {
      if reference.form is not :numbered | :named { return "{reference.form.name}" }
      reference.spans
        .map(it => if it.from == it.to { tag(it.from) } else { "{tag(it.from)}..{tag(it.to)}" })
        .join(" ")
    })
    .join("; ")
}

fn quoted(draft: Str) -> List<Text> {
  references_in(draft, suit()).map(it => draft[it.start..it.end])
}

test "the many ways to write one defendant" {
  draft = each(
    "defendant No. 2",
    "Defendant no.2's share",
    "DEFENDANT NUMBER TWO",
    "defendant-2",
    "defendant#2",
    "Deft. No. 2",
    "deft. 2",
    "defendant.2",
    "the defendent No:2",
    "the 2nd defendant",
    "the second defendant",
    "defendant at Sl. No. 2",
    "defendant\nNo. 2",
    "D2",
    "D-2",
    "D.2",
    "d2",
    "defendant D2",
    "co-defendant 2",
    "defendant(s) No(s). 2",
  )
  expect read(draft) == "D2"
}

test "the many ways to write a range" {
  draft = each(
    "defendants two to five",
    "Defendant Nos. 2 to 5",
    "defendants no's 2–5",
    "D2 to D5",
    "D2-D5",
    "D-2 to 5",
    "D-2-D-5",
    "the 2nd to 5th defendants",
    "defendant No. 2 to defendant No. 5",
    "the second defendant to the fifth defendant",
    "Defts. 2 to 5",
    "D.Nos.2 to 5",
    "defendants D2 to D5",
  )
  expect read(draft) == "D2..D5"
}

test "a payment down the list, or across it, isn't a range" {
  expect read("paid by defendant 5 to defendant 2") == "D5; D2"
  expect read("paid by plaintiff 1 to defendant 2") == "P1; D2"
  expect read(each("D-2, D-5", "D2/D5")) == "D2; D5"
  expect read("paid by defendants 1 to 3 to defendant 5") == "D1..D3; D5"
}

test "a reference knows just which words it is" {
  expect quoted("On “notice”, the 2nd defendant and Plaintiff Nos. 1(a) to (c) met D3 to D5.")
    == ["2nd defendant", "Plaintiff Nos. 1(a) to (c)", "D3 to D5"]
}

test "a reference inside a list doesn't hide the rest of it" {
  expect read("defendants 1 (father of defendant 3), 2 (Farid) and 4") == "D1 D2 D4; D3; D5"
}

test "a later “No.” takes after the last numbered reference" {
  expect read("D1 met plaintiff 1, who left, but No. 2 stayed") == "D1; P1; P2"
  expect read("defendants 1 (son of plaintiff 1) and 3 came, but No. 4 did not") == "D1 D3; P1; D4"
  expect read("The 3rd defendant and No. 4") == "D3; D4"
  expect read("Defendant No.1, No.4 share the well") == "D1; D4"
  expect read("Gat No. 88 is D1's, while no. four to six claim it") == "D1; D4..D6"
  expect read("D1 came, but No. ___ did not, and No. 4 left") == "D1; unreadable; D4"
  expect read("D1 and respondent 2 came, but No. 4 did not") == "D1; other_title; other_title"
  expect read("defendants 1 and No. ___") == "unreadable"
  expect read("The defendants came, but No. 4 did not") == "general"
  expect read(each("D1 came. No. 4 did not", "D1 came\n\nand No. 4 did not")) == "D1"
}

test "exhibits, witnesses and citations aren't parties" {
  expect read("Ex. D2, Exs. P1 to P4 and D3, Exh.D-5, Annexure P-2, PW1, D.W.2, p. 12, C.R.P. 4")
    == ""
  expect read("On Ex. D1, D2 has signed.") == "D2"
  expect read("P.W.1 hasn't proved Exs. P1 and P2, nor D2 his title.") == "D2"
  appeal = Case { ..suit(), proceeding: :appeal }
  expect read("I.A. 7 under O.22 R.4 by A1 against R-3", case: appeal) == "P1; D3"
}

test "a title without a number means the whole side" {
  draft = each(
    "all the defendants",
    "the defendant no longer",
    "allot the plaintiff two acres",
    "the plaintiffs 1/3rd share",
    "pay the plaintiff 50,000",
    "for the plaintiff.\n2. Costs",
  )
  expect read(draft) == "general"
}

test "a number that can't be read isn't passed over" {
  expect read(each("defendants 1 and IV", "D1 to ___", "defendants 3 to\n\n6")) == "unreadable"
  expect read(each("defendant No. ___", "defendant Nos. II to V", "defendant no 0")) == "unreadable"
}

test "a numbered title that the case doesn't use is noticed" {
  expect read("respondent No. 2, and the respondents") == "other_title"
  expect read(each("R4", "respondent R-4", "R3 to R6", "R.3 to 6")) == "other_title"
  expect quoted("Notice to R3 to R6, and R8.") == ["R3 to R6", "R8"]
  expect read("A1 and B2") == ""
}

test "in a suit, a rule or an exhibit isn't a respondent" {
  draft = each(
    "O.22 R.4",
    "Order XLI R.5",
    "O.XXIIA R4",
    "O.22, R.4",
    "Or.22 R.4",
    "O.39 R.1 & R.2",
    "Ex.R4",
    "Exs. R1 to R4",
    "F.I.R. 4",
  )
  expect read(draft) == ""
  expect read(each("Under O.22, R4 is deleted", "O.22 R.4. R.5 is dead")) == "other_title"
}

test "an appeal or a petition has respondents of its own" {
  case = Case { ..suit(), proceeding: each(Proceeding.appeal, :petition) }
  expect read("R3 to R5, under O.22 R.4, and D2", case: case) == "D3..D5"
  expect read("Under O.22, R.4 is deleted", case: case) == "D4"
}

test "names are found whatever their honorifics and punctuation" {
  var case = suit()
  people =
    entrants(:second, ["Smt. K.R. Uma alias Umadevi", "Bhim s/o Gopal", "Farid", "The State"])
  case.register.record(day("2001-01-01"), :addition, "", people)
  expect read("K R Uma, or Umadevi", case: case) == "D6; D6"
  expect read("BHIM RAO and Bhim", case: case) == "D1; D7"
  expect read("Farid's land", case: case) == "D5 D8"
  expect read("The State must state why", case: case) == "D9"
}

table Piece | text: Str {
  title     | "defendants"
  short     | "D"
  marker    | "No."
  two       | "2"
  five      | "five"
  second    | "second"
  range     | "to"
  dash      | "-"
  comma     | ","
  heir      | "(a)"
  open      | "("
  close     | ")"
  exhibit   | "Ex."
  name      | "Farid"
  space     | " "
  gap       | "\n\n"
  hindi     | "वादी"
  line      | "\n"
  stop      | "."
  slash     | "/"
  article   | "the"
  ending    | "th"
  joined    | "and"
  others    | "others"
  honorific | "Smt"
  alias     | "alias"
}

test "no mention of a side is ever passed over" (pieces: List<(Piece, Bool)>) {
  draft = pieces
    .map(((piece, is_spaced)) => if is_spaced { "{piece.text} " } else { "{piece.text}" })
    .join("")
  references = references_in(draft, suit())
  for token in Tokens(draft).all {
    if token.text != "defendants" { continue }

    // In "defendants D2", the reference is the short form that follows the title.
    expect references.any(it => {
      it.start <= token.start < it.end
        or (it.start >= token.end and draft[it.start..].starts_with("D"))
    })
  }
}

test "any name can be looked for in any draft" (name: List<Piece>, draft: List<Piece>) {
  var case = suit()
  entered = "{name.map(piece => piece.text).join(" ")} ."
  add_defendant(edit case.register, "2001-01-01", entered)
  text = (name + draft).map(piece => piece.text).join(" ")
  expect references_in(text, case).all(it => it.start < it.end <= text.size)
}

test "any text can be read" (draft: Text) {
  for reference in references_in(draft, suit()) {
    expect not draft[reference.start..reference.end].is_empty()
  }
}

test "a dash after an heir's letter begins a range, and the list goes on" {
  draft = each(
    "defendants 2-A – 2-C and 5",
    "defendants 2-A-2-C and 5",
    "D2-A-2-C and 5",
    "D-2-A – 2-C and 5",
  )
  expect read(draft) == "D2(a)..D2(c) D5"
  expect read(each("defendants 2-D-5", "D2-D – 5")) == "D2(d)..D5"
}

test "a letter that repeats a list's own initial isn't an heir's" {
  expect read(each("D-2-D-5", "D2-D-5", "D.2-D-5", "D-2 – D-5")) == "D2..D5"
  expect read("A2-A-4", case: Case { ..suit(), proceeding: :appeal }) == "P2..P4"
}

test "an heir's letter before a dash isn't the initial of another party" {
  appeal = Case { ..suit(), proceeding: :appeal }
  expect read(each("respondents 2A-2C", "respondents 2-A – 2-C"), case: appeal) == "D2(a)..D2(c)"
  expect read("plaintiffs 2D-2F") == "P2(d)..P2(f)"
  expect read("defendants 1 (D2-D-4) and 5") == "D1 D5; D2..D4"
}
