import ../review/checking { points, reviewed }
import ../rules/case { Case }
import ../rules/example { example_case }
import ../rules/fixtures { add_defendant }
import ./drawn_lists { Link, Party, expect_read_past }

test "a list or a range goes on after a remark that has brackets of its own" {
  remark = each("(guardian of 2(c))", "(a widow (since remarried))")
  expect points("Defendants 3 {remark} to 6 shall pay.")
    == ["Defendant 4, Defendant 5; remain: Defendants 3 and 6"]
  expect points("Defendants 1 (through defendant 2(a)), 4 and 5 shall pay.")
    == ["Defendant 4, Defendant 5; remain: Defendant 1"]
  expect points("Defendants 1 (through plaintiff 1(a)) and 5 shall pay.")
    == ["Defendant 5; remain: Defendant 1"]
}

test "a reference inside such a remark is checked by itself" {
  expect points("Defendants 1 (through defendant 2(b)) and 3 shall pay.")
    == ["Defendant 2(b), Defendant 2(b)(ii); remain: defendants 2(b)(i) and 2(b)(ii)"]
  expect points("Defendants 1 (through defendant 2(a)) and 3 shall pay.").is_empty()
  expect points("Defendant No.3 (guardian of 2(c)) to pay the costs.").is_empty()
}

test "a remark whose bracket was left open doesn't take the rest of the list with it" {
  later = each("", "\n2) Costs are reserved.", "\n\nb) Costs.", " They owe: a) costs; b) interest.")
  expect points("Defendants 3 (guardian of 2(c) to 6 shall pay.{later}")
    == ["Defendant 4, Defendant 5; remain: Defendants 3 and 6"]
}

test "what wraps onto a new line may still end a remark" {
  ending = each("para\n2", "the\n\nplaint")
  expect points("Defendants 3 (see [Ex. P1] in {ending}) onwards shall pay.")
    == ["Defendant 4, Defendant 5; remain: Defendants 3 and 6"]
}

// The example, with a defendant 7 of this name.
fn joined_by(name: Str) -> Case {
  var case = example_case()
  add_defendant(edit case.register, "2025-02-01", name)
  case
}

test "a list goes on after a party's own name" {
  bank = "6, Devgaon Farmers' Co-operative Bank,"
  expect points("Defendant Nos. {bank} and 5 shall pay.") == ["Defendant 5; remain: Defendant 6"]
  expect points("Defendant Nos. {bank} and 3 shall pay.").is_empty()
  expect points("Defendant No. {bank} shall pay in 5 days.").is_empty()

  draft = "Defendant Nos. 7, {each("", "the ")}State of Maharashtra, and 4 shall pay."
  expect points(draft, case: joined_by("State of Maharashtra"))
    == ["Defendant 4; remain: Defendant 7"]
}

test "a party's name may begin as an heir's letter or a number does" {
  name = each("K. R. Rao", "B Naik", "Five Star Traders")
  expect points("Defendants 2(a), {name}, and 4 shall pay.", case: joined_by(name))
    == ["Defendant 4; remain: Defendant 2(a)"]
}

test "a blank line after a name or a remark of one word doesn't hide the rest" {
  said = each(", Kamala Deshmukh,", " (served)", ", Kamala Deshmukh (served),")
  expect points("Defendants 3{said}\n\nto 6 shall pay.")[0].contains("Defendant 4, Defendant 5")
}

test "but parties who are set out one to a paragraph aren't a range" {
  said = each(" - Shankar Patil", "—a farmer—", "—a farmer")
  expect points("Defendant No. 1{said}\n\nDefendant No. 3{said}\n\nDefendant No. 6").is_empty()
}

test "a list doesn't go on after other words that follow a name" {
  expect points("Defendant 3, Kamala Deshmukh shall pay in March, and 5 copies are due.").is_empty()
  expect points("Defendant 3, Kamala Deshmukh, Temple Road, 4 Cross, shall pay.").is_empty()
  expect points("Defendants 1 (through plaintiff 2, Mahadev Patil) and 3 shall pay.").is_empty()
}

test "a number between commas isn't stepped over as a name" {
  expect points("The Third, Fourth, and Sixth Defendants shall pay.")
    == ["Defendant 4; remain: Defendants 3 and 6"]
  expect points("Defendants 1, IV, and 3 shall pay.")[0].contains("The number couldn't be read")
}

test "a list goes on after remarks and names of several kinds in a row" {
  expect points(
    "Defendants 1 (served) (absent), Shankar Patil, and 3—a sister—to 6 shall pay Rs.5,000 in 15 days."
  ) == ["Defendant 4, Defendant 5; remain: Defendants 1, 3 and 6"]
  expect points("The 3rd (served), Kamala Deshmukh, and 5th defendants shall pay.")
    == ["Defendant 5; remain: defendant 3"]
  [broken] = points("Defendants 3 (served), Kamala Deshmukh,\n\nand 6 shall pay.")
    else panic("not one point")
  expect broken.ends_with("The number couldn't be read")
}

test "capitalized words after an ordinal are only a name if they're set off" {
  expect points("The 2nd Plaintiff and 3rd Defendant shall pay.").is_empty()
  expect points("The 2nd, Ram Lal, and 3rd Defendants shall pay.")[0].starts_with("Defendant 2,")
}

test "only a party's name is stepped over at the start of a paragraph" {
  expect points("Serve defendant 3,\n\nRam Lal and 2 clerks shall attend.").is_empty()
  expect points("Serve defendant 3,\n\nKamala Deshmukh and 2 shall attend.")[0]
    .ends_with("The number couldn't be read")
}

test "a list inside a remark is only read if it has a title" {
  draft = "Defendants 3 (guardian of defendants 2(a) and 2(b)) and 6 shall pay."
  expect reviewed(draft).points.map(point => point.quote) == ["defendants 2(a) and 2(b)"]
  expect points(draft.replace("defendants ", "")).is_empty()
}

// README.md gives these as limits, so change it if one of them is ever read in full.
test "some lists are only half read, and pass as in order" {
  list = each("Defendants 3, Fourth, and 5", "Defendant No.1; 3; 4", "Defendants 3—a sister, and 5")
  expect reviewed("{list} shall pay.").tally() == "1 reference checked: 1 is in order."
}

table Phrase | text: Str {
  plain      | " since served"
  heir       | " guardian of 2(b)(ii)"
  party      | " through plaintiffs 1(a) and 2"
  section    | " under sections 6(1) and 4"
  square     | " [see Ex. P1]"
  wrapped    | " as in para\n2"
  spaced     | " now\n\nabroad"
  long       | " who was served by post at the address in the plaint on the 4th of May, and has not appeared since then, either in person or through counsel, though called thrice"
}

// Each phrase is inside `depth` more brackets than the remark's own.
type Depth = Int where 0 <= it <= 3
type Remark = List<(Phrase, Depth)> where it.size <= 3

fn bracketed(remark: Remark) -> Text {
  inside = remark.map(((phrase, depth)) => " (or".repeat(depth) + phrase.text + ")".repeat(depth))
  " (a widow{inside.join("")})"
}

test "no remark in brackets changes whom a list takes in, whatever it holds and however long it is" (
  remark: Remark,
  second: Remark?,
  has_comma: Bool,
  link: Link,
  other: Party,
) {
  said = "{if has_comma { "," } else { "" }}{bracketed(remark)}{second.map(bracketed) else ""}"
  expect_read_past(said, link, other)
}

// What may follow the first word of a name.
table Part   | text: Str {
  surname    | " Rao"
  small      | " of India"
  hyphened   | " Co-operative"
  possessive | " Farmers'"
  conjoined  | " and Sons"
  signed     | " & Co."
  directed   | " to Home"
  numbered   | " Ward No. 4"
  slashed    | " A/c"
  hindi      | " पाटील"
  bracketed  | " (India)"
  office     | ", bank of India"
  father     | " s/o Gopal"
  aged       | " aged 45"
  agent      | " through its manager"
  alias      | " alias Ummi"
}

table Honorific | text: Str {
  missing       | ""
  article       | "the "
  firm          | "M/s. "
  late          | "late Smt. "
  doctor        | "Dr. (Mrs.) "
}

table Layout | before: Str           | after: Str {
  commas     | ", "                  | ","
  wrapped    | ",\n"                 | ","
  quoted     | ", “"                 | "”,"
  remarked   | " (served), "         | ","
  explained  | ", "                  | " (served),"
  second     | ", Kamala Deshmukh, " | ","
}

type Parts = List<Part> where 1 <= it.size <= 3

test "no party's name changes whom a list takes in, however the name is made up" (
  parts: Parts,
  entered_with: Honorific,
  written_with: Honorific,
  layout: Layout,
  is_small: Bool,
  link: Link,
  other: Party,
) {
  name = "Uma Devi{parts.map(part => part.text).join("")}"
  written = "{written_with.text}{if is_small { name.lower_ascii() } else { name }}"
  case = joined_by("{entered_with.text}{name}")
  expect_read_past("{layout.before}{written}{layout.after}", link, other, case: case)
}
