import ../review/checking { points, reviewed }
import ../rules/case { Case }
import ../rules/example { example_case }
import ../rules/fixtures { add_defendant }
import ./drawn_lists { Link, Party, expect_read_past }

// The example, with a defendant 7 of this name.
fn joined_by(name: Str) -> Case {
  var case = example_case()
  add_defendant(edit case.register, "2025-02-01", name)
  case
}

test "a list goes on after a party's own name" {
  bank = "6, Devgaon Farmers' Co-operative Bank,"
  expect points("Defendant Nos. {bank} and 5 shall pay.") == ["Defendant 5; remain: Defendant 6"]
  expect points("Defendant Nos. {bank} and 3 shall pay.").is_empty()
  expect points("Defendant No. {bank} shall pay in 5 days.").is_empty()

  draft = "Defendant Nos. 7, {each("", "the ")}State of Maharashtra, and 4 shall pay."
  expect points(draft, case: joined_by("State of Maharashtra"))
    == ["Defendant 4; remain: Defendant 7"]
}

test "a party's name may begin as an heir's letter or a number does" {
  name = each("K. R. Rao", "B Naik", "Five Star Traders")
  expect points("Defendants 2(a), {name}, and 4 shall pay.", case: joined_by(name))
    == ["Defendant 4; remain: Defendant 2(a)"]
}

test "a list doesn't go on after other words that follow a name" {
  expect points("Defendant 3, Kamala Deshmukh shall pay in March, and 5 copies are due.").is_empty()
  expect points("Defendant 3, Kamala Deshmukh, Temple Road, 4 Cross, shall pay.").is_empty()
  expect points("Defendants 1 (through plaintiff 2, Mahadev Patil) and 3 shall pay.").is_empty()
}

test "a number between commas isn't stepped over as a name" {
  expect points("The Third, Fourth, and Sixth Defendants shall pay.")
    == ["Defendant 4; remain: Defendants 3 and 6"]
  expect points("Defendants 1, IV, and 3 shall pay.")[0].contains("The number couldn't be read")
}

test "a list goes on after remarks and names of several kinds in a row" {
  expect points(
    "Defendants 1 (served) (absent), Shankar Patil, and 3—a sister—to 6 shall pay Rs.5,000 in 15 days."
  ) == ["Defendant 4, Defendant 5; remain: Defendants 1, 3 and 6"]
  expect points("The 3rd (served), Kamala Deshmukh, and 5th defendants shall pay.")
    == ["Defendant 5; remain: defendant 3"]
  [broken] = points("Defendants 3 (served), Kamala Deshmukh,\n\nand 6 shall pay.")
    else panic("not one point")
  expect broken.ends_with("The number couldn't be read")
}

test "capitalized words after an ordinal are only a name if they're set off" {
  expect points("The 2nd Plaintiff and 3rd Defendant shall pay.").is_empty()
  expect points("The 2nd, Ram Lal, and 3rd Defendants shall pay.")[0].starts_with("Defendant 2,")
}

// README.md gives these as limits, so change it if one of them is ever read in full.
test "some lists are only half read, and pass as in order" {
  list = each("Defendants 3, Fourth, and 5", "Defendant No.1; 3; 4", "Defendants 3—a sister, and 5")
  expect reviewed("{list} shall pay.").tally() == "1 reference checked: 1 is in order."
}

// What may follow the first word of a name.
table Part   | text: Str {
  surname    | " Rao"
  small      | " of India"
  hyphened   | " Co-operative"
  possessive | " Farmers'"
  conjoined  | " and Sons"
  signed     | " & Co."
  directed   | " to Home"
  numbered   | " Ward No. 4"
  slashed    | " A/c"
  hindi      | " पाटील"
  bracketed  | " (India)"
  office     | ", bank of India"
  father     | " s/o Gopal"
  aged       | " aged 45"
  agent      | " through its manager"
  alias      | " alias Ummi"
}

table Honorific | text: Str {
  missing       | ""
  article       | "the "
  firm          | "M/s. "
  late          | "late Smt. "
  doctor        | "Dr. (Mrs.) "
}

table Layout | before: Str           | after: Str {
  commas     | ", "                  | ","
  wrapped    | ",\n"                 | ","
  quoted     | ", “"                 | "”,"
  remarked   | " (served), "         | ","
  explained  | ", "                  | " (served),"
  second     | ", Kamala Deshmukh, " | ","
}

type Parts = List<Part> where 1 <= it.size <= 3

test "no party's name changes whom a list takes in, however the name is made up" (
  parts: Parts,
  entered_with: Honorific,
  written_with: Honorific,
  layout: Layout,
  is_small: Bool,
  link: Link,
  other: Party,
) {
  name = "Uma Devi{parts.map(part => part.text).join("")}"
  written = "{written_with.text}{if is_small { name.lower_ascii() } else { name }}"
  case = joined_by("{entered_with.text}{name}")
  expect_read_past("{layout.before}{written}{layout.after}", link, other, case: case)
}
