// Sets out people who are chosen first as a plaint would, and follows them from the paste to the
// check of a draft.
import ../review/review { review }
import ../rules/case { Case }
import ../rules/fixtures { day, defendant, entrants }
import ../rules/order { Act, Entrant }
import ../rules/register { Register }
import ./pasting { ListKind, Paste, after_paste }
import ./people { Row, read_rows, tidy }

// Some have words that would end a name if they stood elsewhere.
const names: [Str; 8] = [
  "Bhim Rao", "Smt. Devi Bai", "X.Y.Z.", "रामलाल पाटील", "Widow of Ram Lal", "The Son of Hari",
  "Shanti Old Age Home", "Johnson of Village 12",
]

table Numbering | before: Str | after: Str {
  stop          | ""          | ". "
  bracket       | "("         | ")\t"
  both          | ""          | ". \t "
  column        | "\t"        | "\t\t"
  alone         | ""          | ".\n"
  spaced        | ""          | "\t\r\n \r\n"
  colon         | "("         | "): "
  dashed        | ""          | ". – "
}

table Gap | text: Str {
  line    | "\n"
  blank   | " \r\n\r\n"
  tab     | "\t"
  column  | " \t\t"
  comma   | ",\n"
  indent  | "\n\t"
  soft    | "\u{b}"
}

table Detail | text: Str {
  age        | "Age 45 years"
  figure     | "45 yrs"
  village    | "Wadgaon"
  street     | "12 Temple Road, Pune"
  father     | "s/o Gopal"
  remark     | "(through its manager)"
}

// What may follow a name on its own line. Some of them wrap, or run into the next column.
table Phrase | text: Str {
  missing    | ""
  son        | " son of Gopal"
  daughter   | " Daughter Of Gopal"
  wife       | " WIFE  OF Gopal, farmer"
  widow      | " (widow of Gopal)"
  resident   | " resident\nof Wadgaon"
  hyphened   | " son-of Gopal"
  age        | " Age 45"
  colon      | " age:- ४५ years"
  aged       | " AGED, about forty s/o Gopal"
  column     | " Age\t45 yrs"
}

type Details = List<(Gap, Detail)> where it.size <= 3

data Written { numbering: Numbering, phrase: Phrase, details: Details }

fn Written.after_name(self) -> Text {
  "{@phrase.text}{@details.map(((gap, detail)) => "{gap.text}{detail.text}").join("")}"
}

type Plaint = List<Written> where 2 <= it.size <= 8

fn rows_from(plaint: Plaint, is_original: Bool) -> List<Row> {
  var pasted = ""
  for at, written in plaint {
    number = "{written.numbering.before}{at + 1}{written.numbering.after}"
    pasted.add("{number}{names[at]}{written.after_name()}\n")
  }

  kind: ListKind = if is_original { :originals } else { :additions }
  filled = after_paste([Row { id: 0 }], Paste { text: pasted, at: 0 }, kind, defendant(1))
  filled else panic("the list wasn't taken")
}

test "a name is pasted alone, and all that follows it is its particulars" (
  plaint: Plaint,
  is_original: Bool,
) {
  rows = rows_from(plaint, is_original)
  expect rows.map(row => row.name) == names[..plaint.size].map(name => "{name}")
  for at, written in plaint {
    following = written.after_name()
    expect rows[at].particulars == tidy(following.strip_prefix(",") else following)
  }
}

// Each party in turn dies or is struck out, and a draft then names them.
fn expect_each_flagged(rows: [Row], has_died: Bool) {
  people = read_rows(rows, "defendant").unnumbered
  parties = entrants(:first, ["Asha"]) + people.map(person => Entrant { side: :second, person })
  for at in 0..rows.size {
    gone = defendant(at + 1)
    act: Act = if has_died { :death(gone, none) } else { :striking_out(gone) }
    var register = Register.file(day("2000-01-01"), parties)
    register.record(day("2001-01-01"), act, "", [])
    case = Case { court: "", case_number: "", proceeding: :suit, register }
    found = review(case, day("2002-01-01"), "{names[at]} shall hand over possession.").findings
    expect found.map(finding => finding.gone.map(line => line.number)) == [[gone]]
  }
}

test "whoever is gone is flagged by name, whatever followed the name in the paste" (
  plaint: Plaint,
  is_original: Bool,
  has_died: Bool,
) {
  rows = rows_from(plaint, is_original)
  expect rows.size == plaint.size
  expect_each_flagged(rows, has_died)
}

test "so is someone whose name was typed with a father or an age" {
  phrase = each(Phrase.all)
  rows = List.filled_by(names.size, id => Row { id, name: "{names[id]}{phrase.text}" })
  expect_each_flagged(rows, each(true, false))
}

const leads: [Str; 12] = [
  "", "1. ", "4 ", "(2) ", "3(a). ", "3/1 ", "2-A. ", "(a) ", "iv. ", "D4. ", "Defendant No. 4: ",
  "• ",
]

const honorifics: [Str; 8] = [
  "", "Sh. ", "Kum. ", "Late Thiru ", "(Smt.) ", "Dr. (Mrs.) ", "Lt. Col. (Retd.) ", "Miss ",
]

const tails: [Str; 9] = [
  "",
  " c/o Gopal",
  " H/o Gita",
  "; farmer",
  " through LRs",
  " since deceased",
  " - minor",
  " (dead)",
  " represented by its manager",
]

test "whoever is gone is flagged by name, whatever was entered before and after it" (
  lead: u8,
  honorific: u8,
  tail: u8,
  has_died: Bool,
) {
  before = "{leads[Int(lead) % leads.size]}{honorifics[Int(honorific) % honorifics.size]}"
  after = tails[Int(tail) % tails.size]
  rows = List.filled_by(names.size, id => Row { id, name: "{before}{names[id]}{after}" })
  expect_each_flagged(rows, has_died)
}

test "and by either name, however the alias is set off" {
  (before, after) = each((" alias ", ""), (", alias ", ","), (" (alias ", ")"), (" (@ ", ")"))
  (first, second) = each(("{names[0]}", "Bhima"), ("Bhima", "{names[0]}"))
  expect_each_flagged([Row { id: 0, name: "{first}{before}{second}{after} s/o Gopal" }], true)
}

// Some of these are parts of others.
table Namesake | name: Str {
  sita         | "Sita"
  ram          | "Ram"
  sita_ram     | "Sita Ram"
  ram_lal      | "Ram Lal"
  sita_ram_lal | "Sita Ram Lal"
}

table Parting | text: Str {
  comma       | ", "
  semicolon   | "; "
  stop        | ". "
  sign        | " & "
  slash       | "/"
  joined      | " and "
}

type Namesakes = List<(Namesake, Parting)> where it.size <= 4

test "whoever is named in a list is flagged, even among names that overlap" (named: Namesakes) {
  gone = each(Namesake.all)
  parties = entrants(:first, ["Asha"]) + entrants(:second, Namesake.all.map(it => it.name))
  var register = Register.file(day("2000-01-01"), parties)
  register.record(day("2001-01-01"), :death(defendant(Int(gone) + 1), none), "", [])
  case = Case { court: "", case_number: "", proceeding: :suit, register }
  draft = named.map(((who, parting)) => "{who.name}{parting.text}").join("")
  flagged = review(case, day("2002-01-01"), draft).count(:flagged)
  expect flagged >= named.count(((who, _)) => who == gone)

  // A longer name that stands alone is still only its owner's.
  if named is [(who, _)] {
    expect flagged == if who == gone { 1 } else { 0 }
  }
}

table Break | text: Str {
  unix      | "\n"
  windows   | "\r\n"
  bare      | "\r"
  soft      | "\u{b}"
  separator | "\u{2028}"
}

// Each begins with a figure that could be the next person's.
table Figures | text: Str {
  missing     | ""
  date        | "2.03.1960"
  short_date  | "3.4.60, r/o Wadgaon"
  acres       | "2.5 acres"
  hectares    | "3.25 Hectares of land"
  door        | "2/1, Temple Road"
  street      | "3 Temple Road"
}

type Entries = List<(Break, Figures)> where 2 <= it.size <= 8

test "every form finds the same people in a numbered list, whatever its lines end or begin with" (
  entries: Entries,
) {
  (kind, next) = each(
    (ListKind.originals, defendant(1)),
    (ListKind.additions, defendant(7)),
    (ListKind.heirs(:suit), defendant(3, branch: [1])),
  )
  var pasted = "", expected = List<Text>()
  for at, (ending, figures) in entries {
    pasted.add("{at + 1}. {names[at]}{ending.text}{figures.text}{ending.text}")
    expected.push("{names[at]}|{figures.text}")
  }

  filled = after_paste([Row { id: 0 }], Paste { text: pasted, at: 0 }, kind, next) else []
  expect filled.map(row => "{row.name}|{row.particulars}") == expected
}
