// Sets out heirs who are chosen first as an order would, and follows them from the paste to the
// register and the check of a draft.
import ../review/review { review }
import ../rules/case { Proceeding }
import ../rules/example { example_case }
import ../rules/fixtures { day, defendant }
import ../rules/number { Number, Place, last_place }
import ./order_form { OrderForm }
import ./pasting { ListKind, Paste, after_paste }
import ./people { Problem, Row, tidy }

const names: [Str; 5] = ["Gita Bai", "A. Rohan Patil", "Smt. Neha", "रामलाल पाटील", "V.K. Rao"]

// The labels of the first two generations, written out so as not to rely on the code's.
const parts: List<List<Text>> = [
  "a b c d e f g h i j k l".words().list().map(part => "{part}"),
  "i ii iii iv v vi vii viii ix x xi xii".words().list().map(part => "{part}"),
]

// In the example, 3 has no heirs yet, 2 has three, and 2(b) has two.
type Deceased = kamala | ramrao | vijay

table first_heir(deceased: Deceased) -> Number {
  :kamala => defendant(3, branch: [1])
  :ramrao => defendant(2, branch: [4])
  :vijay  => defendant(2, branch: [2, 3])
}

// How a number is written, with `before` and `after` around each of its parts.
table Style | title: Str       | before: Str | after: Str {
  bracketed | ""               | "("         | ")"
  capitals  | ""               | " ("        | ")"
  square    | ""               | "["         | "]"
  figures   | ""               | "("         | ")"
  slashed   | ""               | "/"         | ""
  dashed    | ""               | "-"         | ""
  joined    | ""               | ""          | ""
  short     | "D-"             | "("         | ")"
  titled    | "Defendant No. " | "("         | ")"
  enclosed  | ""               | "("         | ")"
  bare      | ""               | ""          | ""
  plain     | ""               | ""          | ""
}

fn Style.write(self, number: Number) -> Text {
  var written = List<Text>()
  for depth, place in number.branch {
    part = match self {
      :figures | :slashed | :plain => "{place}"
      :capitals | :dashed | :joined => parts[depth][place - 1].upper_ascii()
      else => parts[depth][place - 1]
    }

    written.push(if self == :joined and depth > 0 { "({part})" } else { "{@before}{part}{@after}" })
  }

  if self is :enclosed | :bare | :plain { return written[written.size - 1] }
  "{@title}{number.serial}{written.join("")}"
}

table Closer | text: Str {
  stop       | ". "
  tight      | "."
  bracket    | ") "
  tab        | "\t"
  both       | ".\t"
  alone      | ".\r\n"
  space      | " "
}

// What may stand between a closed number and the name.
table Separator | text: Str {
  missing       | ""
  colon         | ": "
  tight         | ":"
  both          | ":- "
  hyphen        | " - "
  long          | " — "
  column        | "–\t"
}

table Address | text: Str {
  missing     | ""
  relation    | ", widow"
  column      | "\t45\tWadgaon"
  wrapped     | ",\nw/o late Suresh, aged 60,\n\nr/o Wadgaon"
  street      | "\n12 Temple Road\np.o. Devgaon"
  door        | "\n12/1, Temple Road\n411001."
  flat        | "\n2-B Temple Road\n(minor)"
  born        | "\nborn on\n12.03.1960"
  guardian    | "\nthrough\nA. Kumar"
}

// Most lines have the right number, or hardly any list would be accepted.
type Slip = Int where 0 <= it <= 30

data Written { style: Style, closer: Closer, separator: Separator, address: Address, slip: Slip }

// A slip in the serial can only be seen in a whole number, and none in a plain figure.
fn Written.number(self, due: Number) -> Number {
  above = due.predecessor() else panic("not an heir")
  match @slip {
    28 if due.place() > 1 => above.heir(due.place() - 1)
    29 => above.heir(due.place() + 1)
    30 => Number { ..due, serial: 5 }
    else => due
  }
}

fn Written.is_wrong(self, due: Number) -> Bool {
  @style != :plain and @style.write(@number(due)) != @style.write(due)
}

// A space only closes a number that ends in a bracket.
fn Written.entry(self, due: Number, name: Str) -> Text {
  closer = if @closer == :space and @style.after.is_empty() { Closer.stop } else { @closer }
  closing = match closer {
    :alone => ".{@separator.text}\r\n"
    :space => if @separator == :missing { " " } else { "{@separator.text}" }
    else => "{closer.text}{@separator.text}"
  }

  "{@style.write(@number(due))}{closing}{name}{@address.text}"
}

fn Written.particulars(self) -> Text { tidy(@address.text.trim_prefix(",")) }

fn expect_quoted(refusal: Str, entry: Str, due: Number) {
  expect refusal.contains("“{tidy(entry.lines()[0])}”") and refusal.contains(" {due.label()} ")
}

type Heirs = List<Written> where 1 <= it.size <= 5
type Typed = Int where 0 <= it <= 2

test "an heir who's pasted with a number is saved with that number and every word, or nobody is" (
  list: Heirs,
  deceased: Deceased,
  typed: Typed,
) {
  // One plain figure isn't a list, and has no number to check.
  if list is [only] and only.style == :plain { return }

  var case = example_case()
  (first, today) = (first_heir(deceased), day("2027-03-01"))
  above = first.predecessor() else panic("not an heir")
  due = List.filled_by(list.size, at => above.heir(Place(first.place() + typed + at)))
  entries = List.filled_by(list.size, at => list[at].entry(due[at], names[at]))
  wrong = List.filled_by(list.size, at => list[at].is_wrong(due[at])).find(true)

  rows = List.filled_by(typed + 1, id => Row { id, name: if id < typed { "Typed" } else { "" } })
  form = OrderForm { kind: :substitution, date: "01.03.2027", subject: above }
  paste = Paste { text: entries.join("\n"), at: typed }
  filled = after_paste(rows, paste, :heirs(:suit), form.next_number(case)) catch refused {
    at = wrong else panic("a right list was refused: {refused.text}")
    expect_quoted(refused.text, entries[at], due[at])
    return
  }

  expect wrong is none and filled is not none
  OrderForm { ..form, rows: filled else [] }.save(edit case, today)
  saved = case.register.orders[case.register.orders.size - 1].newcomers[typed..]
  expect saved.map(party => party.number) == due
  for at, party in saved {
    expect party.person.name == names[at] and party.person.particulars == list[at].particulars()
    found = review(case, today, "{names[at]} shall pay.").findings
    expect found.map(finding => finding.reference.spans.map(span => span.from)) == [[due[at]]]
  }
}

test "a paste over an heir's name has that heir's number and nobody else's, or changes nothing" (
  written: Written,
  other: Written?,
  is_saved: Bool,
) {
  if written.style == :plain or other?.style == :plain { return }

  // A saved heir keeps 2(b)(iii), whichever number is free.
  (due, next) = (defendant(2, branch: [2, 3]), defendant(2, branch: [2, 4]))
  row = Row { id: 0, number: if is_saved { due } else { none }, name: "Gita", particulars: "son," }
  entry = written.entry(due, "Gita Bai")
  second = other.map(it => it.entry(next, "Mohan Rao"))
  paste = Paste { text: "{entry}\n{second else ""}", at: 0, selection: (0, 4) }
  filled = after_paste(
    [row],
    paste,
    :heirs(:suit),
    if is_saved { next } else { due },
  ) catch refused {
    quoted = if written.is_wrong(due) { entry } else { second else panic("{refused.text}") }
    expect_quoted(refused.text, quoted, due)
    return
  }

  expect not written.is_wrong(due) and other is none
  expect filled
    == [Row { ..row, name: "Gita Bai", particulars: tidy("son, {written.particulars()}") }]
}

test "nobody with a whole heir's number is taken for a party in their own right" (
  written: Written,
  deceased: Deceased,
  is_original: Bool,
  is_first: Bool,
) {
  if written.style is :enclosed | :bare | :plain { return }

  entry = written.entry(first_heir(deceased), "Gita Bai")
  paste = Paste { text: if is_first { entry } else { "7. Gopal\n{entry}" }, at: 0 }
  kind: ListKind = if is_original { :originals } else { :additions }
  expect after_paste([Row { id: 0 }], paste, kind, defendant(7)) fails Problem { .. }
}

// What comes of a paste into the only row of a form, whose number is `next`.
fn outcome(
  paste: Paste,
  next: Number? = defendant(3, branch: [1]),
  name: Str = "",
  proceeding: Proceeding = :suit,
) -> Text {
  filled = after_paste([Row { id: 0, name }], paste, :heirs(proceeding), next) catch refused {
    return refused.text.replace("Nothing was pasted. ", "")
  }

  (filled else return "as usual").map(row => "{row.name}|{row.particulars}").join("; ")
}

fn pasting(text: Str) -> Paste { Paste { text, at: 0 } }

test "the rarer ways to write a number are read too" {
  number = each(
    "three (a)",
    "(3a).",
    "(a))",
    "A)",
    "A\t",
    "3.(a)",
    "3\t(a)",
    "7\t3(a)",
    "३-A.",
    "Deft.3a.",
  )
  expect outcome(pasting("{number} Gita")) == "Gita|"
}

test "a colon or a dash after an heir's number goes with it" {
  expect outcome(pasting("3(a): Gita Bai\n3(b) - Hari Rao")) == "Gita Bai|; Hari Rao|"
}

test "a title has to be that of the heir's side" {
  expect outcome(pasting("R3(a). Gita"), proceeding: :appeal) == "Gita|"
  line = each("P3(a). Gita", "Plaintiff 3(a). Gita", "R3(a). Gita")
  expect outcome(pasting(line)) == "At “{line}”, the number 3(a) was due."
}

test "a number of another generation is refused" {
  line = each("(i) Gita", "iv. Gita", "II. Gita", "3(a)(i) Gita")
  expect outcome(pasting(line)) == "At “{line}”, the number 3(a) was due."
  expect outcome(pasting("(c) Neha"), next: defendant(2, branch: [2, 3]))
    == "At “(c) Neha”, the number 2(b)(iii) was due."
}

test "a figure in brackets is only an heir's number where the heading writes one so" {
  third = defendant(2, branch: [2, 1, 1])
  expect outcome(pasting("(2) Gita\n(5) Mohan")) == "Gita|; Mohan|"
  expect outcome(pasting(each("(1) Gita\n(2) Mohan", "2. Gita\n5. Mohan")), next: third)
    == "Gita|; Mohan|"
  expect outcome(pasting("(2) Gita"), next: third)
    == "At “(2) Gita”, the number 2(b)(i)(1) was due."
}

test "a line without a number only goes on with the heir above if the first line has one" {
  expect outcome(pasting("Gita\n(b)\nMohan\nNeha\n3(d). Anil")) == "Gita|; Mohan|; Neha|; Anil|"
  expect outcome(pasting("Gita\nr/o Wadgaon\n(b) Mohan"))
    == "At “(b) Mohan”, the number 3(c) was due."
  expect outcome(pasting("१. Gita\nWadgaon\n(b) Mohan\n९. Neha")) == "Gita|Wadgaon; Mohan|; Neha|"
}

test "an heir may begin after any kind of line break" {
  mark = each("\r", "\u{b}", "\u{2028}")
  expect outcome(pasting("3(a). Gita{mark}Wadgaon{mark}(b) Mohan")) == "Gita|Wadgaon; Mohan|"
}

test "what isn't an heir's number stays in the name" {
  expect outcome(pasting("3/1 Gita\n3B Mohan\n3. Neha")) == "3/1 Gita|; 3B Mohan|; 3. Neha|"
  expect outcome(pasting(each("3/1 Gita", "1. Gita", "A. Gita", "", " \n"))) == "as usual"
  expect outcome(pasting("1. Gita\n2. Mohan"), next: none) == "Gita|; Mohan|"
}

test "a paste into part of a name is checked but not split, and one into the particulars is left" {
  expect outcome(pasting("3(a). Bai"), name: "Gita") == "as usual"
  expect outcome(pasting("5(a). Bai"), name: "Gita") == "At “5(a). Bai”, the number 3(a) was due."
  expect outcome(Paste { ..pasting("5(a). Temple Road"), is_in_name: false }) == "as usual"
  expect outcome(Paste { ..pasting("(a) Gita\n(c) Mohan"), is_in_name: false })
    == "At “(c) Mohan”, the number 3(b) was due."
}

test "a row that's in use doesn't take a second heir, even one with its number" {
  second = each("3(b). Mohan", "3(a). Mohan")
  expect outcome(Paste { ..pasting("3(a). Gita\n{second}"), selection: (0, 4) }, name: "Gita")
    == "“{second}” begins another heir, and only 3(a) was due here. Paste a list into a blank line."
}

test "the longest list of heirs is checked to its last line" {
  list = List.filled_by(98, at => "3/{at + 1}. Villager").join("\n")
  expect outcome(pasting("{list}\n3/99. Zoya")).ends_with("Villager|; Zoya|")
  expect outcome(pasting("{list}\n3/98. Zoya")) == "At “3/98. Zoya”, the number 3(uuuu) was due."
  expect outcome(pasting("Gita\n(a) Zoya"), next: defendant(3, branch: [last_place]))
    == "At “(a) Zoya”, the list would be numbered past 9999."
}
