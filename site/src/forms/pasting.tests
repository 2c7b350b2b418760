import ../rules/example { example_case }
import ../rules/fixtures { day, defendant }
import ./case_form { CaseForm }

table Style | before: Str      | after: Str {
  stop      | ""               | ". "
  tight     | ""               | "."
  bracket   | ""               | ") "
  enclosed  | "("              | ") "
  padded    | " 0"             | ".\t"
  tab       | ""               | "\t"
  indented  | "\t"             | "\t"
  short     | "D-"             | ". "
  titled    | "Defendant No. " | "\t"
  marked    | "Sr. No."        | ") "
}

table Branch | text: Str {
  letter     | "(a)"
  spaced     | " (b)(ii)"
  closed     | "A"
  slash      | "/1"
}

table Address | text: Str {
  missing     | ""
  village     | "r/o Wadgaon"
  street      | "12 Temple Road"
  door        | "12/1, Temple Road"
  flat        | "2-B Temple Road"
  pin         | "411001."
}

// Most lines have the right number, or hardly any list would be accepted.
type Slip = Int where 0 <= it <= 40

data Written { style: Style, address: Address, slip: Slip, branch: Branch }

fn Written.serial(self, due: Int) -> Int {
  match @slip {
    37 => due - 1
    38 => due + 1
    39 => due + 1000
    else => due
  }
}

fn Written.is_heir(self) -> Bool { @slip == 40 }

fn Written.line(self, due: Int) -> Text {
  branch = if @is_heir() { @branch.text } else { "" }
  "{@style.before}{@serial(due)}{branch}{@style.after}Person {due}"
}

type Pasted = List<Written> where 1 <= it.size <= 5
type Typed = Int where 0 <= it <= 2

// The example has six defendants and its numbers are fixed, so anyone left out of it begins at 7.
fn form_with(typed: Typed, is_correction: Bool) -> CaseForm {
  var form = CaseForm.correcting(example_case())
  if not is_correction {
    form = CaseForm { ..form, second: [], original: none, first: [Row { id: 0, name: "Asha" }] }
  }

  for _ in 0..typed {
    form.second.push(Row { id: unused_id(form.second), name: "Typed" })
  }

  form.second.push(Row { id: unused_id(form.second) })
  form
}

test "whoever is pasted into the original list gets the number beside them, or nobody is" (
  list: Pasted,
  typed: Typed,
  is_correction: Bool,
) {
  var form = form_with(typed, is_correction), pasted = "", wrong = List<Text>()
  first = typed + if is_correction { 7 } else { 1 }
  for at, written in list {
    line = written.line(first + at)
    pasted.add("{line}\r\n{written.address.text}\r\n")
    if written.is_heir() or written.serial(first + at) != first + at { wrong.push(tidy(line)) }
  }

  next = form.next_number(:second)
  paste = Paste { text: pasted, at: form.second.size - 1 }
  filled = after_paste(form.second, paste, :originals, next) catch refused {
    expect not wrong.is_empty() and refused.text.contains("“{wrong[0]}”")
    return
  }

  form.second = filled else panic("the list wasn't taken")
  expect wrong.is_empty()
  saved = form.read(day("2027-03-01")).register.orders[0].newcomers
  for at, written in list {
    party = saved[saved.size - list.size + at]
    expect party.number.label() == "{first + at}"
    expect party.person.name == "Person {first + at}"
  }
}

// What comes of a paste beside defendant 2, who may have a name already.
fn outcome(pasted: Str, name: Str = "", is_in_name: Bool = true) -> Text {
  rows: List<Row> = [Row { id: 0, name: "Bhim" }, Row { id: 1, name }]
  paste = Paste { text: pasted, at: 1, is_in_name }
  filled = after_paste(rows, paste, :originals, defendant(1)) catch refused {
    return refused.text.replace("Nothing was pasted. ", "")
  }

  (filled else return "as usual")[1..].map(row => row.name).join("|")
}

test "every line's number counts, though the first line has none" {
  expect outcome("Chandan\n3. Devi") == "Chandan|Devi"
  expect outcome("Defendants\n2. Chandan") == "At “2. Chandan”, the number 3 was expected."
  expect outcome("२. Chandan\n४. Devi") == "At “४. Devi”, the number 3 was expected."
}

test "so does a single line's, or one that goes into a name in use" {
  expect outcome("2. Chandan") == "Chandan"
  expect outcome("4. Devi", name: each("", "Dev")) == "At “4. Devi”, the number 2 was expected."
  expect outcome("2. Chandan\n3. Devi", name: "C") == "At “3. Devi”, the number 2 was expected."
}

test "a number that's alone on its line takes the name below it, and is checked" {
  expect outcome("Chandan\n3.\nDevi\n4. Eshwar") == "Chandan|Devi|Eshwar"
  expect outcome("2.\nChandan\n4.\nDevi") == "At “4.”, the number 3 was expected."
}

test "an heir is refused however the number is written" {
  heir = each("2(a) Gita", "2-A. Gita", "(2a) Gita", "(a) Gita", "iv) Gita", "3. (a) Gita")
  expect outcome("2. Chandan\n{heir}")
    == "“{heir}” has an heir's number, and heirs are entered by an order."
}

test "lists without numbers, and particulars, aren't checked" {
  expect outcome("Chandan\n3M India\n(a) Devi") == "Chandan|3M India|(a) Devi"
  expect outcome("2. (Smt.) Devi\n(minor)\n3. A. Kumar") == "(Smt.) Devi|A. Kumar"
  expect outcome(each("Chandan", "", " \n")) == "as usual"
  expect outcome("12. Temple Road", name: each("", "Devi"), is_in_name: false) == "as usual"
}

test "a paste over a whole name is split, and one into part of it isn't" {
  row = Row { id: 3, number: defendant(4), name: "भीम", particulars: "farmer," }
  expect with_name(row, pasted_lines("Bhim Rao\nWadgaon\t45"), (0, 9))
    == Row { ..row, name: "Bhim Rao", particulars: "farmer, Wadgaon 45" }
  expect with_name(row, pasted_lines("4.\nBhim Rao\t45"), (0, 9))
    == Row { ..row, name: "Bhim Rao", particulars: "farmer, 45" }
  expect with_name(row, pasted_lines("Rao\nWadgaon"), each((9, 9), (0, 3))) is none
  expect with_name(row, pasted_lines("Bhim Rao, Wadgaon"), (0, 9)) is none
}

test "the longest list is checked to its last line" {
  list = List.filled_by(last_place - 2, at => "{at + 2}\tVillager").join("\n")
  expect outcome("{list}\n9999\tZoya").ends_with("|Villager|Zoya")
  expect outcome("{list}\n9998. Zoya") == "At “9998. Zoya”, the number 9999 was expected."
}

test "a line that begins with a date or a measure goes on with the person above" {
  expect pasted_people("1. Asha, born on\n12.03.1960\n2. Bhim")
    == ["Asha|born on 12.03.1960", "Bhim|"]
  expect pasted_people("1. Asha, holding\n2.5 acres\n2. Bhim")
    == ["Asha|holding 2.5 acres", "Bhim|"]
  expect outcome("2. Chandan, born on\n3.04.1960") == "Chandan"
}

test "a number after a word processor's line break begins a person" {
  mark = each("\r", "\u{b}", "\u{2028}")
  expect outcome("2. Chandan{mark}3. Devi") == "Chandan|Devi"
  expect outcome("2. Chandan{mark}4. Devi") == "At “4. Devi”, the number 3 was expected."
}

test "a number with a title before it is checked in the original list" {
  title = each("D", "Defendant No.", "No. ")
  expect outcome("{title}2. Chandan\n{title}3\tDevi") == "Chandan|Devi"
  expect outcome("{title}2. Chandan\n{title}4. Devi")
    == "At “{title}4. Devi”, the number 3 was expected."
}
