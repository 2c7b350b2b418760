// Turns a list of parties that's pasted from a plaint or an order into rows of the form.
import ../rules/case { Proceeding }
import ../rules/number { Number, last_place }
import ./pasted_lines { PastedLine, heirs_lines, pasted_lines, trusting }
import ./pasted_names { cells_of, split_name }
import ./people { Problem, Row, row_numbers, tidy, unused_id }

// Whom a form lists.
pub type ListKind = originals | additions | heirs(Proceeding)

// `at` is the row that it goes into, and `selection` is what it replaces in that row's field.
pub data Paste { text: Text, at: Size, is_in_name: Bool = true, selection: (Int, Int)? = none }

// The rows after a paste, where `next` is the first number that's free. It's none if the paste
// should go into the field as usual, and fails with a Problem if nothing may be filled in.
pub fn after_paste(rows: [Row], paste: Paste, kind: ListKind, next: Number?) -> List<Row>? {
  row = try rows.get(paste.at)
  var lines = if kind is :heirs(_) {
    heirs_lines(paste.text, next)
  } else {
    pasted_lines(paste.text)
  }

  fills_rows = row.is_blank() and is_for_rows(lines, kind, paste.is_in_name)
  if lines.is_empty() or not (fills_rows or paste.is_in_name) { return none }

  if fills_rows and kind == :additions { lines = trusting(lines, [:plain]) }

  // A paste that fills no rows is all about the one person in whose name it is.
  entries: List<Entry> = if fills_rows { entries_of(lines) } else { [Entry { lines }] }
  first = row_numbers(rows, next)[paste.at]
  match kind {
    :originals => check_originals(entries, first)
    :additions => check_additions(lines)
    :heirs(proceeding) => check_heirs(entries, first, next, proceeding)
  }

  filled: List<Row> = if fills_rows {
    new_rows(entries, unused_id(rows))
  } else {
    [try with_name(row, lines, paste.selection)]
  }

  rows[..paste.at] + filled + rows[paste.at + 1..]
}

// Whether it would take the place of a blank row. In the original list, a single line with a serial
// does too, so that the serial is left out of the name.
fn is_for_rows(lines: [PastedLine], kind: ListKind, is_in_name: Bool) -> Bool {
  is_list(lines, is_in_name)
    or (kind == :originals and is_in_name and lines.first()?.serial() is not none)
}

// In a name, one row of a table is a list too, and so is one line with an heir's number.
fn is_list(lines: [PastedLine], is_in_name: Bool) -> Bool {
  [only] = lines else return lines.size > 1
  is_in_name and (only.heirs_number() is not none or cells_of(only.written).size > 1)
}

// The lines that are about one person. There's at least one.
data Entry { lines: [PastedLine] }

// Only the first line's number is left out.
fn Entry.text(self) -> Text {
  var text = copy @lines[0].rest
  for line in @lines[1..] { text.add("\n{line.written}") }
  text
}

fn entries_of(lines: [PastedLine]) -> List<Entry> {
  var found = List<Entry>(), start: Size = 0
  for end in 1..=lines.size {
    if end < lines.size and not begins_entry(lines, end) { continue }
    found.push(Entry { lines: lines[start..end] })
    start = end
  }

  found
}

// In a numbered list, a line without a number goes on with the address above it. In any list, a
// number that's alone has its name on the next line.
fn begins_entry(list: [PastedLine], at: Size) -> Bool {
  if at == 0 or list[at].is_numbered() { return true }
  not list[0].is_numbered() and not list[at - 1].is_lone_number()
}

fn new_rows(entries: [Entry], first_id: Int) -> List<Row> {
  List.filled_by(entries.size, at => {
    (name, particulars) = split_name(entries[at].text())
    Row { id: first_id + at, name, particulars }
  })
}

// A row that's in use holds one person. If a list takes the place of its whole name, what follows
// the pasted name is added to its particulars.
fn with_name(row: Row, lines: [PastedLine], selection: (Int, Int)?) -> Row? {
  replaces_name = tidy(row.name).is_empty() or selection == (0, row.name.size)
  if not replaces_name or not is_list(lines, true) { return none }
  (name, rest) = split_name(Entry { lines }.text())
  Row { ..row, name, particulars: tidy("{row.particulars} {rest}") }
}

// In the original list, the numbers are the plaint's own. So a paste is refused if anyone would get
// another. `first` is the number of the row that it goes into.
fn check_originals(entries: [Entry], first: Number?) {
  is_numbered_list = entries[0].lines[0].serial() is not none
  for offset, entry in entries {
    due = (first.map(it => Int(it.serial)) else last_place + 1) + offset
    for line in entry.lines {
      if line.heirs_number() is not none
          or (line.is_lettered() and (is_numbered_list or line.serial() is not none)) {
        fail refusal("“{line.text}” has an heir's number, and heirs are entered by an order.")
      }

      if line.serial() is some(serial) and serial != due {
        fail refusal("At “{line.text}”, the number {due} was expected.")
      }
    }
  }
}

// Those who are added get the next free numbers, whatever their serials are.
fn check_additions(lines: [PastedLine]) {
  heir = lines.first_where(line => line.heirs_number() is not none) else return
  fail refusal(
    "“{heir.text}” has an heir's number, and heirs are entered by an order that substitutes them."
  )
}

// Heirs' numbers are the order's own. So a paste is refused unless each is the number that the form
// would show beside that heir.
fn check_heirs(entries: [Entry], first: Number?, next: Number?, proceeding: Proceeding) {
  var shown = copy first
  for entry in entries {
    for at, line in entry.lines {
      written = line.heirs_number() else continue
      due = shown else fail refusal(why_no_number(line, next))
      if at > 0 {
        fail refusal(
          "“{line.text}” begins another heir, and only {due.label()} was due here. Paste a list into a blank line."
        )
      }

      if not written.stands_for(due, proceeding) {
        fail refusal("At “{line.text}”, the number {due.label()} was due.")
      }
    }

    shown = shown?.following()
  }
}

fn why_no_number(line: PastedLine, next: Number?) -> Text {
  if next is none {
    return "Choose the party first, so that “{line.text}” can be checked."
  }

  "At “{line.text}”, the list would be numbered past {last_place}."
}

fn refusal(why: Str) -> Problem { Problem { text: "Nothing was pasted. {why}" } }

fn pasted_people(pasted: Str) -> List<Text> {
  filled = after_paste([Row { id: 0 }], Paste { text: pasted, at: 0 }, :additions, none)
  (filled else []).map(row => "{row.name}|{row.particulars}")
}

expect pasted_people("Asha\r\n\r\nBhim Rao, farmer, Wadgaon\n")
  == ["Asha|", "Bhim Rao|farmer, Wadgaon"]

expect pasted_people("1.\tAsha W/o Gopal,\n12 Temple Road\n(2) Bhim")
  == ["Asha|W/o Gopal, 12 Temple Road", "Bhim|"]

expect pasted_people("Asha, farmer").is_empty()

expect pasted_people("7\tAsha\nr/o Wadgaon\n9\tBhim") == ["Asha|r/o Wadgaon", "Bhim|"]
expect pasted_people("2(a). Gita\n3. Sita") fails Problem { .. }
expect pasted_people("(a) Gita\n3. Sita") == ["(a) Gita|", "3. Sita|"]
expect pasted_people("1. Asha, born in\n1998. Wadgaon") == ["Asha|born in 1998. Wadgaon"]
expect pasted_people("Asha\t40\n2.\nBhim\nChandan") == ["Asha|40", "Bhim|", "Chandan|"]
expect pasted_people("1.\n2.\nBhim") == ["|", "Bhim|"]
