// Turns a list of parties that's pasted from a plaint into rows of the form.
import ../rules/case { Proceeding }
import ../rules/number { Number, last_place }
import ./pasted_lines { PastedLine, pasted_lines }
import ./pasted_names { cells_of, split_name }
import ./people { Problem, Row, labels, tidy, unused_id }

// Whom a form lists.
pub type ListKind = originals | additions | heirs(Proceeding)

// `at` is the row that it goes into, and `selection` is what it replaces in that row's field.
pub data Paste { text: Text, at: Size, is_in_name: Bool = true, selection: (Int, Int)? = none }

// The rows after a paste, where `next` is the first number that's free. It's none if the paste
// should go into the field as usual, and fails with a Problem if nothing may be filled in.
pub fn after_paste(rows: [Row], paste: Paste, kind: ListKind, next: Number?) -> List<Row>? {
  filled = match kind {
    :originals => with_originals(rows, paste.at, paste.text, next, paste.is_in_name)
    :additions | :heirs(_) => with_pasted(rows, paste.at, paste.text, paste.is_in_name)
  }

  if filled is not none or not paste.is_in_name { return filled }
  renamed = try with_name(rows[paste.at], paste.text, paste.selection)
  rows[..paste.at] + [renamed] + rows[paste.at + 1..]
}

// An order's rows, with the pasted people in place of the blank one at `at`. It's none if the paste
// should go into the field as usual, since it's not a list or the row is in use.
pub fn with_pasted(rows: [Row], at: Size, pasted: Str, is_in_name: Bool) -> List<Row>? {
  lines = pasted_lines(pasted)
  if not is_list(lines, is_in_name) or not (try rows.get(at)).is_blank() { return none }

  // Here a number only shows where an entry begins, so anything doubtful is left in the text.
  plain = lines.map(line => {
    is_numbered = line.has_short_number and (lines[0].has_short_number or line.is_lone_number())
    if is_numbered {
      line
    } else {
      PastedLine { text: line.text, written: line.written, rest: line.written }
    }
  })

  with_entries(rows, at, entries(plain))
}

// The same for the original list, where the numbers are the plaint's own. So it's refused if anyone
// would get another, even from a single line or in a name that's in use.
pub fn with_originals(
  rows: [Row],
  at: Size,
  pasted: Str,
  next: Number?,
  is_in_name: Bool,
) -> List<Row>? {
  lines = pasted_lines(pasted)
  has_number = (try lines.first()).serial is not none
  fills_rows =
    (try rows.get(at)).is_blank() and (is_list(lines, is_in_name) or (is_in_name and has_number))
  if not fills_rows and not is_in_name { return none }

  var due = labels(rows, next)[at].to_int() else last_place + 1
  for index, line in lines {
    if fills_rows and index > 0 and begins_entry(lines, index) { due += 1 }
    check_number(line, due, has_number)
  }

  if fills_rows { with_entries(rows, at, entries(lines)) } else { none }
}

// A row that's in use holds one person. If a list takes the place of its whole name, what follows
// the pasted name is added to its particulars.
fn with_name(row: Row, pasted: Str, selection: (Int, Int)?) -> Row? {
  lines = pasted_lines(pasted)
  replaces_name = tidy(row.name).is_empty() or selection == (0, row.name.size)
  if not replaces_name or not is_list(lines, true) { return none }
  (name, rest) = split_name("{lines[0].rest}\n{lines[1..].map(line => line.text).join("\n")}")
  Row { ..row, name, particulars: tidy("{row.particulars} {rest}") }
}

// In a name, one row of a table is a list too.
fn is_list(lines: [PastedLine], is_in_name: Bool) -> Bool {
  lines.size > 1 or (is_in_name and lines is [only] and cells_of(only.written).size > 1)
}

fn check_number(line: PastedLine, due: Int, is_list_numbered: Bool) {
  if line.has_heirs_number
      or (line.is_lettered() and (is_list_numbered or line.serial is not none)) {
    fail Problem {
      text: "Nothing was pasted. “{line.text}” has an heir's number, and heirs are entered by an order.",
    }
  }

  if line.serial is some(serial) and serial != due {
    fail Problem { text: "Nothing was pasted. At “{line.text}”, the number {due} was expected." }
  }
}

// In a numbered list, a line without a number goes on with the address above it. In any list, a
// number that's alone has its name on the next line.
fn begins_entry(list: [PastedLine], at: Size) -> Bool {
  if at == 0 or list[at].serial is not none { return true }
  list[0].serial is none and not list[at - 1].is_lone_number()
}

fn entries(lines: [PastedLine]) -> List<Text> {
  var found = List<Text>()
  for at, line in lines {
    if begins_entry(lines, at) {
      found.push(line.rest)
    } else {
      found[found.size - 1].add("\n{line.written}")
    }
  }

  found
}

fn with_entries(rows: [Row], at: Size, pasted: [Text]) -> List<Row> {
  var added = List<Row>()
  for offset, entry in pasted {
    (name, particulars) = split_name(entry)
    added.push(Row { id: unused_id(rows) + offset, name, particulars })
  }

  rows[..at] + added + rows[at + 1..]
}

fn pasted_people(pasted: Str) -> List<Text> {
  (with_pasted([Row { id: 0 }], 0, pasted, true) else []).map(row => "{row.name}|{row.particulars}")
}

expect pasted_people("Asha\r\n\r\nBhim Rao, farmer, Wadgaon\n")
  == ["Asha|", "Bhim Rao|farmer, Wadgaon"]

expect pasted_people("1.\tAsha W/o Gopal,\n12 Temple Road\n(2) Bhim")
  == ["Asha|W/o Gopal, 12 Temple Road", "Bhim|"]

expect pasted_people("Asha, farmer").is_empty()

expect pasted_people("7\tAsha\nr/o Wadgaon\n9\tBhim") == ["Asha|r/o Wadgaon", "Bhim|"]
expect pasted_people("2(a). Gita\n3. Sita") == ["2(a). Gita|", "3. Sita|"]
expect pasted_people("1. Asha, born in\n1998. Wadgaon") == ["Asha|born in 1998. Wadgaon"]
expect pasted_people("Asha\t40\n2.\nBhim\nChandan") == ["Asha|40", "Bhim|", "Chandan|"]
expect pasted_people("1.\n2.\nBhim") == ["|", "Bhim|"]
