// Turns a list of parties that's pasted from a plaint or an order into rows of the form.
import ../rules/case { Proceeding }
import ../rules/number { Number, last_place }
import ./pasted_lines { PastedLine, heirs_lines, pasted_lines, trusting }
import ./pasted_names { cells_of, split_name }
import ./people { Problem, Row, labels, row_numbers, tidy, unused_id }

// Whom a form lists.
pub type ListKind = originals | additions | heirs(Proceeding)

// `at` is the row that it goes into, and `selection` is what it replaces in that row's field.
pub data Paste { text: Text, at: Size, is_in_name: Bool = true, selection: (Int, Int)? = none }

// The rows after a paste, where `next` is the first number that's free. It's none if the paste
// should go into the field as usual, and fails with a Problem if nothing may be filled in.
pub fn after_paste(rows: [Row], paste: Paste, kind: ListKind, next: Number?) -> List<Row>? {
  lines = if kind is :heirs(_) { heirs_lines(paste.text, next) } else { pasted_lines(paste.text) }
  filled = match kind {
    :originals => with_originals(rows, paste, lines, next)
    :additions => with_additions(rows, paste, lines)
    :heirs(proceeding) => with_heirs(rows, paste, lines, next, proceeding)
  }

  if filled is not none or not paste.is_in_name { return filled }
  renamed = try with_name(rows[paste.at], lines, paste.selection)
  rows[..paste.at] + [renamed] + rows[paste.at + 1..]
}

// The rows with the pasted people in place of a blank one. It's none if the paste is not a list, or
// the row is in use.
fn with_additions(rows: [Row], paste: Paste, lines: [PastedLine]) -> List<Row>? {
  fills_rows = (try rows.get(paste.at)).is_blank() and is_list(lines, paste.is_in_name)
  if not fills_rows and not paste.is_in_name { return none }
  if lines.first_where(line => line.heirs_number() is not none) is some(heir) {
    fail Problem {
      text: "Nothing was pasted. “{heir.text}” has an heir's number, and heirs are entered by an order that substitutes them.",
    }
  }

  if not fills_rows { return none }
  with_entries(rows, paste.at, entries(trusting(lines, [:plain])))
}

// The same for heirs, whose numbers are the order's own. So it's refused unless each of those is
// the number that the form would show beside that heir.
fn with_heirs(
  rows: [Row],
  paste: Paste,
  lines: [PastedLine],
  next: Number?,
  proceeding: Proceeding,
) -> List<Row>? {
  fills_rows = (try rows.get(paste.at)).is_blank() and is_list(lines, paste.is_in_name)
  if not fills_rows and not paste.is_in_name { return none }

  filled = if fills_rows { with_entries(rows, paste.at, entries(lines)) } else { none }
  numbers = row_numbers(filled else rows, next)
  var at = paste.at
  for index, line in lines {
    if fills_rows and index > 0 and begins_entry(lines, index) { at += 1 }
    written = line.heirs_number() else continue
    due = numbers[at] else fail Problem { text: "Nothing was pasted. {why_no_number(line, next)}" }
    if index > 0 and not fills_rows {
      fail Problem {
        text: "Nothing was pasted. “{line.text}” begins another heir, and only {due.label()} was due here. Paste a list into a blank line.",
      }
    }

    if not written.stands_for(due, proceeding) {
      fail Problem {
        text: "Nothing was pasted. At “{line.text}”, the number {due.label()} was due.",
      }
    }
  }

  filled
}

fn why_no_number(line: PastedLine, next: Number?) -> Text {
  if next is none {
    return "Choose the party first, so that “{line.text}” can be checked."
  }

  "At “{line.text}”, the list would be numbered past {last_place}."
}

// The same for the original list, where the numbers are the plaint's own. So it's refused if anyone
// would get another, even from a single line or in a name that's in use.
fn with_originals(rows: [Row], paste: Paste, lines: [PastedLine], next: Number?) -> List<Row>? {
  has_number = (try lines.first()).serial() is not none
  fills_rows = (try rows.get(paste.at)).is_blank()
    and (is_list(lines, paste.is_in_name) or (paste.is_in_name and has_number))
  if not fills_rows and not paste.is_in_name { return none }

  var due = labels(rows, next)[paste.at].to_int() else last_place + 1
  for index, line in lines {
    if fills_rows and index > 0 and begins_entry(lines, index) { due += 1 }
    check_number(line, due, has_number)
  }

  if fills_rows { with_entries(rows, paste.at, entries(lines)) } else { none }
}

// A row that's in use holds one person. If a list takes the place of its whole name, what follows
// the pasted name is added to its particulars.
fn with_name(row: Row, lines: [PastedLine], selection: (Int, Int)?) -> Row? {
  replaces_name = tidy(row.name).is_empty() or selection == (0, row.name.size)
  if not replaces_name or not is_list(lines, true) { return none }
  (name, rest) = split_name("{lines[0].rest}\n{lines[1..].map(line => line.written).join("\n")}")
  Row { ..row, name, particulars: tidy("{row.particulars} {rest}") }
}

// In a name, one row of a table is a list too, and so is one line with an heir's number.
fn is_list(lines: [PastedLine], is_in_name: Bool) -> Bool {
  [only] = lines else return lines.size > 1
  is_in_name and (only.heirs_number() is not none or cells_of(only.written).size > 1)
}

fn check_number(line: PastedLine, due: Int, is_list_numbered: Bool) {
  if line.heirs_number() is not none
      or (line.is_lettered() and (is_list_numbered or line.serial() is not none)) {
    fail Problem {
      text: "Nothing was pasted. “{line.text}” has an heir's number, and heirs are entered by an order.",
    }
  }

  if line.serial() is some(serial) and serial != due {
    fail Problem { text: "Nothing was pasted. At “{line.text}”, the number {due} was expected." }
  }
}

// In a numbered list, a line without a number goes on with the address above it. In any list, a
// number that's alone has its name on the next line.
fn begins_entry(list: [PastedLine], at: Size) -> Bool {
  if at == 0 or list[at].is_numbered() { return true }
  not list[0].is_numbered() and not list[at - 1].is_lone_number()
}

fn entries(lines: [PastedLine]) -> List<Text> {
  var found = List<Text>()
  for at, line in lines {
    if begins_entry(lines, at) {
      found.push(line.rest)
    } else {
      found[found.size - 1].add("\n{line.written}")
    }
  }

  found
}

fn with_entries(rows: [Row], at: Size, pasted: [Text]) -> List<Row> {
  var added = List<Row>()
  for offset, entry in pasted {
    (name, particulars) = split_name(entry)
    added.push(Row { id: unused_id(rows) + offset, name, particulars })
  }

  rows[..at] + added + rows[at + 1..]
}

fn pasted_people(pasted: Str) -> List<Text> {
  filled = after_paste([Row { id: 0 }], Paste { text: pasted, at: 0 }, :additions, none)
  (filled else []).map(row => "{row.name}|{row.particulars}")
}

expect pasted_people("Asha\r\n\r\nBhim Rao, farmer, Wadgaon\n")
  == ["Asha|", "Bhim Rao|farmer, Wadgaon"]

expect pasted_people("1.\tAsha W/o Gopal,\n12 Temple Road\n(2) Bhim")
  == ["Asha|W/o Gopal, 12 Temple Road", "Bhim|"]

expect pasted_people("Asha, farmer").is_empty()

expect pasted_people("7\tAsha\nr/o Wadgaon\n9\tBhim") == ["Asha|r/o Wadgaon", "Bhim|"]
expect pasted_people("2(a). Gita\n3. Sita") fails Problem { .. }
expect pasted_people("(a) Gita\n3. Sita") == ["(a) Gita|", "3. Sita|"]
expect pasted_people("1. Asha, born in\n1998. Wadgaon") == ["Asha|born in 1998. Wadgaon"]
expect pasted_people("Asha\t40\n2.\nBhim\nChandan") == ["Asha|40", "Bhim|", "Chandan|"]
expect pasted_people("1.\n2.\nBhim") == ["|", "Bhim|"]
