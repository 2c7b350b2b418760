// Turns a list of parties that's pasted from a plaint into rows of the form.
import ./people { Row, tidy, unused_id }

// The rows with the pasted people in place of the blank one at `at`. It's none if the paste should
// go into the field as usual, since it's a single line or the row is in use.
pub fn with_pasted(rows: [Row], at: Size, pasted: Str) -> List<Row>? {
  lines = pasted.lines().map(line => tidy(line)).filter(line => not line.is_empty())
  if lines.size < 2 or not (try rows.get(at)).is_blank() { return none }

  var added = List<Row>()
  for offset, entry in entries(lines) {
    (name, particulars) = split_name(entry)
    added.push(Row { id: unused_id(rows) + offset, name, particulars })
  }

  rows[..at] + added + rows[at + 1..]
}

// In a numbered list, a line without a number goes on with the address above it.
fn entries(lines: [Text]) -> List<Text> {
  if after_number(lines[0]) is none { return lines }
  var found = List<Text>()
  for line in lines {
    if after_number(line) is some(rest) {
      found.push(rest)
    } else {
      found[found.size - 1].add(" {line}")
    }
  }

  found
}

fn after_number(line: Str) -> Text? {
  unbracketed = line.strip_prefix("(") else line
  digits = unbracketed.bytes.find_where(byte => not byte.is_digit()) else return none
  if digits is not 1..=3 or unbracketed[digits] is not '.' | ')' { return none }
  unbracketed[digits + 1..].trim()
}

// The name ends at a comma, or at "s/o" and the like.
fn split_name(entry: Str) -> (Text, Text) {
  lower = entry.lower_ascii()
  end = [",", " s/o", " d/o", " w/o", " r/o"].filter_map(mark => lower.bytes.find_bytes(mark)).min()
    else entry.size
  (tidy(entry[..end]), tidy(entry[end..].strip_prefix(",") else entry[end..]))
}

fn pasted_people(pasted: Str) -> List<Text> {
  (with_pasted([Row { id: 0 }], 0, pasted) else []).map(row => "{row.name}|{row.particulars}")
}

expect pasted_people("Asha\r\n\r\nBhim Rao, farmer, Wadgaon\n")
  == ["Asha|", "Bhim Rao|farmer, Wadgaon"]

expect pasted_people("1.\tAsha W/o Gopal,\n12 Temple Road\n(2) Bhim")
  == ["Asha|W/o Gopal, 12 Temple Road", "Bhim|"]

expect pasted_people("Asha, farmer").is_empty()
