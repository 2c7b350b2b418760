// Reads the number at the start of a pasted line, such as "4.", "(4)", "4" and a tab, "D4." or
// "3(a)".
import ../reading/joiners { after_marker }
import ../reading/places { is_heir_label }
import ../reading/quantities { is_dotted_quantity }
import ../reading/tokens { Tokens }
import ../rules/number { Number, last_place }
import ./pasted_names { with_breaks_as }
import ./pasted_numbers { HeirsNumber, after_title, end_of_number, last_part, whole_number }
import ./people { tidy }

// `text` is for quoting. `written` still has its tabs, and `rest` is that without its number.
pub data PastedLine { text: Text, written: Text, rest: Text, number: LineNumber? = none }

pub type LineNumber = serial(Int, figure: Figure) | heir(HeirsNumber)

// How a serial is written. The original list checks every one, but an order's form doesn't, so it
// only trusts some.
pub type Figure =
  | plain     // up to three ASCII digits, as in "4." or "(4)"
  | unusual   // any other way to write a number below 1,000, such as "४.", "0004." or "[4]"
  | doubtful  // "1998." may be a year, and "No. 4." may be a house

pub fn pasted_lines(pasted: Str) -> List<PastedLine> {
  read_lines(pasted, written => read_line(written, Tokens(written)))
}

// The same for the form for heirs, where `next` is the first number that's free.
pub fn heirs_lines(pasted: Str, next: Number?) -> List<PastedLine> {
  trusting(read_lines(pasted, written => read_heirs_line(written, next)), [:plain, :unusual])
}

// A word processor's other breaks only begin a line if a number comes next.
fn read_lines(pasted: Str, read_one: fn(Str) -> PastedLine) -> List<PastedLine> {
  var found = List<Text>()
  for line in pasted.lines() {
    for at, piece in with_breaks_as(line, "\u{b}").split_text("\u{b}") {
      if at == 0 or read_one(piece).is_numbered() {
        found.push(piece)
      } else {
        found[found.size - 1].add("\u{b}{piece}")
      }
    }
  }

  found.map(line => read_one(line)).filter(line => not line.text.is_empty())
}

// In an order, a serial only shows where an entry begins. So it stays in the text unless its figure
// is one of the `trusted`, and it's in a numbered list or alone on its line.
pub fn trusting(lines: [PastedLine], trusted: [Figure]) -> List<PastedLine> {
  first = lines.first() else return []
  is_numbered_list = first.heirs_number() is not none or first.has_serial_in(trusted)
  lines.map(line => {
    is_sure = line.has_serial_in(trusted) and (is_numbered_list or line.is_lone_number())
    if is_sure or line.heirs_number() is not none { line } else { unnumbered(line.written) }
  })
}

fn unnumbered(written: Str) -> PastedLine {
  PastedLine { text: tidy(written), written, rest: written }
}

// Among heirs, a last part is a number too.
fn read_heirs_line(written: Str, next: Number?) -> PastedLine {
  tokens = Tokens(written)
  line = read_line(written, tokens)
  if line.heirs_number() is not none { return line }
  (heir, rest) = last_part(written, tokens, next) else return line
  PastedLine { ..line, rest, number: :heir(heir) }
}

fn read_line(written: Str, tokens: Tokens) -> PastedLine {
  line = unnumbered(written)
  if whole_number(written, tokens, 0) is some((heir, rest)) {
    return PastedLine { ..line, rest, number: :heir(heir) }
  }

  first = tokens.skip(0, ["("])
  at = after_marker(tokens, after_title(tokens, first))
  if not tokens.has_shape(at, :figure) or is_dotted_quantity(tokens, at) { return line }
  end = end_of_number(written, tokens, at + 1) else return line

  // A longer figure is a PIN code.
  digits = tokens.text(at)
  serial = digits.to_int() else return line
  if serial > last_place { return line }
  if at == first and heir_after_serial(written, tokens, serial, end) is some((heir, rest)) {
    return PastedLine { ..line, rest, number: :heir(heir) }
  }

  figure: Figure = if at > first or serial >= 1000 {
    :doubtful
  } else if digits.size <= 3 and line.text.trim_prefix("(").starts_with(digits) {
    :plain
  } else {
    :unusual
  }

  PastedLine { ..line, rest: written[end..], number: :serial(serial, figure) }
}

// "3. (a)" is 3(a), and so is the "3(a)" after a table's own serial number.
fn heir_after_serial(written: Str, tokens: Tokens, serial: Int, end: Size) -> (HeirsNumber, Text)? {
  at = try tokens.all.find_where(token => token.start >= end)
  if not is_letter_at(tokens, at) { return whole_number(written, tokens, at) }
  joined = "{serial}{written[tokens.all[at].start..]}"
  whole_number(joined, Tokens(joined), 0)
}

pub fn PastedLine.serial(self) -> Int? {
  if @number is some(:serial(serial, _)) { serial } else { none }
}

pub fn PastedLine.heirs_number(self) -> read HeirsNumber? {
  if @number is some(:heir(heir)) { heir } else { none }
}

fn PastedLine.has_serial_in(self, figures: [Figure]) -> Bool {
  @number is some(:serial(_, figure)) and figures.has(figure)
}

pub fn PastedLine.is_numbered(self) -> Bool { @number is not none }

pub fn PastedLine.is_lone_number(self) -> Bool { @is_numbered() and tidy(@rest).is_empty() }

// Whether it goes on as "(a) Gita" does, which beneath or after a number is an heir.
pub fn PastedLine.is_lettered(self) -> Bool { is_letter_at(Tokens(@rest), 0) }

fn is_letter_at(tokens: Tokens, start: Int) -> Bool {
  at = tokens.skip(start, ["("])
  tokens.has_shape(at, :word) and tokens.text(at + 1) == ")" and is_heir_label(tokens.text(at))
}
