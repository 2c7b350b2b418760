// Reads the number at the start of a pasted line, such as "4.", "(4)", "4" and a tab, "D4." or
// "3(a)".
import ../reading/joiners { after_marker }
import ../reading/places { is_heir_label }
import ../reading/quantities { is_dotted_quantity }
import ../reading/tokens { Tokens }
import ../rules/number { Number, last_place }
import ./pasted_names { with_breaks_as }
import ./pasted_numbers { HeirsNumber, after_title, end_of_number, last_part, whole_number }
import ./people { tidy }

// `text` is for quoting. `written` still has its tabs, and `rest` is that without its number. A
// short number is a serial of up to three digits, which an order's form takes for one.
pub data PastedLine {
  text: Text,
  written: Text,
  rest: Text,
  serial: Int? = none,
  has_short_number: Bool = false,
  heirs_number: HeirsNumber? = none,
}

pub fn pasted_lines(pasted: Str) -> List<PastedLine> {
  read_lines(pasted, written => read_line(written, Tokens(written)))
}

// The same for the form for heirs, where `next` is the first number that's free.
pub fn heirs_lines(pasted: Str, next: Number?) -> List<PastedLine> {
  without_doubtful_numbers(read_lines(pasted, written => read_heirs_line(written, next)))
}

// A word processor's other breaks only begin a line if a number comes next.
fn read_lines(pasted: Str, read_one: fn(Str) -> PastedLine) -> List<PastedLine> {
  var found = List<Text>()
  for line in pasted.lines() {
    for at, piece in with_breaks_as(line, "\u{b}").split_text("\u{b}") {
      if at == 0 or read_one(piece).is_numbered() {
        found.push(piece)
      } else {
        found[found.size - 1].add("\u{b}{piece}")
      }
    }
  }

  found.map(line => read_one(line)).filter(line => not line.text.is_empty())
}

// In an order, a figure only shows where an entry begins, so a doubtful one stays in the text.
pub fn without_doubtful_numbers(lines: [PastedLine]) -> List<PastedLine> {
  lines.map(line => {
    is_in_numbered_list = lines[0].has_short_number or lines[0].heirs_number is not none
    is_sure = line.has_short_number and (is_in_numbered_list or line.is_lone_number())
    if is_sure or line.heirs_number is not none { line } else { unnumbered(line.written) }
  })
}

fn unnumbered(written: Str) -> PastedLine {
  PastedLine { text: tidy(written), written, rest: written }
}

// Among heirs, a last part is a number too, and so is an untitled figure in any script.
fn read_heirs_line(written: Str, next: Number?) -> PastedLine {
  tokens = Tokens(written)
  line = read_line(written, tokens)
  if line.heirs_number is not none { return line }
  if last_part(written, tokens, next) is some((heirs_number, rest)) {
    return PastedLine { ..unnumbered(written), rest, heirs_number }
  }

  is_untitled = tokens.has_shape(tokens.skip(0, ["("]), :figure)
  PastedLine {
    ..line,
    has_short_number: line.serial is some(serial) and serial < 1000 and is_untitled,
  }
}

fn read_line(written: Str, tokens: Tokens) -> PastedLine {
  line = unnumbered(written)
  if whole_number(written, tokens, 0) is some((heirs_number, rest)) {
    return PastedLine { ..line, rest, heirs_number }
  }

  first = tokens.skip(0, ["("])
  at = after_marker(tokens, after_title(tokens, first))
  if not tokens.has_shape(at, :figure) or is_dotted_quantity(tokens, at) { return line }
  end = end_of_number(written, tokens, at + 1) else return line

  // A longer figure is a PIN code.
  figure = tokens.text(at)
  serial = figure.to_int() else return line
  if serial > last_place { return line }
  if at == first and heir_after_serial(written, tokens, serial, end) is some((heirs_number, rest)) {
    return PastedLine { ..line, rest, heirs_number }
  }

  has_short_number =
    figure.size <= 3 and (line.text.strip_prefix("(") else line.text).starts_with(figure)
  PastedLine { ..line, rest: written[end..], serial, has_short_number }
}

// "3. (a)" is 3(a), and so is the "3(a)" after a table's own serial number.
fn heir_after_serial(written: Str, tokens: Tokens, serial: Int, end: Size) -> (HeirsNumber, Text)? {
  at = try tokens.all.find_where(token => token.start >= end)
  if not is_letter_at(tokens, at) { return whole_number(written, tokens, at) }
  joined = "{serial}{written[tokens.all[at].start..]}"
  whole_number(joined, Tokens(joined), 0)
}

pub fn PastedLine.is_numbered(self) -> Bool { @serial is not none or @heirs_number is not none }

pub fn PastedLine.is_lone_number(self) -> Bool { @is_numbered() and tidy(@rest).is_empty() }

// Whether it goes on as "(a) Gita" does, which beneath or after a number is an heir.
pub fn PastedLine.is_lettered(self) -> Bool { is_letter_at(Tokens(@rest), 0) }

fn is_letter_at(tokens: Tokens, start: Int) -> Bool {
  at = tokens.skip(start, ["("])
  tokens.has_shape(at, :word) and tokens.text(at + 1) == ")" and is_heir_label(tokens.text(at))
}
