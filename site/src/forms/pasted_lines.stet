// Reads the number at the start of a pasted line, such as "4.", "(4)", or "4" and a tab.
import ../reading/labels { is_heir_label, number_at }
import ../reading/tokens { Tokens }
import ../rules/number { last_place }
import ./people { tidy }

// `text` is for quoting. `written` still has its tabs, and `rest` is that without its number. A
// short number has up to three of the digits 0 to 9.
pub data PastedLine {
  text: Text,
  written: Text,
  rest: Text,
  serial: Int? = none,
  has_short_number: Bool = false,
  has_heirs_number: Bool = false,
}

pub fn pasted_lines(pasted: Str) -> List<PastedLine> {
  pasted.lines().map(line => read_line(line)).filter(line => not line.text.is_empty())
}

fn read_line(written: Str) -> PastedLine {
  line = PastedLine { text: tidy(written), written, rest: written }
  tokens = Tokens(written)
  at = tokens.skip(0, ["("])
  if not tokens.has_shape(at, :figure) { return line }

  end = end_of_number(written, tokens, at + 1)
    else return PastedLine { ..line, has_heirs_number: is_heirs_number(written, tokens, at) }

  // A longer figure is a PIN code.
  figure = tokens.text(at)
  serial = figure.to_int() else return line
  if serial > last_place { return line }
  has_short_number =
    figure.size <= 3 and (line.text.strip_prefix("(") else line.text).starts_with(figure)
  PastedLine { ..line, rest: written[end..], serial, has_short_number }
}

// As in "2(a)" or "2/1.". With nothing to close it, "12/1" or "2-B" is a door.
fn is_heirs_number(written: Str, tokens: Tokens, at: Int) -> Bool {
  (number, next) = number_at(tokens, at, :first) else return false
  not number.branch.is_empty()
    and (tokens.text(next - 1) == ")" or end_of_number(written, tokens, next) is not none)
}

// Where the rest of the line begins, if a full stop, a bracket or a tab closes the number.
fn end_of_number(written: Str, tokens: Tokens, next: Int) -> Size? {
  if tokens.is_any(next, [".", ")"]) and tokens.is_attached(next) { return tokens.all[next].end }
  end = tokens.all[next - 1].end
  if written[end..tokens.all.get(next)?.start else written.size].has('\t') { end } else { none }
}

pub fn PastedLine.is_lone_number(self) -> Bool { @serial is not none and tidy(@rest).is_empty() }

// Whether it goes on as "(a) Gita" does, which beneath or after a number is an heir.
pub fn PastedLine.is_lettered(self) -> Bool {
  tokens = Tokens(@rest)
  at = tokens.skip(0, ["("])
  tokens.has_shape(at, :word) and tokens.text(at + 1) == ")" and is_heir_label(tokens.text(at))
}
