// Reads a "No." that has no title before it, as in "Defendant 3 is served, but No. 4 is not".
import ./joiners { after_marker, joiner_at }
import ./letters { is_initial }
import ./numerals { cardinal, is_roman }
import ./quantities { is_unit }
import ./tokens { Tokens }

const leads: [Str; 5] = [",", ";", "and", "but", "while"]

// Where its number would be, if the "No." here may begin a reference.
pub fn loose_marker_at(tokens: Tokens, at: Int) -> Int? {
  if tokens.is_any(at - 1, leads) { after_no(tokens, at) } else { none }
}

// Whether a "No." after this token is no longer about the parties before it.
pub fn changes_subject(tokens: Tokens, at: Int) -> Bool {
  tokens.has_shape(at, :blank_line)
    or (after_no(tokens, at) is not none and not stands_alone(tokens, at))
}

// It's none for the ordinary word, as in "and no one came" or "he said no. It is recorded".
fn after_no(tokens: Tokens, at: Int) -> Int? {
  if not tokens.is_any(at, ["no", "nos"]) { return none }
  next = after_marker(tokens, at)
  if tokens.text(at) == "nos" { return next }
  if tokens.has_shape(next, :figure) {
    return if is_denial(tokens, at) { none } else { next }
  }

  has_number = cardinal(tokens, next) is not none
    or tokens.text(next) == "_"
    or is_roman(tokens, next)
    or is_initial(tokens, next)
  if has_number and next > at + 1 { next } else { none }
}

// As in "but no 15 days' notice" or "has no 7/12 extract".
fn is_denial(tokens: Tokens, at: Int) -> Bool {
  tokens.has_shape(at + 1, :figure)
    and not tokens.is_capitalized(at)
    and (is_unit(tokens, at + 2) or tokens.is_any(at - 1, ["has", "have", "had", "is", "was"]))
}

// Whether there's no word before this "No." for it to belong to, as there is in "Gat No. 88".
fn stands_alone(tokens: Tokens, at: Int) -> Bool {
  begins_sentence =
    tokens.text(at - 1) == "." and tokens.is_capitalized(at) and not tokens.is_capitalized(at - 2)
  begins_sentence or (joiner_at(tokens, at - 1) is some(joiner) and not joiner.is_range)
}
