// Steps over what's said of one party in a list, so that the list can go on after it.
import ./article { is_article }
import ./joiners { Joiner, joiner_at }
import ./numerals { is_roman, ordinal }
import ./remarks { after_brackets, after_dashes }
import ./tokens { Tokens }

// Where a list may go on: here, or after each thing that's said of one party, as in "2 (since
// deceased) and 3" or "2, Ram Lal (served), and 3".
pub fn resumptions(tokens: Tokens, at: Int) -> List<Int> {
  var found: List<Int> = [at]
  while after_aside(tokens, found[found.size - 1], found.size == 1) is some(next) {
    found.push(next)
  }

  found
}

// The joiner here, and those after remarks that are set off, as in "3rd (since served) to 6th".
pub fn joiners_from(tokens: Tokens, at: Int) -> List<Joiner> {
  var found = List<Joiner>(), has_comma = false
  for end in resumptions(tokens, at) {
    is_comma = tokens.text(end) == ","
    is_set_off =
      end == at or tokens.is_any(end - 1, [")", "-", "herein"]) or (has_comma and is_comma)
    if is_set_off and joiner_at(tokens, end) is some(joiner) { found.push(joiner) }
    has_comma = has_comma or is_comma
  }

  found
}

// Any capitalized words may be a name. But after the first aside, a comma is likelier to begin an
// address or a clause, unless they're a party's.
fn after_aside(tokens: Tokens, at: Int, is_first: Bool) -> Int? {
  if after_brackets(tokens, tokens.skip(at, [","])) is some(next) { return next }
  if is_article(tokens, at + 1) { return after_dashes(tokens, at) else at + 2 }
  start = if is_first or tokens.is_in_name(at + 1) { tokens.skip(at, [",", "-"]) } else { at }
  var next = start
  while tokens.is_in_name(next) or is_part_of_name(tokens, next) {
    next = tokens.skip(next + 1, ["."])
  }

  // "Fourth" or "IV" is no name by itself, though it has a capital.
  is_numeral = ordinal(tokens, tokens.skip(start, ["the"]))?.1 == next
    or (is_roman(tokens, start) and next == start + 1)
  if start > at and is_numeral { return none }

  // The dash of "Annexure-5" or "D-5" doesn't begin a range.
  if next > start and tokens.text(next) != "-" { next } else { tokens.after(at, "herein") }
}

pub fn is_part_of_name(tokens: Tokens, at: Int) -> Bool {
  tokens.is_capitalized(at) and joiner_at(tokens, at) is none
}
