// Tells the English word in "2—a farmer—" from the heir in "2–a and 4".
import ./endings { after_others, open_endings }
import ./joiners { after_marker, joiner_at }
import ./numerals { cardinal, ordinal }
import ./places { is_heir_label }
import ./quantities { is_surely_quantity }
import ./titles { is_title }
import ./tokens { Tokens }

// Whether it's a small "a" after a long dash, and before a word that doesn't go on with a list.
pub fn is_article(tokens: Tokens, at: Int) -> Bool {
  if tokens.text(at) != "a" or not tokens.is_small(at) { return false }
  if not tokens.is_long_dash(at - 1) or tokens.is_attached(at + 1) { return false }

  // "2—a 60-year-old farmer" is no heir either, but "2–a 15 days' time" is.
  if tokens.has_shape(at + 1, :figure) {
    noun_at = at + 2
    is_plural = tokens.text(noun_at).ends_with("s") and tokens.text(noun_at + 1) != "old"
    return not (is_surely_quantity(tokens, at + 1) and is_plural)
  }

  // In a double-spaced draft, the space may be a blank line.
  is_wrapped = tokens.has_shape(at + 1, :blank_line) and tokens.is_small(at + 2)
  word_at = if is_wrapped { at + 2 } else { tokens.skip(at + 1, ["\"", "“", "'"]) }
  tokens.has_shape(word_at, :word) and not goes_on_with_list(tokens, word_at)
}

fn goes_on_with_list(tokens: Tokens, at: Int) -> Bool {
  if (after_others(tokens, at) else tokens.after_any(at, open_endings)) is not none { return true }
  joiner = joiner_at(tokens, at) else return false
  next = after_marker(tokens, tokens.skip(joiner.next, ["the"]))
  not tokens.is_small(next)
    or (cardinal(tokens, next) else ordinal(tokens, next)) is not none
    or is_title(tokens, next)
    or is_heir_label(tokens.text(next))
    or tokens.text(next) == "last"
}
