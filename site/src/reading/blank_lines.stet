// Finds a joiner that a blank line has broken, as one may anywhere in a double-spaced draft.
//
// Asides can't do this. The blank line may fall inside the joiner, as in "as well⏎⏎as", or on
// either side of a remark. And a real paragraph begins with a capital, so capitalized words aren't
// taken for a name here unless they're a party's.
import ./article { is_article }
import ./joiners { Joiner, after_marker, is_joining, is_range_word }
import ./places { is_heir_label }
import ./remarks { after_brackets, after_dashes }
import ./tokens { Tokens }

// Its `next` is the position of the number that it may lead to, after any "the" or "No.".
pub fn joiner_across_blank_line(tokens: Tokens, at: Int) -> Joiner? {
  var next = at, passed = List<Str>()
  loop {
    if tokens.has_shape(next, :blank_line) or is_joining(tokens.text(next)) {
      passed.push(tokens.text(next))
      next += 1
    } else if tokens.is_in_party_name(next) or is_article(tokens, next) {
      // The comma or dash before these only sets them off.
      passed.retain(word => word == "\n")
      next = if tokens.is_in_party_name(next) {
        next + 1
      } else {
        after_dashes(tokens, next) else break
      }
    } else {
      next = after_padding(tokens, next) else break
    }
  }

  if not passed.has("\n") or not passed.any(word => is_joining(word)) { return none }
  Joiner { is_range: passed.any(word => is_range_word(word)), next }
}

// The position after "the", "No." or any brackets but an heir's "(b)".
fn after_padding(tokens: Tokens, at: Int) -> Int? {
  is_label = tokens.text(at + 2) == ")" and is_heir_label(tokens.text(at + 1))
  if tokens.text(at) == "(" and not is_label { return after_brackets(tokens, at) }
  next = after_marker(tokens, tokens.skip(at, ["the"]))
  if next > at { next } else { none }
}
