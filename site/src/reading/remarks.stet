// Finds the end of one remark, in brackets or between long dashes. To go on with a list after
// whatever follows a number, use asides.stet.
import ./article { is_article }
import ./joiners { joiner_at }
import ./places { is_heir_label }
import ./tokens { Tokens }

// How far a remark may run if its own closing bracket was left out.
const longest_open_remark = 24

// The position after the brackets that open here, with any that are inside them.
pub fn after_brackets(tokens: Tokens, at: Int) -> Int? {
  if tokens.text(at) != "(" { return none }
  close = tokens.all[at].closed_at
  if close is some(matching) and not closes_label(tokens, matching) { return matching + 1 }
  for nearest in at..at + longest_open_remark {
    if tokens.text(nearest) == ")" { return nearest + 1 }
  }

  try close + 1
}

// Whether the bracket may be a later clause's, as in "b) costs", and the remark was left open.
fn closes_label(tokens: Tokens, at: Int) -> Bool {
  label_at = at - 1
  begins_clause = tokens.is_any(label_at - 1, [":", ";"])
    or (tokens.is_any(label_at - 1, [".", "\n"]) and tokens.all[label_at].begins_line)
  begins_clause and is_heir_label(tokens.text(label_at)) and joiner_at(tokens, at + 1) is none
}

// The position after the long dash that closes a remark such as "—a farmer—", in the same
// paragraph. A dash that opens the next such remark, or leads to a figure, isn't that one.
pub fn after_dashes(tokens: Tokens, article_at: Int) -> Int? {
  for next in article_at + 1..tokens.all.size {
    if tokens.text(next - 1) == "." and tokens.has_shape(next, :blank_line) { break }
    if is_article(tokens, next + 1) { break }
    if tokens.is_long_dash(next) and not tokens.has_shape(next + 1, :figure) { return next + 1 }
  }

  none
}
