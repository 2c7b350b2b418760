// The words that end a list without giving all of its numbers, such as "onwards" or "and others".
import ./joiners { joiner_at }
import ./numerals { after_count }
import ./tokens { Tokens }

pub const open_endings: [Str; 3] = ["onwards", "onward", "et seq"]

const qualifiers: [Str; 8] = [
  "all the", "all", "the", "some", "several", "many", "certain", "a few",
]

// The position after "and others", "& Anr." or "along with the two others", if that comes next.
pub fn after_others(tokens: Tokens, at: Int) -> Int? {
  if tokens.after(tokens.skip(at, [","]), "et al") is some(next) { return next }
  joiner = try joiner_at(tokens, at)
  if joiner.is_range or not joiner.is_worded(tokens) { return none }
  if tokens.is_any(joiner.next - 1, ["and", "&"])
      and tokens.is_any(joiner.next, ["others", "ors", "another", "anr"]) {
    return joiner.next + 1
  }

  if tokens.after_any(joiner.next, ["one other", "1 other"]) is some(next)
      and tokens.text(next) != "than" {
    return next
  }

  count_at = tokens.skip(joiner.next, qualifiers)
  others_at = after_count(tokens, count_at) else count_at
  if others_at > joiner.next { tokens.after_any(others_at, ["others", "ors"]) } else { none }
}
