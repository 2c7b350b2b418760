// Steps over what's said of one party in a list, as in "2 (since deceased) and 3" or "2, Ram Lal
// (served), and 3". Each such aside is a remark, a name or "herein". A party's own name is known
// by the marks that `references_in` puts on the tokens before it reads any list.
import ./article { is_article }
import ./joiners { Joiner, joiner_at }
import ./numerals { is_roman, ordinal }
import ./remarks { after_brackets, after_dashes }
import ./tokens { Tokens }

// The asides that follow a number. `stops` are where its list may go on: straight after the number,
// and then after each aside. Since any capitalized words may be a name, a stop is only a guess. So
// try them all when looking for what can only be more of the list, such as its next number or "and
// others". For anything else, use `set_off_joiners`.
pub type Asides { pub readonly stops: List<Int> }

pub fn Asides.new(tokens: Tokens, at: Int) -> Asides {
  var stops: List<Int> = [at]
  while after_aside(tokens, stops[stops.size - 1], stops.size == 1) is some(next) {
    stops.push(next)
  }

  Asides { stops }
}

// The joiners at those stops where punctuation or "herein" shows that an aside has ended, as in
// "3rd (since served) to 6th". An ordinal, a title or a blank needs that much, or the "Plaintiff"
// of "the 2nd Plaintiff and 3rd Defendant" would be a name in a list of defendants.
pub fn Asides.set_off_joiners(self, tokens: Tokens) -> List<Joiner> {
  var found = List<Joiner>(), has_comma = false
  for index, stop in @stops {
    is_comma = tokens.text(stop) == ","
    is_set_off =
      index == 0 or tokens.is_any(stop - 1, [")", "-", "herein"]) or (has_comma and is_comma)
    if is_set_off and joiner_at(tokens, stop) is some(joiner) { found.push(joiner) }
    has_comma = has_comma or is_comma
  }

  found
}

fn after_aside(tokens: Tokens, at: Int, is_first: Bool) -> Int? {
  if after_brackets(tokens, tokens.skip(at, [","])) is some(next) { return next }

  // If no dash closes it, it may have been an heir after all, as in "2–a herein and 4".
  article_at = at + 1
  if is_article(tokens, article_at) { return after_dashes(tokens, article_at) else article_at + 1 }
  after_name(tokens, at, is_first) else tokens.after(at, "herein")
}

// A party's name may have any words, and anyone else's has capitalized ones. But after the first
// aside, a comma is likelier to begin an address or a clause, unless a party's name comes next.
fn after_name(tokens: Tokens, at: Int, is_first: Bool) -> Int? {
  start = if is_first or tokens.is_in_party_name(at + 1) { tokens.skip(at, [",", "-"]) } else { at }
  var next = start
  while tokens.is_in_party_name(next) or may_be_in_name(tokens, next) {
    next = tokens.skip(next + 1, ["."])
  }

  // "Fourth" or "IV" is no name by itself, though it has a capital.
  is_numeral = ordinal(tokens, tokens.skip(start, ["the"]))?.1 == next
    or (is_roman(tokens, start) and next == start + 1)
  if start > at and is_numeral { return none }

  // The dash of "Annexure-5" or "D-5" doesn't begin a range.
  if next > start and tokens.text(next) != "-" { next } else { none }
}

pub fn may_be_in_name(tokens: Tokens, at: Int) -> Bool {
  tokens.is_capitalized(at) and joiner_at(tokens, at) is none
}
