// The words that come between and around the numbers of a list.
import ./article { is_article }
import ./labels { is_heir_label }
import ./numerals { is_roman, ordinal }
import ./tokens { Tokens }

const range_words: [Str; 9] = ["to", "-", "~", "through", "thru", "till", "until", "upto", "up to"]

const list_words: [Str; 10] = [
  ",", ";", "&", "and / or", "and", "or", "also", "as also", "as well as", "along with",
]

// These don't carry on a list of exhibits, since the D4 of "Exs. P1 and P2, nor D4" may be a party.
const party_list_words: [Str; 4] = ["nor", "so also", "together with", "alongwith"]

const conjunctions: [Str; 4] = ["and", "&", "or", "nor"]

// How far a remark may run if its own closing bracket was left out.
const longest_open_remark = 24

// A run of such words, as in ", and also". `next` is the position after it.
pub data Joiner { is_range: Bool, next: Int, has_conjunction: Bool = false }

pub fn joiner_at(tokens: Tokens, at: Int, is_of_parties: Bool = true) -> Joiner? {
  var joiner = Joiner { is_range: false, next: at }
  loop {
    if tokens.is_any(joiner.next, conjunctions) { joiner.has_conjunction = true }
    if tokens.after_any(joiner.next, range_words) is some(next) {
      joiner = Joiner { ..joiner, is_range: true, next }
    } else if is_of_parties and tokens.after_any(joiner.next, party_list_words) is some(next) {
      joiner.next = next
    } else {
      joiner.next = tokens.after_any(joiner.next, list_words) else break
    }
  }

  if joiner.next > at { joiner } else { none }
}

// The same if a blank line comes in the middle, as it may anywhere in a double-spaced draft.
pub fn broken_joiner_at(tokens: Tokens, at: Int) -> Joiner? {
  var next = at, passed = List<Str>()
  loop {
    if tokens.has_shape(next, :blank_line) or is_joining(tokens.text(next)) {
      passed.push(tokens.text(next))
      next += 1
    } else if tokens.is_in_name(next) or is_article(tokens, next) {
      // The comma or dash before these only sets them off.
      passed.retain(word => word == "\n")
      next = if tokens.is_in_name(next) { next + 1 } else { after_dashes(tokens, next) else break }
    } else {
      next = after_padding(tokens, next) else break
    }
  }

  if not passed.has("\n") or not passed.any(word => is_joining(word)) { return none }
  Joiner { is_range: passed.any(word => range_words.has(word)), next }
}

// Whether it's a word of any joiner, such as the "well" of "as well as".
fn is_joining(word: Str) -> Bool {
  lists: [[Str]] = [range_words, list_words, party_list_words]
  lists.any(phrases => phrases.any(phrase => phrase.words().any(part => part == word)))
}

// The position after "the", "No." or any brackets but an heir's "(b)".
fn after_padding(tokens: Tokens, at: Int) -> Int? {
  is_label = tokens.text(at + 2) == ")" and is_heir_label(tokens.text(at + 1))
  if tokens.text(at) == "(" and not is_label { return after_brackets(tokens, at) }
  next = after_marker(tokens, tokens.skip(at, ["the"]))
  if next > at { next } else { none }
}

// Whether there's more to it than punctuation.
pub fn Joiner.is_worded(self, tokens: Tokens) -> Bool {
  @has_conjunction or tokens.has_shape(@next - 1, :word)
}

// Steps over "No.", "Nos", "at serial number" and the like.
pub fn after_marker(tokens: Tokens, at: Int) -> Int {
  start = tokens.skip(tokens.skip(at, ["at"]), ["serial", "sl .", "sl", "sr .", "sr", "s ."])
  next = tokens.after_any(start, ["no", "nos", "number", "numbers", "#"]) else return at
  tokens.skip(tokens.skip(tokens.skip(next, ["( s )", "' s", ". s"]), ["."]), [": -", ":", "-"])
}

// Where a list may go on: here, or after each thing that's said of one party, as in "2 (since
// deceased) and 3" or "2, Ram Lal (served), and 3".
pub fn resumptions(tokens: Tokens, at: Int) -> List<Int> {
  var found: List<Int> = [at]
  while after_aside(tokens, found[found.size - 1], found.size == 1) is some(next) {
    found.push(next)
  }

  found
}

// Any capitalized words may be a name. But after the first aside, a comma is likelier to begin an
// address or a clause, unless they're a party's.
fn after_aside(tokens: Tokens, at: Int, is_first: Bool) -> Int? {
  if after_brackets(tokens, tokens.skip(at, [","])) is some(next) { return next }
  if is_article(tokens, at + 1) { return after_dashes(tokens, at) else at + 2 }
  start = if is_first or tokens.is_in_name(at + 1) { tokens.skip(at, [",", "-"]) } else { at }
  var next = start
  while tokens.is_in_name(next) or is_part_of_name(tokens, next) {
    next = tokens.skip(next + 1, ["."])
  }

  // "Fourth" or "IV" is no name by itself, though it has a capital.
  is_numeral = ordinal(tokens, tokens.skip(start, ["the"]))?.1 == next
    or (is_roman(tokens, start) and next == start + 1)
  if start > at and is_numeral { return none }

  // The dash of "Annexure-5" or "D-5" doesn't begin a range.
  if next > start and tokens.text(next) != "-" { next } else { tokens.after(at, "herein") }
}

// The position after the brackets that open here, with any that are inside them.
pub fn after_brackets(tokens: Tokens, at: Int) -> Int? {
  if tokens.text(at) != "(" { return none }
  close = tokens.all[at].closed_at
  if close is some(matching) and not closes_label(tokens, matching) { return matching + 1 }
  for nearest in at..at + longest_open_remark {
    if tokens.text(nearest) == ")" { return nearest + 1 }
  }

  try close + 1
}

// Whether the bracket may be a later clause's, as in "b) costs", and the remark was left open.
fn closes_label(tokens: Tokens, at: Int) -> Bool {
  begins_clause = tokens.is_any(at - 2, [":", ";"])
    or (tokens.is_any(at - 2, [".", "\n"]) and tokens.all[at - 1].begins_line)
  begins_clause and is_heir_label(tokens.text(at - 1)) and joiner_at(tokens, at + 1) is none
}

// The position after the long dash that closes a remark such as "—a farmer—", in the same
// paragraph.
fn after_dashes(tokens: Tokens, at: Int) -> Int? {
  for next in at + 1..tokens.all.size {
    if tokens.text(next - 1) == "." and tokens.has_shape(next, :blank_line) { break }
    if is_article(tokens, next + 1) { break }
    if tokens.is_long_dash(next) and not tokens.has_shape(next + 1, :figure) { return next + 1 }
  }

  none
}

// The joiner here, and those after remarks that are set off, as in "3rd (since served) to 6th".
pub fn joiners_from(tokens: Tokens, at: Int) -> List<Joiner> {
  var found = List<Joiner>(), has_comma = false
  for end in resumptions(tokens, at) {
    is_comma = tokens.text(end) == ","
    is_set_off =
      end == at or tokens.is_any(end - 1, [")", "-", "herein"]) or (has_comma and is_comma)
    if is_set_off and joiner_at(tokens, end) is some(joiner) { found.push(joiner) }
    has_comma = has_comma or is_comma
  }

  found
}

pub fn is_part_of_name(tokens: Tokens, at: Int) -> Bool {
  tokens.is_capitalized(at) and joiner_at(tokens, at) is none
}
