// Reads a list of party numbers, such as "1, 2(a) to (c) and 5". Where the words could be read two
// ways, it takes the one that covers more parties, since a needless flag costs less than a missed
// one.
import ../rules/number { Number, Place, Side, Span, last_place, place_label }
import ./numerals { cardinal, is_longer_figure, is_unit, ordinal }
import ./tokens { Tokens }

pub const range_words: [Str; 7] = ["to", "-", "through", "thru", "till", "upto", "up to"]

pub const list_words: [Str; 9] = [
  ", and", ", or", ", &", "and / or", "and", "or", "&", ",", "as well as",
]

const most_heirs = 99
const longest_aside = 24

// `next` is the position after the list.
pub data Listing { spans: List<Span>, next: Int }

// The list that follows a title. After a singular one, as in "defendant 3, 5 lakh", a later number
// with a unit isn't a party.
pub fn numbered_list(tokens: Tokens, at: Int, side: Side, is_plural: Bool) -> Listing? {
  if is_longer_figure(tokens, at) { return none }
  (first, after_first) = try number_at(tokens, at, side)
  var listing = Listing { spans: [Span.only(first)], next: after_first }
  loop {
    if listing.extend(tokens, listing.next, is_plural) { continue }
    if not listing.extend(tokens, after_aside(tokens, listing.next), is_plural) { break }
  }

  listing.take_open_end(tokens, side)
  listing
}

fn Listing.last(self) -> Number { @spans[@spans.size - 1].to }

// A range is never cut short by a second end, as in "paid by defendants 1 to 5 to two buyers".
fn Listing.run_to(edit self, end: Number, next: Int) {
  edit last = @spans[@spans.size - 1]
  if last.from == last.to { last.to = end } else { @spans.push(Span.only(end)) }
  @next = next
}

fn Listing.add(edit self, span: Span, next: Int) {
  @spans.push(span)
  @next = next
}

// Takes in the end of a range or another item, if one follows `at`.
fn Listing.extend(edit self, tokens: Tokens, at: Int, is_plural: Bool) -> Bool {
  if tokens.after_any(at, range_words) is some(after_word) {
    (end, next) = later_number(tokens, after_marker(tokens, after_word), @last()) else return false
    @run_to(end, next)
    return true
  }

  start = after_marker(tokens, tokens.after_any(at, list_words) else return false)
  (number, next) = later_number(tokens, start, @last()) else return false
  if is_longer_figure(tokens, start) or (not is_plural and is_unit(tokens, next)) { return false }
  @add(Span.only(number), next)
  true
}

fn Listing.take_open_end(edit self, tokens: Tokens, side: Side) {
  if tokens.after_any(@next, ["onwards", "onward", "et seq"]) is some(next) {
    @run_to(Number { side, serial: last_place }, next)
  } else if tokens.after_any(@next, ["and others", "& others", "and ors", "& ors"]) is some(next) {
    @add(Span.whole(side), next)
  }
}

// The list that comes before a title, as in "the 2nd, 4th and sixth to ninth defendants".
pub fn ordinal_list(tokens: Tokens, at: Int, side: Side) -> Listing? {
  (first, after_first) = try ordinal_number(tokens, at, side)
  var listing = Listing { spans: [Span.only(first)], next: after_first }
  loop {
    after_range = tokens.after_any(listing.next, range_words)
    start = after_range else (tokens.after_any(listing.next, list_words) else break)
    (number, next) = ordinal_number(tokens, tokens.skip(start, ["the"]), side) else break
    if after_range is none {
      listing.add(Span.only(number), next)
    } else {
      listing.run_to(number, next)
    }
  }

  listing
}

fn ordinal_number(tokens: Tokens, at: Int, side: Side) -> (Number, Int)? {
  (serial, next) = try ordinal(tokens, at)
  (Number { side, serial: try Place.of(serial) }, next)
}

// Steps over "No.", "Nos", "at serial number" and the like.
pub fn after_marker(tokens: Tokens, at: Int) -> Int {
  start = tokens.skip(tokens.skip(at, ["at"]), ["serial", "sl .", "sl", "sr .", "sr", "s ."])
  next = tokens.after_any(start, ["no", "nos", "number", "numbers", "#"]) else return at
  tokens.skip(tokens.skip(tokens.skip(next, ["( s )", "' s", ". s"]), ["."]), [": -", ":", "-"])
}

// Steps over what's said of one party in a list: "2 (since deceased) and 3", or "2, Ram Lal, and
// 3".
fn after_aside(tokens: Tokens, at: Int) -> Int {
  if tokens.text(at) == "(" {
    for close in at..at + longest_aside {
      if tokens.text(close) == ")" { return close + 1 }
    }
  }

  start = tokens.skip(at, [",", "-"])
  var next = start
  while is_part_of_name(tokens, next) { next = tokens.skip(next + 1, ["."]) }

  // The dash of "Annexure-5" or "D-5" doesn't begin a range.
  if next > start and tokens.text(next) != "-" { next } else { tokens.skip(at, ["herein"]) }
}

fn is_part_of_name(tokens: Tokens, at: Int) -> Bool {
  tokens.is_capitalized(at)
    and not tokens.is_any(at, range_words)
    and not tokens.is_any(at, list_words)
}

// A number with its branch, in any of the styles 2(a)(i), 2a, 2-A and 2/1.
pub fn number_at(tokens: Tokens, at: Int, side: Side) -> (Number, Int)? {
  (serial, next) = try cardinal(tokens, at)
  with_branch(tokens, next, Number { side, serial: try Place.of(serial) })
}

fn with_branch(tokens: Tokens, at: Int, stem: Number) -> (Number, Int) {
  var number = stem, next = at
  while place_at(tokens, next, number.branch.size) is some((place, end)) {
    (number, next) = (number.heir(place), end)
  }

  (number, next)
}

// After 2(a)(i), a bare "(ii)" is 2(a)(ii), and a bare "(b)" is 2(b).
fn later_number(tokens: Tokens, at: Int, previous: Number) -> (Number, Int)? {
  // Orders speak of a sale "to one Ram Lal".
  if tokens.text(at) == "one" and is_part_of_name(tokens, at + 1) { return none }
  if tokens.text(at) != "(" { return number_at(tokens, at, previous.side) }
  for depth in reverse 0..previous.branch.size {
    (place, next) = place_at(tokens, at, depth) else continue
    stem = Number { ..previous, branch: previous.branch[..depth] }
    return with_branch(tokens, next, stem.heir(place))
  }

  none
}

fn place_at(tokens: Tokens, at: Int, depth: Size) -> (Place, Int)? {
  if tokens.text(at) == "(" and tokens.text(at + 2) == ")" {
    return (try read_place(tokens.text(at + 1), depth), at + 3)
  }

  mark = tokens.text(at)
  label_at = if mark == "/" or mark == "-" { at + 1 } else { at }
  if not tokens.is_attached(at) or not tokens.is_attached(label_at) { return none }
  if tokens.has_shape(label_at, :figure) {
    if mark != "/" { return none }
  } else if tokens.has_shape(tokens.skip(label_at + 1, ["-"]), :figure) and mark == "-" {
    // In "D2-D5", the second letter begins another number.
    return none
  }

  (try read_place(tokens.text(label_at), depth), label_at + 1)
}

// Figures are accepted at any depth, since some courts write 2(1) or 2/1 for 2(a).
fn read_place(label: Str, depth: Size) -> Place? {
  for place in 1..=most_heirs {
    if label == place_label(depth, place) or label == "{place}" { return place }
  }

  none
}
