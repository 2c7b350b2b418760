// Reads one party's number. Each reader returns the position after it too.
import ../rules/number { Number, Place, Side, Span }
import ./article { is_article }
import ./joiners { joiner_at }
import ./numerals { cardinal, is_paragraph_number, ordinal }
import ./places { is_lettered, read_place }
import ./quantities { is_probably_quantity }
import ./tokens { Tokens }

// A number with its branch, in any of the styles 2(a)(i), 2a, 2-A and 2/1.
pub fn number_at(tokens: Tokens, at: Int, side: Side) -> (Number, Int)? {
  (serial, next) = try cardinal(tokens, at)

  // "Two (2)" says the number twice.
  end = if tokens.has_shape(at, :word) { tokens.skip(next, ["( {serial} )"]) } else { next }
  with_branch(tokens, end, Number { side, serial: try Place.of(serial) })
}

fn with_branch(tokens: Tokens, at: Int, stem: Number) -> (Number, Int) {
  var number = stem, next = at
  while place_at(tokens, next, number.branch.size) is some((place, end)) {
    (number, next) = (number.heir(place), end)
  }

  (number, next)
}

pub fn ordinal_number(tokens: Tokens, at: Int, side: Side) -> (Number, Int)? {
  (serial, next) = try ordinal(tokens, at)
  (Number { side, serial: try Place.of(serial) }, next)
}

// A number that follows another in a list. After 2(a)(i), "(ii)" is 2(a)(ii), and "(b)" is 2(b).
pub fn later_number(tokens: Tokens, at: Int, previous: Number) -> (Number, Int)? {
  for depth in reverse 0..previous.branch.size {
    (place, next) =
      bracketed_place(tokens, at, depth) else (bare_place(tokens, at, depth) else continue)
    stem = Number { ..previous, branch: previous.branch[..depth] }
    return with_branch(tokens, next, stem.heir(place))
  }

  number_at(tokens, at, previous.side)
}

// The "(a to c)" of "2(a to c)".
pub fn range_of_heirs(tokens: Tokens, at: Int, stem: Number) -> (Span, Int)? {
  joiner = try joiner_at(tokens, at + 2)
  if tokens.text(at) != "(" or not joiner.is_range or tokens.text(joiner.next + 1) != ")" {
    return none
  }

  first = try read_place(tokens.text(at + 1), stem.branch.size)
  last = try read_place(tokens.text(joiner.next), stem.branch.size)
  (Span { from: stem.heir(first), to: stem.heir(last) }, joiner.next + 2)
}

fn place_at(tokens: Tokens, at: Int, depth: Size) -> (Place, Int)? {
  // An "(a)" that begins a line may be a clause's. The number without it takes in that heir too.
  if tokens.text(at) == "(" {
    return if tokens.all[at].begins_line { none } else { bracketed_place(tokens, at, depth) }
  }

  mark = tokens.text(at)
  label_at = tokens.skip(at, ["/", "-"])
  if not tokens.is_attached(at) or not tokens.is_attached(label_at) { return none }
  if is_article(tokens, label_at) { return none }

  // "2-5" is a range, and in "D2-D5" or "D2/D5" the letter begins another number. So does the
  // second figure of "2A/2B".
  if tokens.has_shape(label_at, :figure) and mark != "/" { return none }
  follows_letter = depth > 0 and not tokens.has_shape(at - 1, :figure)
  if mark == "/" and follows_letter and is_lettered(tokens, label_at) { return none }
  begins_range = depth == 0 and mark == "-" and is_heir_before_dash(tokens, label_at)
  if label_at > at and is_other_letter(tokens, label_at) and not begins_range { return none }
  (try read_place(tokens.text(label_at), depth), label_at + 1)
}

// The first "A" of "2-A – 2-C" or "2-A-4". The second "D" of "D-2-D-5" only repeats the first.
fn is_heir_before_dash(tokens: Tokens, at: Int) -> Bool {
  tokens.text(at + 1) == "-" and not (repeats_initial(tokens, at) and tokens.is_attached(at + 1))
}

fn repeats_initial(tokens: Tokens, at: Int) -> Bool {
  initial_at = if tokens.is_any(at - 3, ["-", "."]) { at - 4 } else { at - 3 }
  tokens.text(initial_at) == tokens.text(at)
}

fn bracketed_place(tokens: Tokens, at: Int, depth: Size) -> (Place, Int)? {
  if tokens.text(at) != "(" or tokens.text(at + 2) != ")" { return none }
  (try read_place(tokens.text(at + 1), depth), at + 3)
}

// The "c" of "2a to c". An "a" or an "I" there is an ordinary word, but not in "2B/A".
fn bare_place(tokens: Tokens, at: Int, depth: Size) -> (Place, Int)? {
  is_slashed = tokens.text(at - 1) == "/" and tokens.is_attached(at)
  is_word = tokens.is_any(at, ["a", "i"]) and not is_slashed
  if not tokens.has_shape(at, :word) or is_word or is_other_letter(tokens, at) { return none }
  (try read_place(tokens.text(at), depth), at + 1)
}

const slashed_words: [Str; 14] = [
  "s / o", "d / o", "w / o", "r / o", "c / o", "h / o", "f / o", "m / o", "m / s", "u / s", "r / w",
  "a / w", "l / r", "l / rs",
]

// Whether a letter that stands where an heir's could is the start of something else. An heir's may
// have a figure or a slash after it too, as in "2A to C 15 days" or "2A/B/C".
fn is_other_letter(tokens: Tokens, at: Int) -> Bool {
  if not is_initial(tokens, at) { return false }
  figure_at = tokens.skip(at + 1, ["-"])
  if tokens.has_shape(figure_at, :figure) {
    if tokens.is_attached(at + 1) and tokens.is_attached(figure_at) { return true }

    // "D 4" is a party. "A" is the commonest heir, so it's only an appellant's in "A 2-A 4".
    is_short_form = tokens.is_any(at, ["d", "p", "r"]) or repeats_initial(tokens, at)
    return is_short_form and not is_probably_quantity(tokens, figure_at)
  }

  if tokens.text(at + 1) != "/" { return not tokens.has_shape(at + 2, :mark) }
  tokens.after_any(at, slashed_words) is not none
    or (tokens.has_shape(at + 2, :figure) and not is_lettered(tokens, at + 2))
}

// Whether the letter only begins something, such as "D-5", "P.W.1", "P. W. 1" or "s/o".
pub fn is_initial(tokens: Tokens, at: Int) -> Bool {
  tokens.has_shape(at, :word)
    and (tokens.has_shape(tokens.skip(at + 1, ["-"]), :figure)
      or (tokens.is_any(at + 1, [".", "/"]) and tokens.is_attached(at + 2))
      or (tokens.after(at + 1, ". w .") is not none and tokens.has_shape(at + 4, :figure)))
}

// Whether the word leads to a figure of its own, as in "S. 6", "Rs.500", "Ex.P1" or "P.W.2".
pub fn is_citation(tokens: Tokens, at: Int) -> Bool {
  next = tokens.skip(at + 1, [".", "-"])
  is_letter = tokens.has_shape(next, :word) and tokens.text(next).size == 1
  figure_at = if is_letter { tokens.skip(next + 1, [".", "-"]) } else { next }
  tokens.has_shape(figure_at, :figure) and not is_paragraph_number(tokens, figure_at)
}
