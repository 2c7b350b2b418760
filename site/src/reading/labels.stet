// Reads one party's number. Each reader returns the position after it too.
import ../rules/number { Number, Place, Side, Span }
import ./joiners { joiner_at }
import ./letters { is_joined_heir, is_lone_heir }
import ./numerals { cardinal, ordinal }
import ./places { is_lettered, read_place }
import ./tokens { Tokens }

// A number with its branch, in any of the styles 2(a)(i), 2a, 2-A and 2/1.
pub fn number_at(tokens: Tokens, at: Int, side: Side) -> (Number, Int)? {
  (serial, next) = try cardinal(tokens, at)

  // "Two (2)" says the number twice.
  end = if tokens.has_shape(at, :word) { tokens.skip(next, ["( {serial} )"]) } else { next }
  with_branch(tokens, end, Number { side, serial: try Place.of(serial) })
}

fn with_branch(tokens: Tokens, at: Int, stem: Number) -> (Number, Int) {
  var number = stem, next = at
  while place_at(tokens, next, number.branch.size) is some((place, end)) {
    (number, next) = (number.heir(place), end)
  }

  (number, next)
}

pub fn ordinal_number(tokens: Tokens, at: Int, side: Side) -> (Number, Int)? {
  (serial, next) = try ordinal(tokens, at)
  (Number { side, serial: try Place.of(serial) }, next)
}

// A number that follows another in a list. After 2(a)(i), "(ii)" is 2(a)(ii), and "(b)" is 2(b).
pub fn later_number(tokens: Tokens, at: Int, previous: Number) -> (Number, Int)? {
  for depth in reverse 0..previous.branch.size {
    (place, next) =
      bracketed_place(tokens, at, depth) else (bare_place(tokens, at, depth) else continue)
    stem = Number { ..previous, branch: previous.branch[..depth] }
    return with_branch(tokens, next, stem.heir(place))
  }

  number_at(tokens, at, previous.side)
}

// The "(a to c)" of "2(a to c)".
pub fn range_of_heirs(tokens: Tokens, at: Int, stem: Number) -> (Span, Int)? {
  joiner = try joiner_at(tokens, at + 2)
  if tokens.text(at) != "(" or not joiner.is_range or tokens.text(joiner.next + 1) != ")" {
    return none
  }

  first = try read_place(tokens.text(at + 1), stem.branch.size)
  last = try read_place(tokens.text(joiner.next), stem.branch.size)
  (Span { from: stem.heir(first), to: stem.heir(last) }, joiner.next + 2)
}

// The next generation of a number that has reached `at`.
fn place_at(tokens: Tokens, at: Int, depth: Size) -> (Place, Int)? {
  // An "(a)" that begins a line may be a clause's. The number without it takes in that heir too.
  if tokens.text(at) == "(" {
    return if tokens.all[at].begins_line { none } else { bracketed_place(tokens, at, depth) }
  }

  label_at = tokens.skip(at, ["/", "-"])
  if not tokens.is_attached(at) or not tokens.is_attached(label_at) { return none }
  is_heir = if tokens.has_shape(label_at, :figure) {
    // "2/1" is an heir, but "2-5" is a range, and the second figure of "2A/2B" begins a number.
    follows_letter = depth > 0 and not tokens.has_shape(at - 1, :figure)
    tokens.text(at) == "/" and not (follows_letter and is_lettered(tokens, label_at))
  } else {
    label_at == at or is_joined_heir(tokens, label_at, depth)
  }

  if not is_heir { return none }
  (try read_place(tokens.text(label_at), depth), label_at + 1)
}

fn bracketed_place(tokens: Tokens, at: Int, depth: Size) -> (Place, Int)? {
  if tokens.text(at) != "(" or tokens.text(at + 2) != ")" { return none }
  (try read_place(tokens.text(at + 1), depth), at + 3)
}

// The "c" of "2a to c".
fn bare_place(tokens: Tokens, at: Int, depth: Size) -> (Place, Int)? {
  if not is_lone_heir(tokens, at) { return none }
  (try read_place(tokens.text(at), depth), at + 1)
}
