// A party's number, such as defendant 2, or 2(a)(i) for an heir of that defendant's heir.
import json { Json }

pub const last_place = 9999

// The first side brings the case, and the second answers it.
pub type Side = first | second

pub type Place = Int where 1 <= it <= last_place

// `branch` has a place for each succession, so 2(a)(iii) has the serial 2 and the branch [1, 3].
pub data Number { side: Side, serial: Place, branch: List<Place> = [] }
pub Number is Json

// The number at `place` beneath this one.
pub fn Number.heir(take self, place: Place) -> Number {
  claim result.predecessor() == old self and result.place() == place

  Number { ..self, branch: @branch + [place] }
}

// The number that this one is directly beneath, if any.
pub fn Number.predecessor(self) -> Number? {
  if @branch.is_empty() { return none }
  Number { ..self, branch: @branch[..@branch.size - 1] }
}

// Its place among the numbers that share its predecessor.
pub fn Number.place(self) -> Place { @branch.last() else @serial }

// The next number that shares its predecessor.
pub fn Number.following(self) -> Number? {
  place = try Place.of(@place() + 1)
  if @predecessor() is some(above) { above.heir(place) } else { Number { ..self, serial: place } }
}

// Whether this is `other`, or is anywhere beneath it.
pub fn Number.is_within(self, other: Number) -> Bool {
  @side == other.side
    and @serial == other.serial
    and @branch.size >= other.branch.size
    and @branch[..other.branch.size] == other.branch
}

// Someone is within their own number, and within all that the one they replace is within.
pub proof fn within_follows_succession(number: Number, other: Number) {
  claim number.is_within(other)
    == (number == other or (number.predecessor() is some(above) and above.is_within(other)))
}

// A heading is in the order of these keys, which puts heirs straight after the one they replace.
pub fn Number.sort_key(self) -> (Int, Int, List<Place>) { (Int(@side), @serial, @branch) }

// The order of a heading: by side and serial, and then each heir after the one they replace, and
// after all who are beneath an earlier heir.
pub spec fn Number.comes_before(self, other: Number) -> Bool {
  if @side != other.side { return @side == :first }
  if @serial != other.serial { return @serial < other.serial }
  any depth in 0..other.branch.size {
    depth <= @branch.size
      and @branch[..depth] == other.branch[..depth]
      and (depth == @branch.size or @branch[depth] < other.branch[depth])
  }
}

pub proof fn keys_are_in_heading_order(one: Number, other: Number) {
  claim (one.sort_key() < other.sort_key()) == one.comes_before(other)
  claim one == other or one.sort_key() < other.sort_key() or other.sort_key() < one.sort_key()
}

pub fn Number.label(self) -> Text {
  var label = "{@serial}"
  for depth, place in @branch { label.add("({place_label(depth, place)})") }
  label
}

// Successive generations are told apart by letters, Roman numerals and figures in turn.
pub fn place_label(depth: Size, place: Place) -> Text {
  match depth % 3 {
    0 => letters(place)
    1 => roman(place)
    else => "{place}"
  }
}

// After (z), legal numbering goes on with (aa), (bb) and so on.
fn letters(place: Place) -> Text {
  letter = Char(u8('a' + (place - 1) % 26))
  "{letter}".repeat((place - 1) / 26 + 1)
}

const roman_numerals: List<(Int, Text)> = [
  (1000, "m"), (900, "cm"), (500, "d"), (400, "cd"), (100, "c"), (90, "xc"), (50, "l"), (40, "xl"),
  (10, "x"), (9, "ix"), (5, "v"), (4, "iv"), (1, "i"),
]

fn roman(place: Place) -> Text {
  var rest: Int = place, written = ""
  for (value, numeral) in roman_numerals {
    written.add(numeral.repeat(rest / value))
    rest %= value
  }

  written
}

// The numbers from `from` to `to` in a heading's order, with all who are numbered beneath `to`.
pub data Span { from: Number, to: Number }

pub fn Span.only(number: Number) -> Span {
  claim every other: Number { result.includes(other) == other.is_within(number) }

  Span { from: number, to: number }
}

pub fn Span.whole(side: Side) -> Span {
  claim every number: Number { result.includes(number) == (number.side == side) }

  Span { from: Number { side, serial: 1 }, to: Number { side, serial: last_place } }
}

// Whether it runs on to the end of its side, as "3 onwards" does.
pub fn Span.is_open(self) -> Bool { @to.serial == last_place }

pub fn Span.is_backwards(self) -> Bool {
  claim result == @to.comes_before(@from)

  @to.sort_key() < @from.sort_key()
}

// A span that's written backwards, as in "5 to 2", still includes everyone between its ends.
pub fn Span.includes(self, number: Number) -> Bool {
  claim if number == @from or number == @to { result }

  // A plain range, such as "2 to 5", includes just those serials and everyone beneath them.
  claim if @from.branch.is_empty() and @to.branch.is_empty() and @from.side == @to.side {
    result
      == (number.side == @from.side
        and min(@from.serial, @to.serial) <= number.serial <= max(@from.serial, @to.serial))
  }

  // A range of heirs, such as "2(a) to (c)", includes just those heirs and everyone beneath them.
  claim if @from.predecessor() is some(above) and @to.predecessor() == above {
    result
      == (number.is_within(above)
        and number.branch.get(above.branch.size) is some(place)
        and min(@from.place(), @to.place()) <= place <= max(@from.place(), @to.place()))
  }

  // Any range, such as "2(b)(ii) to 4", includes all who stand between its ends in a heading, and
  // all who are beneath either end. It includes nobody else.
  claim result
    == (number.is_within(@from)
      or number.is_within(@to)
      or (@from.comes_before(number) and number.comes_before(@to))
      or (@to.comes_before(number) and number.comes_before(@from)))

  is_between(number, @from, @to) or is_between(number, @to, @from)
}

fn is_between(number: Number, low: Number, high: Number) -> Bool {
  low.sort_key() <= number.sort_key()
    and (number.sort_key() <= high.sort_key() or number.is_within(high))
}
