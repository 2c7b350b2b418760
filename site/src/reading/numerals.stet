// Reads a whole number in figures or in words. Each reader returns the position after it too.
import ./tokens { Tokens }

const small: [Str; 19] = [
  "one", "two", "three", "four", "five", "six", "seven", "eight", "nine", "ten", "eleven", "twelve",
  "thirteen", "fourteen", "fifteen", "sixteen", "seventeen", "eighteen", "nineteen",
]

const small_ordinals: [Str; 19] = [
  "first", "second", "third", "fourth", "fifth", "sixth", "seventh", "eighth", "ninth", "tenth",
  "eleventh", "twelfth", "thirteenth", "fourteenth", "fifteenth", "sixteenth", "seventeenth",
  "eighteenth", "nineteenth",
]

const tens: [Str; 8] = [
  "twenty", "thirty", "forty", "fifty", "sixty", "seventy", "eighty", "ninety",
]

const tens_ordinals: [Str; 8] = [
  "twentieth", "thirtieth", "fortieth", "fiftieth", "sixtieth", "seventieth", "eightieth",
  "ninetieth",
]

const ordinal_endings: [Str; 4] = ["st", "nd", "rd", "th"]

// As in "12", "twenty-one" or "one hundred and five".
pub fn cardinal(tokens: Tokens, at: Int) -> (Int, Int)? {
  if tokens.has_shape(at, :figure) { return (try tokens.text(at).to_int(), at + 1) }
  (count, next) = try below_hundred(tokens, at, small, tens)
  if tokens.text(next) != "hundred" { return (count, next) }
  (rest, end) =
    below_hundred(tokens, tokens.skip(next + 1, ["and"]), small, tens) else (0, next + 1)
  (count * 100 + rest, end)
}

// As in "2nd" or "twenty-first".
pub fn ordinal(tokens: Tokens, at: Int) -> (Int, Int)? {
  if tokens.has_shape(at, :figure) and tokens.is_any(at + 1, ordinal_endings) {
    return (try tokens.text(at).to_int(), at + 2)
  }

  below_hundred(tokens, at, small_ordinals, tens_ordinals)
}

pub fn is_ordinal_ending(word: Str) -> Bool { ordinal_endings.has(word) }

// Only the last word of an ordinal differs from a cardinal's, so the caller says how it may end.
fn below_hundred(tokens: Tokens, at: Int, last_small: [Str], last_tens: [Str]) -> (Int, Int)? {
  unit_at = tokens.skip(at + 1, ["-"])
  if tens.find(tokens.text(at)) is some(ten)
      and last_small[..9].find(tokens.text(unit_at)) is some(unit) {
    return ((ten + 2) * 10 + unit + 1, unit_at + 1)
  }

  if last_tens.find(tokens.text(at)) is some(ten) { return ((ten + 2) * 10, at + 1) }
  (try last_small.find(tokens.text(at)) + 1, at + 1)
}

// The position after a whole number of any size, in figures or words.
pub fn after_count(tokens: Tokens, at: Int) -> Int? {
  if tokens.has_shape(at, :figure) { return after_thousands(tokens, at) else at + 1 }
  (_, next) = try cardinal(tokens, at)
  rest_at = tokens.after_any(next, ["thousand and", "thousand"]) else return next
  cardinal(tokens, rest_at)?.1 else next + 1
}

// The position after a figure with commas in it, such as "4,500" or "1,25,500".
pub fn after_thousands(tokens: Tokens, at: Int) -> Int? {
  if not tokens.has_shape(at, :figure) or tokens.text(at).size > 2 { return none }

  // A group and its comma are two tokens. Up to three short groups lead to the last three digits.
  for group in [at, at + 2, at + 4] {
    if tokens.text(group + 1) != "," or not is_joined_to_figure(tokens, group) { return none }
    digits = tokens.text(group + 2).size
    if digits == 3 { return group + 3 }
    if digits != 2 { return none }
  }

  none
}

// A lone "I" is an ordinary word.
pub fn is_roman(tokens: Tokens, at: Int) -> Bool {
  text = tokens.text(at)
  tokens.is_capitalized(at) and text != "i" and text.bytes.all(it => it is 'i' | 'v' | 'x')
}

// Whether the figure here only begins a date, a decimal or a sum such as 50,000. Since "99,100" and
// "2-5" may be parties, a sum needs its noughts and a date needs its year in full.
pub fn is_longer_figure(tokens: Tokens, at: Int) -> Bool {
  if not is_joined_to_figure(tokens, at) { return false }
  (second, third) = (tokens.text(at + 2), tokens.text(at + 4))
  match tokens.text(at + 1) {
    "." => true
    "," => second.starts_with("00")
      or (second.size == 3 and second.starts_with("0"))
      or (is_joined_to_figure(tokens, at + 2) and third == "000")
    "-" | "/" => is_joined_to_figure(tokens, at + 2) and third.size == 4
    else => false
  }
}

// Whether one mark and then a figure come next, with no spaces. That figure is at `at + 2`.
pub fn is_joined_to_figure(tokens: Tokens, at: Int) -> Bool {
  tokens.is_attached(at + 1) and tokens.is_attached(at + 2) and tokens.has_shape(at + 2, :figure)
}

// Whether the figure here begins a line as the "4" of "4. Costs" does.
pub fn is_paragraph_number(tokens: Tokens, at: Int) -> Bool {
  tokens.has_shape(at, :figure)
    and tokens.all[at].begins_line
    and tokens.is_any(at + 1, [".", ")"])
    and tokens.has_shape(at + 2, :word)
    and not tokens.all[at + 2].begins_line
}

expect cardinal(Tokens("Twenty-one"), 0) == (21, 3)
expect cardinal(Tokens("twenty to"), 0) == (20, 1)
expect cardinal(Tokens("one hundred and five"), 0) == (105, 4)
expect cardinal(Tokens("99999999999999999999"), 0) is none
expect ordinal(Tokens("thirty second"), 0) == (32, 2)
expect ordinal(Tokens("11th"), 0) == (11, 2)
expect ordinal(Tokens("twenty"), 0) is none
expect is_longer_figure(Tokens(each("12.03.2020", "1-3-2020", "50,000", "1,25,000", "2.5")), 0)
expect not is_longer_figure(Tokens(each("2,3,4", "99,100", "2-5", "2/1", "2. 3")), 0)
expect after_thousands(Tokens("1,25,500 each"), 0) == 5
expect after_thousands(Tokens(each("1,4,120", "101,102", "4, 500", "10,11,12,13,100")), 0) is none
