// Reads a whole number in figures or in words. Each reader returns the position after it too.
import ./tokens { Tokens }

const small: [Str; 19] = [
  "one", "two", "three", "four", "five", "six", "seven", "eight", "nine", "ten", "eleven", "twelve",
  "thirteen", "fourteen", "fifteen", "sixteen", "seventeen", "eighteen", "nineteen",
]

const small_ordinals: [Str; 19] = [
  "first", "second", "third", "fourth", "fifth", "sixth", "seventh", "eighth", "ninth", "tenth",
  "eleventh", "twelfth", "thirteenth", "fourteenth", "fifteenth", "sixteenth", "seventeenth",
  "eighteenth", "nineteenth",
]

const tens: [Str; 8] = [
  "twenty", "thirty", "forty", "fifty", "sixty", "seventy", "eighty", "ninety",
]

const tens_ordinals: [Str; 8] = [
  "twentieth", "thirtieth", "fortieth", "fiftieth", "sixtieth", "seventieth", "eightieth",
  "ninetieth",
]

const ordinal_endings: [Str; 4] = ["st", "nd", "rd", "th"]

// As in "12", "twenty-one" or "one hundred and five".
pub fn cardinal(tokens: Tokens, at: Int) -> (Int, Int)? {
  if tokens.has_shape(at, :figure) { return (try tokens.text(at).to_int(), at + 1) }
  (count, next) = try below_hundred(tokens, at, small, tens)
  if tokens.text(next) != "hundred" { return (count, next) }
  (rest, end) =
    below_hundred(tokens, tokens.skip(next + 1, ["and"]), small, tens) else (0, next + 1)
  (count * 100 + rest, end)
}

// As in "2nd" or "twenty-first".
pub fn ordinal(tokens: Tokens, at: Int) -> (Int, Int)? {
  if tokens.has_shape(at, :figure) and tokens.is_any(at + 1, ordinal_endings) {
    return (try tokens.text(at).to_int(), at + 2)
  }

  below_hundred(tokens, at, small_ordinals, tens_ordinals)
}

// Only the last word of an ordinal differs from a cardinal's, so the caller says how it may end.
fn below_hundred(tokens: Tokens, at: Int, last_small: [Str], last_tens: [Str]) -> (Int, Int)? {
  unit_at = tokens.skip(at + 1, ["-"])
  if tens.find(tokens.text(at)) is some(ten)
      and last_small[..9].find(tokens.text(unit_at)) is some(unit) {
    return ((ten + 2) * 10 + unit + 1, unit_at + 1)
  }

  if last_tens.find(tokens.text(at)) is some(ten) { return ((ten + 2) * 10, at + 1) }
  (try last_small.find(tokens.text(at)) + 1, at + 1)
}

// A lone "I" is an ordinary word.
pub fn is_roman(tokens: Tokens, at: Int) -> Bool {
  text = tokens.text(at)
  tokens.is_capitalized(at) and text != "i" and text.bytes.all(it => it is 'i' | 'v' | 'x')
}

// Whether the figure here only begins a date, a decimal or a sum such as 50,000.
pub fn is_longer_figure(tokens: Tokens, at: Int) -> Bool {
  if not is_joined_to_figure(tokens, at) { return false }
  following = tokens.text(at + 2)
  match tokens.text(at + 1) {
    "." => true
    "," => following.starts_with("00")
      or (following.size == 3 and following.starts_with("0"))
      or (is_joined_to_figure(tokens, at + 2) and tokens.text(at + 4) == "000")
    "-" | "/" => is_joined_to_figure(tokens, at + 2) and tokens.text(at + 4).size == 4
    else => false
  }
}

pub fn is_joined_to_figure(tokens: Tokens, at: Int) -> Bool {
  tokens.is_attached(at + 1) and tokens.is_attached(at + 2) and tokens.has_shape(at + 2, :figure)
}

// Whether the figure here begins a line as the "4" of "4. Costs" does.
pub fn is_paragraph_number(tokens: Tokens, at: Int) -> Bool {
  tokens.has_shape(at, :figure)
    and tokens.all[at].begins_line
    and tokens.is_any(at + 1, [".", ")"])
    and tokens.has_shape(at + 2, :word)
    and not tokens.all[at + 2].begins_line
}

const units = "% percent per acre acres guntas gunthas bighas cents hectare hectares sq square feet rupees lakh lakhs thousand crore crores day days week weeks month months year years share half third fourth other others"

// Whether what comes after a number makes it a quantity, as in "two acres", "1/3rd" or "one-half".
pub fn is_unit(tokens: Tokens, at: Int) -> Bool {
  word = tokens.text(tokens.skip(at, ["-"]))
  ordinal_endings.has(word) or units.words().any(unit => unit == word)
}

expect cardinal(Tokens("Twenty-one"), 0) == (21, 3)
expect cardinal(Tokens("twenty to"), 0) == (20, 1)
expect cardinal(Tokens("one hundred and five"), 0) == (105, 4)
expect cardinal(Tokens("99999999999999999999"), 0) is none
expect ordinal(Tokens("thirty second"), 0) == (32, 2)
expect ordinal(Tokens("11th"), 0) == (11, 2)
expect ordinal(Tokens("twenty"), 0) is none
expect is_longer_figure(Tokens(each("12.03.2020", "1-3-2020", "50,000", "1,25,000", "2.5")), 0)
expect not is_longer_figure(Tokens(each("2,3,4", "99,100", "2-5", "2/1", "2. 3")), 0)
