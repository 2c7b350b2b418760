// Tells a party's number in a list from a date, a percentage or a sum. Since any other word may
// follow a party, as in "and 4 may appeal", each of these has to be unmistakable.
import ./numerals {
  cardinal, is_joined_to_figure, is_longer_figure, is_paragraph_number, is_unit, ordinal,
}
import ./tokens { Tokens }

const months: [Str; 12] = [
  "january", "february", "march", "april", "may", "june", "july", "august", "september", "october",
  "november", "december",
]

const amount_words: [Str; 11] = [
  "%", "percent", "per cent", "per - cent", "/ -", "thousand", "lakh", "lakhs", "lacs", "crore",
  "crores",
]

pub fn is_date_or_amount(tokens: Tokens, at: Int) -> Bool {
  is_date_in_figures(tokens, at) or is_date_with_month(tokens, at) or is_amount(tokens, at)
}

// As in "4.05.2020" or "4/5/20".
fn is_date_in_figures(tokens: Tokens, at: Int) -> Bool {
  tokens.is_any(at + 1, [".", "-", "/"])
    and tokens.text(at + 3) == tokens.text(at + 1)
    and is_joined_to_figure(tokens, at)
    and is_joined_to_figure(tokens, at + 2)
    and tokens.text(at + 4).size is 2 | 4
}

// As in "4 March", "4th May" or "4th day of Sept., 2020".
fn is_date_with_month(tokens: Tokens, at: Int) -> Bool {
  after_ordinal = ordinal(tokens, at).map(it => tokens.skip(it.1, ["day of", "of"]))
  month_at = tokens.skip(after_ordinal else at + 1, ["-"])
  word = tokens.text(month_at)
  if word.size < 3 or not months.any(month => month.starts_with(word)) { return false }

  year_at = tokens.skip(month_at + 1, [". ,", ".", ",", "-"])
  if tokens.has_shape(year_at, :figure) and tokens.text(year_at).size == 4 { return true }

  // Without a year, it could be the verb "may", or begin a name.
  (after_ordinal is not none or (months.has(word) and word != "may"))
    and tokens.is_capitalized(month_at)
    and not tokens.is_capitalized(month_at + 1)
}

// As in "50,000", "4.5%" or "five lakh". In "pay 1 and 4 rupees 500 each", the sum comes later.
fn is_amount(tokens: Tokens, at: Int) -> Bool {
  if tokens.text(at + 1) == "," and is_longer_figure(tokens, at) { return true }
  whole = after_thousands(tokens, at) else (cardinal(tokens, at)?.1 else return false)
  has_fraction = tokens.text(whole) == "." and is_joined_to_figure(tokens, whole - 1)
  next = if has_fraction { whole + 2 } else { whole }
  tokens.after_any(next, amount_words) is not none
    or (tokens.text(next) == "rupees" and cardinal(tokens, next + 1) is none)
}

const counted: [Str; 16] = [
  "opportunity", "opportunities", "chance", "chances", "adjournment", "adjournments", "hearing",
  "hearings", "times", "copy", "copies", "each", "last opportunity", "last chance",
  "final opportunity", "final chance",
]

// Whether the number from `at` to `next` counts something, as in "the defendants two more weeks",
// or is the next paragraph's. It's only asked straight after a title, which then means its whole
// side, so a wrong guess hides nobody.
pub fn is_count(tokens: Tokens, at: Int, next: Int) -> Bool {
  noun_at = tokens.skip(next, ["more", "further", "clear"])
  is_unit(tokens, noun_at)
    or tokens.after_any(noun_at, counted) is not none
    or is_denominator(tokens, tokens.skip(next, ["-"]))
    or tokens.after(next, "by {tokens.text(at)}") is not none
    or is_paragraph_number(tokens, at)
}

// Whether the figure here reads as a quantity, as in "15 days" or "2 copies". "4 share the well"
// doesn't.
pub fn is_quantity(tokens: Tokens, at: Int) -> Bool {
  if not tokens.has_shape(at, :figure) or is_paragraph_number(tokens, at) { return false }
  is_measure(tokens, at)
    or (is_count(tokens, at, at + 1)
      and ordinal(tokens, at) is none
      and not tokens.is_any(at + 1, ["share", "per", "each", "other", "others"]))
}

const measures: [Str; 8] = ["day", "days", "week", "weeks", "month", "months", "acre", "acres"]

// Whether it can't be a party's number, as it could in "give D 4 copies".
pub fn is_measure(tokens: Tokens, at: Int) -> Bool {
  tokens.has_shape(at, :figure)
    and (is_date_or_amount(tokens, at)
      or (tokens.text(at + 1) == "/" and ordinal(tokens, at + 2) is not none)
      or tokens.is_any(tokens.skip(at + 1, ["more", "further", "clear"]), measures))
}

// The "sixth" of "one-sixth", or the "fifths" of "two fifths".
fn is_denominator(tokens: Tokens, at: Int) -> Bool {
  singular = Tokens(tokens.text(at).trim_suffix("s"))
  tokens.has_shape(at, :word)
    and (ordinal(tokens, at) else ordinal(singular, 0)) is some((parts, _))
    and parts > 2
}

// The position after a whole number of any size, in figures or words.
pub fn after_count(tokens: Tokens, at: Int) -> Int? {
  if tokens.has_shape(at, :figure) { return after_thousands(tokens, at) else at + 1 }
  (_, next) = try cardinal(tokens, at)
  rest_at = tokens.after_any(next, ["thousand and", "thousand"]) else return next
  cardinal(tokens, rest_at)?.1 else next + 1
}

// The position after a figure with commas in it, such as "4,500" or "1,25,500".
pub fn after_thousands(tokens: Tokens, at: Int) -> Int? {
  if not tokens.has_shape(at, :figure) or tokens.text(at).size > 2 { return none }
  for group in [at, at + 2, at + 4] {
    if tokens.text(group + 1) != "," or not is_joined_to_figure(tokens, group) { return none }
    digits = tokens.text(group + 2).size
    if digits == 3 { return group + 3 }
    if digits != 2 { return none }
  }

  none
}

expect is_date_or_amount(Tokens(each("4 June", "4-Mar-2020", "4 may 2020", "1,25,500/-")), 0)
expect not is_date_or_amount(Tokens(each("4 August Pinto", "4/1/2", "4,50% each", "4 marks")), 0)
expect after_thousands(Tokens("1,25,500 each"), 0) == 5
expect after_thousands(Tokens(each("1,4,120", "101,102", "4, 500", "10,11,12,13,100")), 0) is none
