// Tells a quantity from a party's number. Taking a party for a quantity could hide someone who's
// gone, so the more that a wrong yes would lose, the stricter the test. From strictest to loosest:
//
// - `is_date_or_sum`: "4.05.2020", "4 per cent" or "50,000".
// - `is_surely_quantity`: those, and "15 days" or "1/4th".
// - `is_probably_quantity`: those, and "4 copies" or "4 years".
// - `is_possibly_quantity`: "4 share" or "one-sixth" too. It only goes by the words that follow, so
//   it knows no date.
import ./numerals {
  after_thousands, cardinal, is_joined_to_figure, is_longer_figure, is_ordinal_ending,
  is_paragraph_number, ordinal,
}
import ./tokens { Tokens }

// The words that may follow a number. Each is in one list, and the most telling come first. A sum's
// endings aren't units, so "and 5 lacs" ends a list, but "the defendants 5 lacs" is defendant 5.
const sum_units: [Str; 7] = ["%", "percent", "thousand", "lakh", "lakhs", "crore", "crores"]
const sum_endings: [Str; 4] = ["per cent", "per - cent", "/ -", "lacs"]
const sure_units: [Str; 8] = ["day", "days", "week", "weeks", "month", "months", "acre", "acres"]

const probable_units: [Str; 15] = [
  "guntas", "gunthas", "bighas", "cents", "hectare", "hectares", "sq", "square", "feet", "rupees",
  "year", "years", "half", "third", "fourth",
]

const counted_things: [Str; 15] = [
  "opportunity", "opportunities", "chance", "chances", "adjournment", "adjournments", "hearing",
  "hearings", "times", "copy", "copies", "last opportunity", "last chance", "final opportunity",
  "final chance",
]

// These follow a party just as well, as in "4 share the well" or "4 other than as heir".
const possible_units: [Str; 4] = ["share", "per", "other", "others"]

// These may come before any of the nouns, as in "two more weeks".
const adjectives: [Str; 3] = ["more", "further", "clear"]

const months: [Str; 12] = [
  "january", "february", "march", "april", "may", "june", "july", "august", "september", "october",
  "november", "december",
]

// A date, a percentage or a sum. Only these end a list even after "and", where any other word may
// follow a party, as in "and 4 may appeal".
pub fn is_date_or_sum(tokens: Tokens, at: Int) -> Bool {
  is_date_in_figures(tokens, at) or is_date_with_month(tokens, at) or is_sum(tokens, at)
}

// It's asked where a yes rules out a wider reading, such as appellant 15 in "respondent 2-A 15
// days". So "D 4 copies" isn't enough.
pub fn is_surely_quantity(tokens: Tokens, at: Int) -> Bool {
  if not tokens.has_shape(at, :figure) { return false }
  is_fraction = tokens.text(at + 1) == "/" and ordinal(tokens, at + 2) is not none
  is_fraction
    or is_date_or_sum(tokens, at)
    or tokens.is_any(tokens.skip(at + 1, adjectives), sure_units)
}

// It's asked of a figure that comes straight after what may be an heir's letter, as in "2A to D 4
// copies". A party's number seldom stands there, though a paragraph's or an ordinal may.
pub fn is_probably_quantity(tokens: Tokens, at: Int) -> Bool {
  if not tokens.has_shape(at, :figure) or is_paragraph_number(tokens, at) { return false }
  if is_surely_quantity(tokens, at) { return true }
  may_be_party = ordinal(tokens, at) is not none
    or tokens.is_any(at + 1, possible_units)
    or tokens.text(at + 1) == "each"
  not may_be_party and is_possibly_quantity(tokens, at, at + 1)
}

// Whether the number from `at` to `next` may count something, as in "the defendants two more
// weeks", or is the next paragraph's. It's asked straight after a title, which then means its whole
// side, so a wrong yes hides nobody.
pub fn is_possibly_quantity(tokens: Tokens, at: Int, next: Int) -> Bool {
  noun_at = tokens.skip(next, adjectives)
  is_unit(tokens, noun_at)
    or tokens.after_any(noun_at, counted_things) is not none
    or tokens.text(noun_at) == "each"
    or is_denominator(tokens, tokens.skip(next, ["-"]))
    or tokens.after(next, "by {tokens.text(at)}") is not none
    or is_paragraph_number(tokens, at)
}

// Whether the word here, which follows a number, is a unit, as in "two acres", "1/3rd" or
// "one-half". That's enough where the number is in doubt already, as in "defendant 3, 5 acres".
pub fn is_unit(tokens: Tokens, at: Int) -> Bool {
  word = tokens.text(tokens.skip(at, ["-"]))
  lists: [[Str]] = [sum_units, sure_units, probable_units, possible_units]
  is_ordinal_ending(word) or lists.any(units => units.has(word))
}

// Whether the stop after the figure here is inside a date or a measure, as in "12.03.1960" or "2.5
// acres". It's for a pasted line, where the stop would otherwise close a person's number. Nobody's
// name begins as "03.1960" does, so a date needn't be as exact as in a draft.
pub fn is_dotted_quantity(tokens: Tokens, at: Int) -> Bool {
  second_at = at + 2
  is_joined_to_figure(tokens, at)
    and (is_joined_to_figure(tokens, second_at)
      or (is_unit(tokens, second_at + 1) and not tokens.is_attached(second_at + 1)))
}

// As in "4.05.2020" or "4/5/20".
fn is_date_in_figures(tokens: Tokens, at: Int) -> Bool {
  (month_at, year_at) = (at + 2, at + 4)
  tokens.is_any(month_at - 1, [".", "-", "/"])
    and tokens.text(year_at - 1) == tokens.text(month_at - 1)
    and is_joined_to_figure(tokens, at)
    and is_joined_to_figure(tokens, month_at)
    and tokens.text(year_at).size is 2 | 4
}

// As in "4 March", "4th May" or "4th day of Sept., 2020".
fn is_date_with_month(tokens: Tokens, at: Int) -> Bool {
  after_ordinal = ordinal(tokens, at).map(it => tokens.skip(it.1, ["day of", "of"]))
  month_at = tokens.skip(after_ordinal else at + 1, ["-"])
  word = tokens.text(month_at)
  if word.size < 3 or not months.any(month => month.starts_with(word)) { return false }

  year_at = tokens.skip(month_at + 1, [". ,", ".", ",", "-"])
  if tokens.has_shape(year_at, :figure) and tokens.text(year_at).size == 4 { return true }

  // Without a year, it could be the verb "may", or begin a name.
  (after_ordinal is not none or (months.has(word) and word != "may"))
    and tokens.is_capitalized(month_at)
    and not tokens.is_capitalized(month_at + 1)
}

// As in "50,000", "4.5%" or "five lakh". In "pay 1 and 4 rupees 500 each", the sum comes later.
fn is_sum(tokens: Tokens, at: Int) -> Bool {
  if tokens.text(at + 1) == "," and is_longer_figure(tokens, at) { return true }
  whole = after_thousands(tokens, at) else (cardinal(tokens, at)?.1 else return false)
  has_fraction = tokens.text(whole) == "." and is_joined_to_figure(tokens, whole - 1)
  next = if has_fraction { whole + 2 } else { whole }
  tokens.is_any(next, sum_units)
    or tokens.after_any(next, sum_endings) is not none
    or (tokens.text(next) == "rupees" and cardinal(tokens, next + 1) is none)
}

// The "sixth" of "one-sixth", or the "fifths" of "two fifths".
fn is_denominator(tokens: Tokens, at: Int) -> Bool {
  singular = Tokens(tokens.text(at).trim_suffix("s"))
  tokens.has_shape(at, :word)
    and (ordinal(tokens, at) else ordinal(singular, 0)) is some((parts, _))
    and parts > 2
}

expect is_date_or_sum(Tokens(each("4 June", "4-Mar-2020", "4 may 2020", "1,25,500/-")), 0)
expect not is_date_or_sum(Tokens(each("4 August Pinto", "4/1/2", "4,50% each", "4 marks")), 0)
