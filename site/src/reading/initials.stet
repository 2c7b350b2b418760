// Tells a party's short form, such as "D2", from the exhibits and citations that look like one.
import ../rules/case { Proceeding }
import ../rules/number { Side }
import ./joiners { after_marker, joiner_at }
import ./numerals { cardinal }
import ./tokens { Tokens }

// The side whose initial is here, and where its number begins. There's no side for the "R4" of a
// suit, whose applications have respondents that the register knows nothing of.
pub fn short_form_at(tokens: Tokens, at: Int, proceeding: Proceeding) -> (Side?, Int)? {
  figure_at = try after_initial(tokens, at)
  side = Side.all.first_where(it => proceeding.title(it).starts_with(tokens.text(at)))
  if side is none and (tokens.text(at) != "r" or may_be_rule(tokens, at)) { return none }
  if is_in_citation(tokens, at) { none } else { (side, figure_at) }
}

// Where the figure is, if there's a letter and a figure here. A small letter has to touch it, since
// "p. 12" is a page. "D. Nos. 3 to 6" are defendants, but "D. No. 3" is usually a door.
fn after_initial(tokens: Tokens, at: Int) -> Int? {
  if not tokens.has_shape(at, :word) or tokens.text(at).size != 1 { return none }
  figure_at = if tokens.is_capitalized(at) {
    tokens.skip(at + 1, [". nos .", "-", "."])
  } else {
    at + 1
  }

  is_marked = tokens.is_capitalized(at) or tokens.is_attached(figure_at)
  if is_marked and tokens.has_shape(figure_at, :figure) { figure_at } else { none }
}

// The last letter of "I.A. 7" or "C.R.P. 12", or the rule in "O.22 R.4".
fn is_in_citation(tokens: Tokens, at: Int) -> Bool {
  follows_initial = tokens.text(at - 1) == "."
    and tokens.is_attached(at)
    and tokens.has_shape(at - 2, :word)
    and tokens.text(at - 2).size == 1
  follows_initial or (tokens.text(at) == "r" and follows_order(tokens, at))
}

// Whether this comes straight after "O.22" or "Order XXII", and not "order against".
fn follows_order(tokens: Tokens, at: Int) -> Bool {
  number_at = at - 1
  has_number = cardinal(tokens, number_at) is not none
    or (tokens.has_shape(number_at, :word)
      and tokens.text(number_at).bytes.all(it => it is 'i' | 'v' | 'x' | 'l' | 'a'))
  has_number and ["o", "o .", "order"].any(word => tokens.is_before(number_at, word))
}

// The looser citations "O.22, R.4", "Or.22 R.4" and "O.39 R.1 and R.2". They're only passed over
// in a suit, since elsewhere that could hide a respondent who has died.
fn may_be_rule(tokens: Tokens, at: Int) -> Bool {
  if tokens.text(at + 1) != "." { return false }

  // Each earlier rule is four tokens, such as "R", ".", "1" and "and".
  var first = at
  while tokens.is_any(first - 1, ["and", "&"]) and tokens.after(first - 4, "r .") is not none {
    first -= 4
  }

  order_end = tokens.skip_back(first, [","])
  number_at = order_end - 1
  follows_order(tokens, order_end)
    or ["or .", "ord ."].any(word => tokens.is_before(number_at, word))
}

// Exhibits are marked as parties are, as in "Ex. D2" and "Exs. P1 to P4 and D3". Only a plural
// carries on past a comma, since "on Ex. D1, D2 has signed" is about a party.
pub fn after_exhibits(tokens: Tokens, at: Int) -> Int? {
  is_plural = tokens.is_any(at, ["exs", "exts", "exhs", "exhibits", "annexures"])
  if not is_plural and not tokens.is_any(at, ["ex", "ext", "exh", "exhibit", "annexure"]) {
    return none
  }

  start = after_marker(tokens, tokens.skip(at + 1, [".", "-"]))
  var end = try after_initial(tokens, start) + 1

  // A range has two ends with one letter, so the D5 of "give Exs. P1 to P4 to D5" is a party.
  var range_letter = tokens.text(start)
  while joiner_at(tokens, end, is_of_parties: false) is some(joiner) {
    letter = tokens.text(joiner.next)
    if not (if joiner.is_range { letter == range_letter } else { is_plural }) { break }
    end = (after_initial(tokens, joiner.next) else break) + 1
    range_letter = if joiner.is_range { "" } else { letter }
  }

  end
}
