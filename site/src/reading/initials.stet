// Tells a party's short form, such as "D2", from the exhibits and citations that look like one.
import ../rules/case { Proceeding }
import ../rules/number { Side }
import ./joiners { after_marker, joiner_at }
import ./tokens { Tokens }

// The side whose initial is here, and where its number begins.
pub fn short_form_at(tokens: Tokens, at: Int, proceeding: Proceeding) -> (Side, Int)? {
  figure_at = try after_initial(tokens, at)
  side = try Side.all.first_where(side => proceeding.title(side).starts_with(tokens.text(at)))
  if is_in_citation(tokens, at) { none } else { (side, figure_at) }
}

// Where the figure is, if there's a letter and a figure here. A small letter has to touch it, since
// "p. 12" is a page. "D. Nos. 3 to 6" are defendants, but "D. No. 3" is usually a door.
fn after_initial(tokens: Tokens, at: Int) -> Int? {
  if not tokens.has_shape(at, :word) or tokens.text(at).size != 1 { return none }
  figure_at = if tokens.is_capitalized(at) {
    tokens.skip(at + 1, [". nos .", "-", "."])
  } else {
    at + 1
  }

  is_marked = tokens.is_capitalized(at) or tokens.is_attached(figure_at)
  if is_marked and tokens.has_shape(figure_at, :figure) { figure_at } else { none }
}

// The last letter of "I.A. 7" or "C.R.P. 12", or the rule in "O.22 R.4".
fn is_in_citation(tokens: Tokens, at: Int) -> Bool {
  follows_initial = tokens.text(at - 1) == "."
    and tokens.is_attached(at)
    and tokens.has_shape(at - 2, :word)
    and tokens.text(at - 2).size == 1
  follows_initial
    or (tokens.text(at) == "r" and tokens.is_any(at - 2, ["o", "order"]))
    or (tokens.text(at) == "r" and tokens.after(at - 3, "o .") is not none)
}

// Exhibits are marked as parties are, as in "Ex. D2" and "Exs. P1 to P4 and D3". Only a plural
// carries on past a comma, since "on Ex. D1, D2 has signed" is about a party.
pub fn after_exhibits(tokens: Tokens, at: Int) -> Int? {
  is_plural = tokens.is_any(at, ["exs", "exts", "exhs", "exhibits", "annexures"])
  if not is_plural and not tokens.is_any(at, ["ex", "ext", "exh", "exhibit", "annexure"]) {
    return none
  }

  start = after_marker(tokens, tokens.skip(at + 1, [".", "-"]))
  var end = try after_initial(tokens, start) + 1
  while joiner_at(tokens, end, is_of_parties: false) is some(joiner)
      and (is_plural or joiner.is_range) {
    end = (after_initial(tokens, joiner.next) else break) + 1
  }

  end
}
