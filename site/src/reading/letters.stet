// Tells an heir's letter, as in "2-A" or "2A to C", from one that's a word or begins something
// else, as in "D-5", "P.W.1" or "s/o". A letter in brackets, or one that touches its figure as in
// "2A", is always an heir's.
import ./article { is_article }
import ./numerals { is_paragraph_number }
import ./places { is_lettered }
import ./quantities { is_probably_quantity }
import ./tokens { Tokens }

// For a letter that a dash or a slash joins to a number. `depth` counts the generations before it.
pub fn is_joined_heir(tokens: Tokens, at: Int, depth: Size) -> Bool {
  if is_article(tokens, at) { return false }

  // The "A-4" of "2-A-4" looks like a short form, but begins a range, as in "2-A – 2-C". The second
  // "D" of "D-2-D-5" is one after all, since it only repeats the first.
  is_between_dashes = depth == 0 and tokens.text(at - 1) == "-" and tokens.text(at + 1) == "-"
  begins_range =
    is_between_dashes and not (tokens.is_attached(at + 1) and repeats_initial(tokens, at))
  begins_range or not begins_something_else(tokens, at)
}

// For a letter that's an item of a list by itself, as the "c" of "2a to c" is. An "a" or an "I"
// there is an ordinary word, but not in "2B/A".
pub fn is_lone_heir(tokens: Tokens, at: Int) -> Bool {
  is_slashed = tokens.text(at - 1) == "/" and tokens.is_attached(at)
  is_word = tokens.is_any(at, ["a", "i"]) and not is_slashed
  tokens.has_shape(at, :word) and not is_word and not begins_something_else(tokens, at)
}

// For a letter inside a list that has been read. Whether it hangs from a figure and has a dash
// after it, as the "A" of "2A-2C" or "2-A – 2-C" does, so that "A-2" is no short form as well.
pub fn is_heir_before_dash(tokens: Tokens, at: Int) -> Bool {
  figure_end = tokens.skip_back(at, ["-"])
  tokens.text(at).size == 1
    and tokens.text(at + 1) == "-"
    and tokens.has_shape(figure_end - 1, :figure)
    and tokens.is_attached(figure_end)
    and tokens.is_attached(at)
}

const slashed_words: [Str; 14] = [
  "s / o", "d / o", "w / o", "r / o", "c / o", "h / o", "f / o", "m / o", "m / s", "u / s", "r / w",
  "a / w", "l / r", "l / rs",
]

// Looking like an initial isn't enough, since an heir's letter may end a sentence, as in "2A to
// C.”", or have a slash or a figure after it, as in "2A/B/2C" or "2A to C 15 days".
fn begins_something_else(tokens: Tokens, at: Int) -> Bool {
  if not is_initial(tokens, at) { return false }
  following = at + 2
  match tokens.text(at + 1) {
    "." => not tokens.has_shape(following, :mark)
    "/" => tokens.after_any(at, slashed_words) is not none
      or (tokens.has_shape(following, :figure) and not is_lettered(tokens, following))
    else => owns_figure(tokens, at)
  }
}

// Whether the figure after this letter belongs to it. It does in "B-15", which has no spaces.
fn owns_figure(tokens: Tokens, at: Int) -> Bool {
  figure_at = tokens.skip(at + 1, ["-"])
  if tokens.is_attached(at + 1) and tokens.is_attached(figure_at) { return true }

  // "D 4" is a party. "A" is the commonest heir, so it's only an appellant's in "A 2-A 4".
  is_sides_initial = tokens.is_any(at, ["d", "p", "r"]) or repeats_initial(tokens, at)
  is_sides_initial and not is_probably_quantity(tokens, figure_at)
}

// Whether the number before has this letter for its initial, as in "D2-D", "D-2-D" or "A.2 to A".
fn repeats_initial(tokens: Tokens, at: Int) -> Bool {
  // One token, such as a dash or "to", stands between that number's figure and this letter.
  figure_at = at - 2
  initial_at = tokens.skip_back(figure_at, ["-", "."]) - 1
  tokens.text(initial_at) == tokens.text(at)
}

// Whether the letter looks as if it only begins something, such as "D-5", "P.W.1" or "s/o". With
// spaces, a stop may end a sentence, so only a witness such as "P. W. 1" counts.
pub fn is_initial(tokens: Tokens, at: Int) -> Bool {
  tokens.has_shape(at, :word)
    and (tokens.has_shape(tokens.skip(at + 1, ["-"]), :figure)
      or (tokens.is_any(at + 1, [".", "/"]) and tokens.is_attached(at + 2))
      or (tokens.after(at + 1, ". w .") is some(next) and tokens.has_shape(next, :figure)))
}

// Whether the word leads to a figure of its own, as in "S. 6", "Rs.500", "Ex.P1" or "P.W.2".
pub fn is_citation(tokens: Tokens, at: Int) -> Bool {
  next = tokens.skip(at + 1, [".", "-"])
  is_letter = tokens.has_shape(next, :word) and tokens.text(next).size == 1
  figure_at = if is_letter { tokens.skip(next + 1, [".", "-"]) } else { next }
  tokens.has_shape(figure_at, :figure) and not is_paragraph_number(tokens, figure_at)
}
