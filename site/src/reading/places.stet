// Reads the label of one generation in an heir's number, such as the "a" or the "iv" of 2(a)(iv).
import ../rules/number { Place, place_label }
import ./tokens { Tokens }

const most_heirs = 99

// Figures are accepted at any depth, since some courts write 2(1) or 2/1 for 2(a).
pub fn read_place(label: Str, depth: Size) -> Place? {
  for place in 1..=most_heirs {
    if label == place_label(depth, place) or label == "{place}" { return place }
  }

  none
}

// Whether it could be the "a" of 2(a), or the "iv" of 2(a)(iv).
pub fn is_heir_label(label: Str) -> Bool {
  read_place(label, 0) is not none or read_place(label, 1) is not none
}

// Whether the figure here has an heir's letter, as in "2B", "2-B" or "2(b)".
pub fn is_lettered(tokens: Tokens, at: Int) -> Bool {
  letter_at = tokens.skip(at + 1, ["-", "("])
  tokens.has_shape(at, :figure)
    and tokens.has_shape(letter_at, :word)
    and tokens.is_attached(letter_at)
    and read_place(tokens.text(letter_at), 0) is not none
}
