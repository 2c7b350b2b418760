// The words that come between and around the numbers of a list.
import ./tokens { Tokens }

const range_words: [Str; 9] = ["to", "-", "~", "through", "thru", "till", "until", "upto", "up to"]

const list_words: [Str; 10] = [
  ",", ";", "&", "and / or", "and", "or", "also", "as also", "as well as", "along with",
]

// These don't carry on a list of exhibits, since the D4 of "Exs. P1 and P2, nor D4" may be a party.
const party_list_words: [Str; 4] = ["nor", "so also", "together with", "alongwith"]

const conjunctions: [Str; 4] = ["and", "&", "or", "nor"]

// A run of such words, as in ", and also". `next` is the position after it.
pub data Joiner { is_range: Bool, next: Int, has_conjunction: Bool = false }

// Whether there's more to it than punctuation.
pub fn Joiner.is_worded(self, tokens: Tokens) -> Bool {
  @has_conjunction or tokens.has_shape(@next - 1, :word)
}

pub fn joiner_at(tokens: Tokens, at: Int, is_of_parties: Bool = true) -> Joiner? {
  var joiner = Joiner { is_range: false, next: at }
  loop {
    if tokens.is_any(joiner.next, conjunctions) { joiner.has_conjunction = true }
    if tokens.after_any(joiner.next, range_words) is some(next) {
      joiner = Joiner { ..joiner, is_range: true, next }
    } else if is_of_parties and tokens.after_any(joiner.next, party_list_words) is some(next) {
      joiner.next = next
    } else {
      joiner.next = tokens.after_any(joiner.next, list_words) else break
    }
  }

  if joiner.next > at { joiner } else { none }
}

// Whether it's a word of any joiner, such as the "well" of "as well as".
pub fn is_joining(word: Str) -> Bool {
  lists: [[Str]] = [range_words, list_words, party_list_words]
  lists.any(phrases => phrases.any(phrase => phrase.words().any(part => part == word)))
}

pub fn is_range_word(word: Str) -> Bool { range_words.has(word) }

// Steps over "No.", "Nos", "at serial number" and the like.
pub fn after_marker(tokens: Tokens, at: Int) -> Int {
  start = tokens.skip(tokens.skip(at, ["at"]), ["serial", "sl .", "sl", "sr .", "sr", "s ."])
  next = tokens.after_any(start, ["no", "nos", "number", "numbers", "#"]) else return at
  tokens.skip(tokens.skip(tokens.skip(next, ["( s )", "' s", ". s"]), ["."]), [": -", ":", "-"])
}
