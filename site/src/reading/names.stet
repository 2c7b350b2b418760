// Finds the parties whom a draft mentions by their full names.
import ../rules/number { Number, Span }
import ../rules/reference { Reference }
import ../rules/register { Register }
import ./labels { is_heir_label }
import ./tokens { Tokens }

const prefixes: [Str; 13] = [
  "the", "shri", "sri", "smt", "shrimati", "kumari", "km", "mr", "mrs", "ms", "dr", "late", "m / s",
]

const name_endings: [Str; 6] = ["(", ",", "s / o", "d / o", "w / o", "r / o"]

const relations: [Str; 5] = ["son", "daughter", "wife", "widow", "resident"]

data Spelling { words: List<Text>, number: Number }

// Where two names fit, the longer is meant. If several parties have that name, it refers to all.
pub fn named_references(tokens: Tokens, register: Register) -> List<Reference> {
  spellings = spellings_by_first_word(register)
  var found = List<Reference>(), at = 0
  while at < tokens.all.size {
    fitting = fitting_at(tokens, at, spellings)
    next = fitting.map(fit => fit.1).max() else at + 1
    spans = fitting.filter(fit => fit.1 == next).map(fit => Span.only(fit.0))
    if not spans.is_empty() {
      found.push(Reference {
        start: tokens.all[at].start,
        end: tokens.all[next - 1].end,
        form: :named,
        spans,
      })
    }

    at = next
  }

  found
}

// The parties whose names begin here, each with the position after the name.
fn fitting_at(
  tokens: Tokens,
  at: Int,
  spellings: Map<Text, List<Spelling>>,
) -> List<(Number, Int)> {
  candidates = spellings.get(tokens.text(at)) else return []
  candidates.filter_map(spelling => {
    // A name of one word needs its capital, so that "State" isn't found in "state the facts".
    if spelling.words.size == 1 and not tokens.is_capitalized(at) { return none }
    (spelling.number, try after_words(tokens, at, spelling.words))
  })
}

// Punctuation inside a name may differ, as in "K. R. Rao" and "K R Rao".
fn after_words(tokens: Tokens, at: Int, words: [Text]) -> Int? {
  var next = at
  for word in words {
    while tokens.has_shape(next, :mark) { next += 1 }
    if tokens.text(next) != word { return none }
    next += 1
  }

  next
}

fn spellings_by_first_word(register: Register) -> Map<Text, List<Spelling>> {
  var spellings = Map<Text, List<Spelling>>()
  for order in register.orders {
    if order.is_cancelled { continue }
    for party in order.newcomers {
      for words in aliases(party.person.name) {
        spellings.get_or_insert(words[0], []).push(Spelling { words, number: party.number })
      }
    }
  }

  spellings
}

// "Smt. Devi Bai alias Devamma (widow)" is known as "devi bai" and as "devamma".
fn aliases(name: Str) -> List<List<Text>> {
  tokens = Tokens(name)
  end = description_at(tokens) else tokens.all.size
  var found = List<List<Text>>(), words = List<Text>(), at = 0
  while at < end and tokens.after_any(at, name_endings) is none {
    if words.is_empty() and tokens.after_any(at, prefixes) is some(next) {
      at = next
      continue
    }

    if tokens.is_any(at, ["alias", "@", "urf"]) {
      found.push(replace(edit words, []))
    } else if not tokens.has_shape(at, :mark) {
      words.push(tokens.text(at))
    }

    at += 1
  }

  found.push(words)
  found.filter(alias => not alias.is_empty())
}

// Where "son of", "aged 45" or the like follows a name. At its start, as in "Widow of Ram Lal",
// such words are all the name that there is.
pub fn description_at(name: Tokens) -> Int? {
  for at in first_word_at(name) + 1..name.all.size {
    if begins_description(name, at) { return at }
  }

  none
}

// Steps over what only leads up to a name, such as "The", "Smt.", "3." or "(a)".
fn first_word_at(name: Tokens) -> Int {
  var at = 0
  while at < name.all.size {
    is_label = name.text(at + 1) == ")" and is_heir_label(name.text(at))
    if is_label or not name.has_shape(at, :word) {
      at += 1
    } else {
      at = name.after_any(at, prefixes) else break
    }
  }

  at
}

fn begins_description(tokens: Tokens, at: Int) -> Bool {
  if tokens.is_any(at, relations) { return tokens.text(tokens.skip(at + 1, ["-"])) == "of" }
  if not tokens.is_any(at, ["age", "aged"]) { return false }
  var next = at + 1
  while tokens.has_shape(next, :mark) { next += 1 }
  tokens.has_shape(next, :figure) or tokens.text(next) == "about"
}
