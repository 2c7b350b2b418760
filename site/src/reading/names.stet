// Finds the parties whom a draft mentions by their full names.
import ../rules/number { Number, Span }
import ../rules/reference { Reference }
import ../rules/register { Register }
import ./joiners { after_marker, joiner_at }
import ./places { is_heir_label }
import ./remarks { after_brackets }
import ./titles { is_title }
import ./tokens { Extent, Tokens }

const prefixes: [Str; 27] = [
  "the", "shri", "sri", "sh", "smt", "shrimati", "sau", "sou", "kumari", "kum", "km", "thiru",
  "tmt", "mst", "mr", "mrs", "ms", "miss", "master", "dr", "prof", "adv", "lt", "col", "capt",
  "late", "m / s",
]

const name_endings: [Str; 6] = ["(", ",", "s / o", "d / o", "w / o", "r / o"]

// A draft may leave out what these begin. It may also keep it, to tell two parties apart.
const trailers: [Str; 6] = [";", "c / o", "h / o", "through", "since", "represented by"]

const alias_words: [Str; 3] = ["alias", "@", "urf"]

const relations: [Str; 5] = ["son", "daughter", "wife", "widow", "resident"]

// `entered` is the whole name, as the register has it.
data Spelling { words: List<Text>, number: Number, entered: Text }

// `end` is the position after the spelling.
data Fit { spelling: Spelling, end: Int }

// A party's name in a draft. `extents` are the tokens of each way to read it, with any honorifics.
pub data FoundName { reference: Reference, extents: List<Extent> }

// Where two names fit, the longer is meant. If several parties have that name, it refers to all.
// But "Sita, Ram" may be one person or two, so it's read in both ways.
pub fn names_in(tokens: Tokens, register: Register) -> List<FoundName> {
  spellings = spellings_by_first_word(register)
  var found = List<FoundName>(), at = 0
  while at < tokens.all.size {
    fitting = fitting_at(tokens, at, spellings)
    longest = fitting.map(fit => fit.end).max() else at + 1
    meant = fitting.filter(fit => fit.end == longest or parts_names(tokens, fit.end))
    if not meant.is_empty() {
      reference = Reference {
        start: tokens.all[at].start,
        end: tokens.all[longest - 1].end,
        form: :named,
        spans: meant.map(fit => Span.only(fit.spelling.number)),
      }

      found.push(FoundName { reference, extents: meant.map(fit => whole_name(tokens, at, fit)) })
    }

    at += 1
    while at < longest and not parts_names(tokens, at) { at += 1 }
  }

  found
}

const quotes: [Str; 4] = ["\"", "“", "”", "'"]

// A name takes in what leads up to it, the rest of what was entered, and any quotation marks.
fn whole_name(tokens: Tokens, at: Int, fit: Fit) -> Extent {
  start = before_honorifics(tokens, at)
  end = max(fit.end, after_entered(tokens, at, fit.spelling.entered) else at)
  margin = if tokens.is_any(start - 1, quotes) and tokens.is_any(end, quotes) { 1 } else { 0 }
  Extent { first: start - margin, next: end + margin }
}

// Steps back over "the", "late Smt.", "Dr. (Mrs.)" or "alias".
fn before_honorifics(tokens: Tokens, at: Int) -> Int {
  var start = at
  loop {
    var end = start
    while tokens.is_any(end - 1, [".", "(", ")"]) { end -= 1 }

    // Each of them is one token, apart from the three of "M/s".
    start = [end - 1, end - 3].first_where(it => {
      tokens.after_any(it, prefixes) == end or tokens.after_any(it, alias_words) == end
    }) else return start
  }
}

// The position after all that was entered in the name's field, if the draft gives that too.
fn after_entered(tokens: Tokens, at: Int, entered: Str) -> Int? {
  name = Tokens(entered)
  var next = at
  for token in name.all[first_word_at(name)..] {
    if tokens.text(next) != token.text { return none }
    next += 1
  }

  // A comma that was left at its end is the list's.
  if joiner_at(tokens, next - 1) is none { next } else { next - 1 }
}

// Whether the mark here may stand between two people's names. The stop after an initial doesn't.
fn parts_names(tokens: Tokens, at: Int) -> Bool {
  tokens.is_any(at, [",", ";", "&", "/"])
    or (tokens.text(at) == "." and tokens.text(at - 1).size > 1)
}

// The parties' names that begin here.
fn fitting_at(tokens: Tokens, at: Int, spellings: Map<Text, List<Spelling>>) -> List<Fit> {
  candidates = spellings.get(tokens.text(at)) else return []
  candidates.filter_map(spelling => {
    // A name of one word needs its capital, so that "State" isn't found in "state the facts".
    if spelling.words.size == 1 and not tokens.is_capitalized(at) { return none }
    Fit { end: try after_words(tokens, at, spelling.words), spelling }
  })
}

// Punctuation inside a name may differ, as in "K. R. Rao" and "K R Rao".
fn after_words(tokens: Tokens, at: Int, words: [Text]) -> Int? {
  var next = at
  for word in words {
    while tokens.has_shape(next, :mark) { next += 1 }
    if tokens.text(next) != word { return none }
    next += 1
  }

  next
}

fn spellings_by_first_word(register: Register) -> Map<Text, List<Spelling>> {
  var spellings = Map<Text, List<Spelling>>()
  for order in register.orders {
    if order.is_cancelled { continue }
    for party in order.newcomers {
      for words in spellings_of(party.person.name) {
        spelling = Spelling { words, number: party.number, entered: party.person.name }
        spellings.get_or_insert(words[0], []).push(spelling)
      }
    }
  }

  spellings
}

// The ways to write a name: as it was entered, and without what's around it.
fn spellings_of(name: Str) -> Set<List<Text>> {
  tokens = Tokens(name)
  (start, end) = (first_word_at(tokens), description_at(tokens) else tokens.all.size)
  found = aliases(tokens, 0, end) + aliases(tokens, start, trailer_at(tokens, start, end))
  if not found.is_empty() { return Set.of(found) }

  // What looked like an honorific was the name, as in "Smt. Kumari".
  var ending = 0
  while ending < end and not ends_name(tokens, ending) { ending += 1 }
  last = tokens.all[..ending].last_where(token => token.shape == :word) else return Set()
  Set.of([[last.text]])
}

// "Smt. Devi Bai alias Devamma (widow)" is known as "devi bai" and as "devamma".
fn aliases(tokens: Tokens, start: Int, end: Int) -> List<List<Text>> {
  var found = List<List<Text>>(), words = List<Text>(), at = start
  while at < end and not ends_name(tokens, at) {
    if words.is_empty() and tokens.after_any(at, prefixes) is some(next) {
      at = next
      continue
    }

    if tokens.is_any(at, alias_words) {
      found.push(replace(edit words, []))
    } else if not tokens.has_shape(at, :mark) {
      words.push(tokens.text(at))
    }

    at += 1
  }

  found.push(words)
  found.filter(alias => not alias.is_empty())
}

fn ends_name(tokens: Tokens, at: Int) -> Bool {
  tokens.after_any(at, name_endings) is some(next) and not tokens.is_any(next, alias_words)
}

// Where "through LRs", " - minor" or the like begins, or else `end`.
fn trailer_at(name: Tokens, start: Int, end: Int) -> Int {
  for at in start + 1..end {
    is_dash = name.text(at) == "-" and not name.is_attached(at)
    if is_dash or name.after_any(at, trailers) is not none { return at }
  }

  end
}

// Where "son of", "aged 45" or the like follows a name. At its start, as in "Widow of Ram Lal",
// such words are all the name that there is.
pub fn description_at(name: Tokens) -> Int? {
  for at in first_word_at(name) + 1..name.all.size {
    if begins_description(name, at) { return at }
  }

  none
}

// Steps over what only leads up to a name, such as "The", "Smt.", "3.", "D3" or "(Retd.)".
fn first_word_at(name: Tokens) -> Int {
  var at = 0
  while at < name.all.size {
    if name.text(at) == "(" {
      at = after_brackets(name, at) else at + 1
    } else if is_title(name, at) and name.has_shape(after_marker(name, at + 1), :figure) {
      at = after_marker(name, at + 1)
    } else if is_letter_of_serial(name, at) or not name.has_shape(at, :word) {
      at += 1
    } else {
      at = name.after_any(at, prefixes) else break
    }
  }

  at
}

// Whether it's a letter of a number that was typed before the name, such as "a)", "iv.", "2-A." or
// "D3". That of "A. Rohan" is an initial.
fn is_letter_of_serial(name: Tokens, at: Int) -> Bool {
  is_label = name.text(at + 1) == ")"
    or (name.text(at + 1) == "." and (name.is_attached(at) or not name.is_capitalized(at)))
  (is_label and is_heir_label(name.text(at)))
    or (name.text(at).size == 1 and name.has_shape(name.skip(at + 1, ["-"]), :figure))
}

fn begins_description(tokens: Tokens, at: Int) -> Bool {
  if tokens.is_any(at, relations) { return tokens.text(tokens.skip(at + 1, ["-"])) == "of" }
  if not tokens.is_any(at, ["age", "aged"]) { return false }
  var next = at + 1
  while tokens.has_shape(next, :mark) { next += 1 }
  tokens.has_shape(next, :figure) or tokens.text(next) == "about"
}
