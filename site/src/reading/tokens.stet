// Splits a draft into words, figures and marks, each of which knows where it came from.
import unicode

// A blank line is a token, so that a reference can run over a line's end but not a paragraph's.
pub type Shape = word | figure | mark | blank_line

// `text` is in lower case, with any kind of dash as "-" and any script's digits in ASCII. Its
// letters are taken apart, so that a PDF's ligature "ﬁ" is "fi". An opening bracket's `closed_at`
// is the position of the bracket that matches it.
pub data Token {
  shape: Shape,
  text: Text,
  start: Size,
  end: Size,
  is_lower: Bool = false,
  is_long_dash: Bool = false,
  begins_line: Bool = false,
  closed_at: Int? = none,
  is_in_party_name: Bool = false,
}

pub type Tokens { pub readonly all: List<Token> }

pub fn Tokens.new(draft: Str) -> Tokens {
  var all = List<Token>(), line_breaks = 0, is_adjacent = false
  for (start, char) in unicode.char_indices(draft) {
    end = start + "{char}".size
    if unicode.is_default_ignorable(char) { continue }
    if unicode.trim("{char}").is_empty() {
      is_adjacent = false
      if char != '\n' { continue }
      line_breaks += 1
      if line_breaks == 2 {
        all.push(Token { shape: :blank_line, text: "\n", start, end })
      }

      continue
    }

    piece = Token { ..token_for(char, start, end), begins_line: line_breaks > 0 }
    add_piece(edit all, piece, is_adjacent)
    (line_breaks, is_adjacent) = (0, true)
  }

  match_brackets(edit all)
  Tokens { all }
}

fn match_brackets(edit all: List<Token>) {
  var open = List<Int>()
  for at in 0..all.size {
    if all[at].text == "(" { open.push(at) }
    if all[at].text == ")" and open.pop() is some(start) { all[start].closed_at = at }
  }
}

fn add_piece(edit all: List<Token>, piece: Token, is_adjacent: Bool) {
  if is_adjacent and piece.shape != :mark and all.last()?.shape == piece.shape {
    edit last = all[all.size - 1]
    last.text.add(piece.text)
    last.end = piece.end
  } else {
    all.push(piece)
  }
}

fn token_for(char: Char, start: Size, end: Size) -> Token {
  if unicode.digit_value(char) is some(digit) {
    return Token { shape: :figure, text: "{digit}", start, end }
  }

  if unicode.is_letter(char) or unicode.mark_category(char) is not none {
    text = unicode.lower_simple(unicode.nfkd("{char}"))
    return Token { shape: :word, text, start, end, is_lower: unicode.is_lower(char) }
  }

  mark = if unicode.category(char) == :dash_punctuation { '-' } else { plain_mark(char) }
  Token { shape: :mark, text: "{mark}", start, end, is_long_dash: char is '—' | '–' }
}

// Word processors swap these marks for others as people type.
table plain_mark(char: Char) -> Char {
  '\u{2212}'               => '-'
  '\u{2018}' or '\u{2019}' => '\''
  '['                      => '('
  ']'                      => ')'
  else                     => char
}

// The tokens from `first` up to `next`.
pub data Extent { first: Int, next: Int }

// Notes where the parties' names stand, which only the register can tell.
pub fn Tokens.mark_party_names(edit self, names: [Extent]) {
  for name in names {
    for at in name.first..name.next { @all[at].is_in_party_name = true }
  }
}

// It's false everywhere until `mark_party_names` has been called.
pub fn Tokens.is_in_party_name(self, at: Int) -> Bool { @all.get(at)?.is_in_party_name else false }

// Past either end of the draft, this is empty.
pub fn Tokens.text(self, at: Int) -> Str {
  if @all.get(at) is some(token) { token.text } else { "" }
}

pub fn Tokens.has_shape(self, at: Int, shape: Shape) -> Bool { @all.get(at)?.shape == shape }

pub fn Tokens.is_any(self, at: Int, texts: [Str]) -> Bool { texts.has(@text(at)) }

pub fn Tokens.is_capitalized(self, at: Int) -> Bool {
  @has_shape(at, :word) and not @all[at].is_lower
}

pub fn Tokens.is_small(self, at: Int) -> Bool { @all.get(at)?.is_lower else false }

pub fn Tokens.is_long_dash(self, at: Int) -> Bool { @all.get(at)?.is_long_dash else false }

// Whether there's no space between this token and the one before it.
pub fn Tokens.is_attached(self, at: Int) -> Bool {
  0 < at < @all.size and @all[at - 1].end == @all[at].start
}

// The position after a phrase such as "up to", if that comes next.
pub fn Tokens.after(self, at: Int, phrase: Str) -> Int? {
  var next = at
  for word in phrase.words() {
    if @text(next) != word { return none }
    next += 1
  }

  next
}

pub fn Tokens.after_any(self, at: Int, phrases: [Str]) -> Int? {
  for phrase in phrases {
    if @after(at, phrase) is some(next) { return next }
  }

  none
}

// Whether the phrase ends just before this position.
pub fn Tokens.is_before(self, at: Int, phrase: Str) -> Bool {
  @after(at - phrase.words().list().size, phrase) is not none
}

// Steps over one of the phrases, if there's one here.
pub fn Tokens.skip(self, at: Int, phrases: [Str]) -> Int { @after_any(at, phrases) else at }

// Steps back over one of the marks, if there's one just before this position.
pub fn Tokens.skip_back(self, at: Int, marks: [Str]) -> Int {
  if @is_any(at - 1, marks) { at - 1 } else { at }
}

fn texts(draft: Str) -> Text { Tokens(draft).all.map(token => token.text).join("|") }

expect texts("Deft.No2[a]\u{a0}–\n 12") == "deft|.|no|2|(|a|)|-|12"
expect texts("one\r\n \r\n\r\ntwo") == "one|\n|two"
expect texts("defen\u{ad}dant ५ रामलाल") == "defendant|5|रामलाल"
