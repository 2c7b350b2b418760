// Finds every reference to a party in a draft.
import ../rules/case { Case, Proceeding }
import ../rules/number { Side, Span }
import ../rules/reference { Form, Reference }
import ./names { named_references }
import ./numerals { is_unit }
import ./spans {
  Listing, after_marker, list_words, number_at, numbered_list, ordinal_list, range_words,
}
import ./tokens { Tokens }

// In the order that they begin. One may be inside another, as in "defendants 1 (Ram Lal) and 2".
pub fn references_in(draft: Str, case: Case) -> List<Reference> {
  tokens = Tokens(draft)
  found = titled_references(tokens, case.proceeding) + named_references(tokens, case.register)
  found.sorted_by(reference => reference.start)
}

// A reference whose ends are positions among the tokens. The search goes on from `resume`, which
// is just after its title, so that it also finds a reference inside this one.
data Mention { first: Int, next: Int, resume: Int, form: Form, spans: List<Span> = [] }

fn titled_references(tokens: Tokens, proceeding: Proceeding) -> List<Reference> {
  var mentions = List<Mention>(), at = 0
  while at < tokens.all.size {
    if after_exhibits(tokens, at) is some(next) {
      at = next
    } else if (full_mention(tokens, at, proceeding) else short_mention(tokens, at, proceeding))
        is some(mention) {
      at = mention.resume
      add_mention(edit mentions, mention, tokens)
    } else {
      at += 1
    }
  }

  mentions.map(it => Reference {
    start: tokens.all[it.first].start,
    end: tokens.all[it.next - 1].end,
    form: it.form,
    spans: it.spans,
  })
}

// "D2 to D5" and "the 2nd defendant to the 5th defendant" are each one range. So is "sold by D2 to
// D5", which the words alone can't tell from them.
fn add_mention(edit mentions: List<Mention>, mention: Mention, tokens: Tokens) {
  if mentions.last() is some(last) and continues_range(last, mention, tokens) {
    edit range = mentions[mentions.size - 1]
    range.spans[range.spans.size - 1].to = mention.spans[0].to
    range.spans.extend(mention.spans[1..])
    range.next = mention.next
  } else {
    mentions.push(mention)
  }
}

fn continues_range(before: Mention, after: Mention, tokens: Tokens) -> Bool {
  if before.form != :numbered or after.form != :numbered { return false }
  between = tokens.after_any(before.next, range_words) else return false
  (low, high) = (before.spans[before.spans.size - 1], after.spans[0])
  tokens.skip(between, ["the"]) == after.first
    and low.from == low.to
    and not high.is_backwards()
    and low.to.side == high.from.side
    and low.to.sort_key() < high.from.sort_key()
}

table title_for(word: Str) -> Str? {
  "plaintiff" or "plantiff" or "plaintif" or "pltf" or "pltff" or "plff" or "plf" => "plaintiff"
  "defendant" or "defendent" or "deft" or "defdt" or "dft" or "def" => "defendant"
  "appellant" or "applt" => "appellant"
  "petitioner" or "petr" => "petitioner"
  "respondent" or "respondant" or "respdt" or "resp" => "respondent"
  else                   => none
}

// `side` is none for a title that this case doesn't use, such as "respondent" in a suit.
data Title { side: Side?, is_plural: Bool, end: Int, number_at: Int }

fn title_at(tokens: Tokens, at: Int, proceeding: Proceeding) -> Title? {
  word = tokens.text(at)
  singular = word.strip_suffix("s") else word
  title = try title_for(singular)
  end = tokens.skip(at + 1, ["( s )"])

  // After a whole word, a full stop ends the sentence, and a number begins the next paragraph.
  is_abbreviated = singular.size + 1 < title.size or tokens.is_attached(end + 1)
  after_stop = if is_abbreviated { tokens.skip(end, ["."]) } else { end }
  Title {
    side: Side.all.first_where(side => proceeding.title(side) == title),
    is_plural: singular != word or end > at + 1,
    end,
    number_at: tokens.skip(after_stop, [": -", "-", ":", "herein", "bearing"]),
  }
}

// A title, with any ordinals before it and any numbers after it.
fn full_mention(tokens: Tokens, at: Int, proceeding: Proceeding) -> Mention? {
  title_position = ordinal_list(tokens, at, :first)?.next else at
  title = try title_at(tokens, title_position, proceeding)
  side = title.side else :first
  before = ordinal_list(tokens, at, side)
  after = numbers_after(tokens, title, side)
  mention = Mention {
    first: at,
    next: after?.next else title.end,
    resume: title.end,
    form: :general,
  }

  if before is not none or after is not none {
    if title.side is none { return Mention { ..mention, form: :other_title } }
    return Mention {
      ..mention,
      form: :numbered,
      spans: (before?.spans else []) + (after?.spans else []),
    }
  }

  // In "defendant D2", the short form is the reference.
  list_at = after_marker(tokens, title.number_at)
  short_side = short_mention(tokens, list_at, proceeding).map(short => short.spans[0].from.side)
  if title.side is none or short_side == side { return none }
  if list_at > title.number_at and promises_number(tokens, list_at) {
    return Mention { ..mention, next: list_at, form: :unreadable, spans: [Span.whole(side)] }
  }

  Mention { ..mention, spans: [Span.whole(side)] }
}

// Without a "No.", the number may be a quantity, as in "allot the plaintiff two acres".
fn numbers_after(tokens: Tokens, title: Title, side: Side) -> Listing? {
  list_at = after_marker(tokens, title.number_at)
  (_, after_first) = try number_at(tokens, list_at, side)
  if list_at == title.number_at and is_unit(tokens, after_first) { return none }
  numbered_list(
    tokens,
    list_at,
    side,
    title.is_plural or tokens.is_any(title.number_at, ["nos", "numbers"]),
  )
}

// "Defendant No. __" does, and "the defendant no longer" doesn't.
fn promises_number(tokens: Tokens, after_marker: Int) -> Bool {
  tokens.text(after_marker - 1) != "no" or not tokens.has_shape(after_marker, :word)
}

// A side's initial and a number, as in "D2" or "P-1(a)".
fn short_mention(tokens: Tokens, at: Int, proceeding: Proceeding) -> Mention? {
  figure_at = try after_initial(tokens, at)
  side = try Side.all.first_where(side => proceeding.title(side).starts_with(tokens.text(at)))
  if is_in_citation(tokens, at) { return none }
  listing = try numbered_list(tokens, figure_at, side, false)
  Mention {
    first: at,
    next: listing.next,
    resume: figure_at,
    form: :numbered,
    spans: listing.spans,
  }
}

// Where the figure is, if there's a letter and a figure here. A small letter has to touch it, since
// "p. 12" is a page.
fn after_initial(tokens: Tokens, at: Int) -> Int? {
  if not tokens.has_shape(at, :word) or tokens.text(at).size != 1 { return none }
  figure_at = if tokens.is_capitalized(at) { tokens.skip(at + 1, ["-", "."]) } else { at + 1 }
  is_marked = tokens.is_capitalized(at) or tokens.is_attached(figure_at)
  if is_marked and tokens.has_shape(figure_at, :figure) { figure_at } else { none }
}

// The last letter of "I.A. 7" or "C.R.P. 12", or the rule in "O.22 R.4".
fn is_in_citation(tokens: Tokens, at: Int) -> Bool {
  follows_initial = tokens.text(at - 1) == "."
    and tokens.is_attached(at)
    and tokens.has_shape(at - 2, :word)
    and tokens.text(at - 2).size == 1
  follows_initial
    or (tokens.text(at) == "r" and tokens.is_any(at - 2, ["o", "order"]))
    or (tokens.text(at) == "r" and tokens.after(at - 3, "o .") is not none)
}

// Exhibits are marked as parties are, as in "Ex. D2" and "Exs. P1 to P4 and D3". Only a plural
// carries on past a comma, since "on Ex. D1, D2 has signed" is about a party.
fn after_exhibits(tokens: Tokens, at: Int) -> Int? {
  is_plural = tokens.is_any(at, ["exs", "exts", "exhs", "exhibits", "annexures"])
  if not is_plural and not tokens.is_any(at, ["ex", "ext", "exh", "exhibit", "annexure"]) {
    return none
  }

  start = after_marker(tokens, tokens.skip(at + 1, [".", "-"]))
  var end = try after_initial(tokens, start) + 1
  loop {
    joined = tokens.after_any(end, range_words)
      else (if is_plural { tokens.after_any(end, list_words) } else { none })
    next = joined else return end
    end = (after_initial(tokens, next) else return end) + 1
  }
}
