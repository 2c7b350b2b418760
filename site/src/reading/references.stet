// Finds every reference to a party in a draft.
import ../rules/case { Case, Proceeding }
import ../rules/number { Side, Span }
import ../rules/reference { Form, Reference }
import ./asides { Asides }
import ./initials { after_exhibits, short_form_at }
import ./joiners { after_marker, joiner_at }
import ./labels { number_at }
import ./letters { is_heir_before_dash }
import ./markers { changes_subject, loose_marker_at }
import ./names { names_in }
import ./quantities { is_possibly_quantity, is_surely_quantity }
import ./spans { Listing, is_decimal, numbered_list, ordinal_list }
import ./titles { Title, title_at }
import ./tokens { Tokens }

// In the order that they begin. One may be inside another, as in "defendants 1 (Ram Lal) and 2".
pub fn references_in(draft: Str, case: Case) -> List<Reference> {
  var tokens = Tokens(draft)
  names = names_in(tokens, case.register)

  // Names come first, so that a list can go on after one, as in "7, the State of Goa, and 4".
  tokens.mark_party_names(names.flat_map(name => name.extents))
  found = titled_references(tokens, case.proceeding) + names.map(name => name.reference)
  found.sorted_by(reference => reference.start)
}

// A reference whose ends are positions among the tokens. `title_end` is just after its title, and
// `far_ends` are where another would begin if the two were a range.
data Mention {
  first: Int,
  next: Int,
  title_end: Int,
  form: Form,
  spans: List<Span> = [],
  has_others: Bool = false,
  far_ends: List<Int> = [],
}

// The search goes on inside a reference, whose remarks may hold another. Each title is used once.
fn titled_references(tokens: Tokens, proceeding: Proceeding) -> List<Reference> {
  var mentions = List<Mention>(), title_ends = Set<Int>(), at = 0
  while at < tokens.all.size {
    if after_exhibits(tokens, at) is some(next) {
      at = next
      continue
    }

    if not is_already_read(tokens, at, mentions)
        and (mention_at(tokens, at, proceeding) else loose_mention(tokens, at, mentions))
          is some(mention)
        and not title_ends.has(mention.title_end) {
      title_ends.add(mention.title_end)
      add_mention(edit mentions, mention, tokens)
    }

    at += 1
  }

  mentions.map(it => Reference {
    start: tokens.all[it.first].start,
    end: tokens.all[it.next - 1].end,
    form: it.form,
    spans: it.spans,
    has_others: it.has_others,
  })
}

// Whether the token has been read as part of a number, and so begins no reference of its own.
fn is_already_read(tokens: Tokens, at: Int, mentions: [Mention]) -> Bool {
  last = mentions.last() else return false

  // As with the ordinal in "Nos. 3rd", or the "A-2" of "2A-2C".
  is_inside_list = at < last.next
    and (at == after_marker(tokens, last.title_end) or is_heir_before_dash(tokens, at))

  // A list's last letter may begin a short form too, unless it's as in "respondent 2-A 15 days".
  is_inside_list or (is_surely_quantity(tokens, at + 1) and mentions.any(it => it.next == at + 1))
}

// "D2 to D5" and "the 2nd defendant to the 5th defendant" are each one range. So is "sold by D2 to
// D5", which the words alone can't tell from them.
fn add_mention(edit mentions: List<Mention>, mention: Mention, tokens: Tokens) {
  far_ends = Asides(tokens, mention.next)
    .set_off_joiners(tokens)
    .filter(joiner => joiner.is_range)
    .map(joiner => tokens.skip(joiner.next, ["the"]))
  if mentions.find_last_where(it => continues_range(it, mention)) is some(at) {
    edit range = mentions[at]
    range.spans[range.spans.size - 1].to = mention.spans[0].to
    range.spans.extend(mention.spans[1..])
    range.next = mention.next
    range.has_others = mention.has_others
    range.far_ends = far_ends
  } else if mentions.last() is some(last) and continues_respondents(last, mention, tokens) {
    mentions[mentions.size - 1].next = mention.next
  } else {
    mentions.push(Mention { ..mention, far_ends })
  }
}

fn continues_range(before: Mention, after: Mention) -> Bool {
  if before.form != :numbered or after.form != :numbered { return false }
  if not before.far_ends.has(after.first) { return false }
  (low, high) = (before.spans[before.spans.size - 1], after.spans[0])
  low.from == low.to
    and not high.is_backwards()
    and low.to.side == high.from.side
    and low.to.sort_key() < high.from.sort_key()
}

// In a suit, "R3 to R6" is one reference too, though it has no parties to compare.
fn continues_respondents(before: Mention, after: Mention, tokens: Tokens) -> Bool {
  joiner = joiner_at(tokens, before.next) else return false
  joiner.is_range
    and joiner.next == after.first
    and [before, after].all(it => it.form == :other_title and tokens.text(it.first) == "r")
}

fn mention_at(tokens: Tokens, at: Int, proceeding: Proceeding) -> Mention? {
  if short_form_at(tokens, at, proceeding) is some((side, figure_at)) {
    if side is some(known) and is_decimal(tokens, figure_at) {
      decimals_at = figure_at + 2
      unread = Listing { spans: [Span.whole(known)], next: decimals_at + 1, is_cut_short: true }
      return numbered_mention(at, figure_at, side, unread)
    }

    listing = try numbered_list(tokens, figure_at, side else :first, false)
    return numbered_mention(at, figure_at, side, listing)
  }

  title = try title_at(tokens, ordinal_list(tokens, at, :first)?.next else at, proceeding)
  listing =
    numbers_around(tokens, at, title) else return bare_mention(tokens, at, title, proceeding)
  numbered_mention(at, title.end, title.side, listing)
}

// `side` is none for a title that the case doesn't use.
fn numbered_mention(first: Int, title_end: Int, side: Side?, listing: Listing) -> Mention {
  mention = Mention {
    first,
    next: listing.next,
    title_end,
    form: :numbered,
    spans: listing.spans,
    has_others: listing.has_others,
  }

  known = side else return Mention { ..mention, form: :other_title, spans: [] }
  if not listing.is_cut_short { return mention }
  Mention { ..mention, form: :unreadable, spans: [Span.whole(known)] }
}

// A "No." outside any list is to the side of the last numbered reference before it.
fn loose_mention(tokens: Tokens, at: Int, earlier: [Mention]) -> Mention? {
  list_at = try loose_marker_at(tokens, at)
  last = try earlier.max_by(it => (it.form != :general, it.next))
  if last.form == :general or last.next >= at { return none }
  for between in last.next..at {
    if changes_subject(tokens, between) { return none }
  }

  side = last.spans.first()?.from.side
  listing = numbered_list(tokens, list_at, side else :first, tokens.text(at) == "nos")
    else Listing { spans: [Span.whole(side else :first)], next: list_at, is_cut_short: true }
  numbered_mention(at, list_at, side, listing)
}

// The ordinals before a title, together with the numbers after it.
fn numbers_around(tokens: Tokens, at: Int, title: Title) -> Listing? {
  side = title.side else :first
  before = ordinal_list(tokens, at, side) else return numbers_after(tokens, title, side)
  if numbers_after(tokens, title, side) is some(after) {
    return Listing { ..after, spans: before.spans + after.spans }
  }

  // "6th defendants" is only the end of a list, as in "3 to 6th defendants".
  is_cut_short = title.is_plural and before.spans is [only] and only.from == only.to
  var listing = Listing { ..before, next: title.end, is_cut_short }
  listing.take_after_title(tokens, side)
  listing
}

// Without a "No.", the number may be a quantity, as in "allot the plaintiff two acres".
fn numbers_after(tokens: Tokens, title: Title, side: Side) -> Listing? {
  list_at = after_marker(tokens, title.number_at)
  (_, after_first) = try number_at(tokens, list_at, side)
  if list_at == title.number_at and is_possibly_quantity(tokens, list_at, after_first) {
    return none
  }

  numbered_list(tokens, list_at, side, title.is_plural)
}

// A title with no number that could be read stands for its whole side.
fn bare_mention(tokens: Tokens, at: Int, title: Title, proceeding: Proceeding) -> Mention? {
  side = try title.side
  list_at = after_marker(tokens, title.number_at)

  // In "defendant D2", the short form is the reference.
  if short_form_at(tokens, list_at, proceeding) is some((short_side, figure_at))
      and short_side == side
      and numbered_list(tokens, figure_at, side, false) is not none {
    return none
  }

  mention = Mention {
    first: at,
    next: title.end,
    title_end: title.end,
    form: :general,
    spans: [Span.whole(side)],
  }

  // "Defendant No. __" promises a number, and "the defendant no longer" doesn't.
  is_idiom = tokens.text(list_at - 1) == "no" and tokens.has_shape(list_at, :word)
  if list_at == title.number_at or is_idiom { return mention }
  Mention { ..mention, next: list_at, form: :unreadable }
}
