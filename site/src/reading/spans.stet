// Reads a list of party numbers, such as "1, 2(a) to (c) and 5". Where the words could be read two
// ways, it takes the one that covers more parties, since a needless flag costs less than a missed
// one.
import ../rules/number { Number, Side, Span, last_place }
import ./asides { Asides, may_be_in_name }
import ./blank_lines { joiner_across_blank_line }
import ./endings { after_others, open_endings }
import ./joiners { Joiner, after_marker, joiner_at }
import ./labels { later_number, number_at, ordinal_number, range_of_heirs }
import ./letters { is_citation, is_initial }
import ./numerals {
  after_thousands, cardinal, is_joined_to_figure, is_longer_figure, is_paragraph_number, is_roman,
  ordinal,
}
import ./places { is_lettered }
import ./quantities { is_date_or_sum, is_probably_quantity, is_unit }
import ./titles { is_title }
import ./tokens { Tokens }

// `next` is the position after the list. One that's cut short ends in something unreadable.
pub data Listing {
  spans: List<Span>,
  next: Int,
  is_cut_short: Bool = false,
  has_others: Bool = false,
}

// The list that follows a title.
pub fn numbered_list(tokens: Tokens, at: Int, side: Side, is_plural: Bool) -> Listing? {
  if is_longer_figure(tokens, at) { return none }
  (first, after_first) = try number_at(tokens, at, side)
  var listing = Listing { spans: [Span.only(first)], next: after_ending(tokens, after_first) }
  listing.take_rest(tokens, side, is_plural)
  listing
}

fn Listing.take_rest(edit self, tokens: Tokens, side: Side, is_plural: Bool) {
  loop {
    @take_range_of_heirs(tokens)
    if not @take_item(tokens, side, is_plural) { break }
    if @has_others { return }
  }

  @take_ending(tokens, side)
}

fn Listing.take_item(edit self, tokens: Tokens, side: Side, is_plural: Bool) -> Bool {
  for at in Asides(tokens, @next).stops {
    if @take_others(tokens, [at], side) or @take_number(tokens, at, is_plural) { return true }
  }

  false
}

// What goes on from "the 3rd defendant", such as "to the 6th", "onwards" or "and others".
pub fn Listing.take_after_title(edit self, tokens: Tokens, side: Side) {
  asides = Asides(tokens, @next)
  if asides.set_off_joiners(tokens).any(joiner => joiner.is_range) {
    @take_rest(tokens, side, false)
  } else if not @take_others(tokens, asides.stops, side) {
    @take_ending(tokens, side)
  }
}

fn Listing.last(self) -> Span { @spans[@spans.size - 1] }

// A range is never shortened by a second end, as in "paid by defendants 1 to 5 to two buyers".
fn Listing.join(edit self, joiner: Joiner, number: Number, next: Int) {
  edit last = @spans[@spans.size - 1]
  if joiner.is_range and last.from == last.to {
    last.to = number
  } else {
    @spans.push(Span.only(number))
  }

  @next = next
}

fn Listing.take_range_of_heirs(edit self, tokens: Tokens) {
  last = copy @last()
  (heirs, next) = range_of_heirs(tokens, @next, last.to) else return
  @spans[@spans.size - 1] = if last.from == last.to { heirs } else { Span { ..last, to: heirs.to } }
  @next = next
}

// Takes in the end of a range or another item, if one follows `at`. After a singular title, "3, 5
// acres" is one party and an area.
fn Listing.take_number(edit self, tokens: Tokens, at: Int, is_plural: Bool) -> Bool {
  joiner = if at == @next and @runs_on(tokens, is_plural) {
    Joiner { is_range: false, next: tokens.skip(at, ["/"]) }
  } else {
    joiner_at(tokens, at) else return false
  }

  (start, number, next) = number_after(tokens, joiner, @last().to) else return false
  if is_never_party(tokens, start, joiner) { return false }

  // After "2(a)", "S. 6" is a section. After "2A", its S may be an heir who ends a sentence.
  is_section =
    tokens.after_any(start, ["s .", "ss .", "o ."]) is not none and is_citation(tokens, start)
  if is_section and tokens.text(@next - 1) == ")" { return false }
  if joiner.is_range or not joiner.has_conjunction {
    // Orders speak of a sale "to one Ram Lal".
    if tokens.text(start) == "one"
        and may_be_in_name(tokens, start + 1)
        and not is_citation(tokens, start + 1) {
      return false
    }
  }

  if not (is_plural or joiner.is_range or joiner.has_conjunction) {
    if is_unit(tokens, next) or tokens.text(at) == ";" { return false }
  }

  @join(joiner, number, after_ending(tokens, next))
  true
}

// Whether an item may come next with no joiner. After a plural title, a comma may have been left
// out, and so it may between heirs, as in "2(a)(b)" or "2A/B".
fn Listing.runs_on(self, tokens: Tokens, is_plural: Bool) -> Bool {
  is_heir = not @last().to.branch.is_empty()
  if tokens.has_shape(@next, :figure) {
    is_after_letter = is_heir and tokens.has_shape(@next - 1, :word)
    return is_plural and not (is_after_letter and is_probably_quantity(tokens, @next))
  }

  at = tokens.skip(@next, ["/"])
  tokens.text(at) == "("
    or (is_heir and at > @next and (tokens.has_shape(at, :word) or is_lettered(tokens, at)))
}

// The number that a joiner leads to, between its start and the position after it. A range may end
// in any ordinal, as in "3 to the sixth".
fn number_after(tokens: Tokens, joiner: Joiner, previous: Number) -> (Int, Number, Int)? {
  ordinal_at = tokens.skip(joiner.next, ["the"])
  if joiner.is_range and ordinal_number(tokens, ordinal_at, previous.side) is some((number, next)) {
    return (ordinal_at, number, next)
  }

  start = after_marker(tokens, joiner.next)
  (number, next) = try later_number(tokens, start, previous)
  (start, number, next)
}

// The "th" of "3 and 4th" goes with its figure.
fn after_ending(tokens: Tokens, at: Int) -> Int {
  if tokens.is_attached(at) and ordinal(tokens, at - 1)?.1 == at + 1 { at + 1 } else { at }
}

// Whether the number here is no part of the list, even after "and".
fn is_never_party(tokens: Tokens, at: Int, joiner: Joiner) -> Bool {
  // The ordinals of "to 2nd plaintiff" have a title of their own.
  if ordinal_list(tokens, at, :first) is some(list) and is_title(tokens, list.next) { return true }
  if is_date_or_sum(tokens, at) { return true }
  if joiner.is_range { return false }

  // A party's name may begin as "K. R. Rao" or "Five Star Traders" does.
  if tokens.has_shape(at, :word) and [at, at + 1].all(it => tokens.is_in_party_name(it)) {
    return true
  }

  // "And 4,500" is a sum, but "1,4,120" and "Nos.4,120" are lists.
  is_longer_figure(tokens, at)
    or (at == joiner.next and joiner.is_worded(tokens) and after_thousands(tokens, at) is not none)
}

// "And others" could be anyone on the side, however many it says there are.
fn Listing.take_others(edit self, tokens: Tokens, starts: [Int], side: Side) -> Bool {
  @next = starts.filter_map(at => after_others(tokens, at)).first() else return false
  @spans.push(Span.whole(side))
  @has_others = true
  true
}

fn Listing.take_ending(edit self, tokens: Tokens, side: Side) {
  asides = Asides(tokens, @next)
  starts = asides.stops.map(at => tokens.skip(at, [","]))
  if starts.filter_map(at => tokens.after_any(at, open_endings)).first() is some(next) {
    @spans[@spans.size - 1].to = Number { side, serial: last_place }
    @next = next
    _ = @take_others(tokens, Asides(tokens, @next).stops, side)
  } else if asides.set_off_joiners(tokens).first_where(it => breaks_off(tokens, it))
      is some(joiner) {
    @is_cut_short = true
    @next = joiner.next
  } else if has_decimal_part(tokens, @next - 1)
      or goes_on_after_blank_line(tokens, @next, @last().to) {
    @is_cut_short = true
  }
}

// What's typed where a number has yet to be filled in.
const blanks: [Str; 5] = [". .", "…", "?", "( )", "( _"]

// Whether a list goes on to a blank, or to a number such as IV, (4) or 2.1. A range also breaks off
// at "the last", or at a paragraph's end.
fn breaks_off(tokens: Tokens, joiner: Joiner) -> Bool {
  at = after_marker(tokens, joiner.next)
  if tokens.text(at) == "_" or is_roman(tokens, at) or is_decimal(tokens, at) { return true }
  if tokens.text(at - 1) == "to" and tokens.has_shape(at, :blank_line) { return true }
  if joiner.is_range and tokens.after_any(at, ["last", "the last"]) is not none { return true }

  // After only a comma, these may begin the next clause.
  is_bracketed = tokens.text(at) == "("
    and tokens.has_shape(at + 1, :figure)
    and tokens.text(at + 2) == ")"
    and not tokens.all[at].begins_line
  (joiner.is_range or joiner.is_worded(tokens))
    and (is_bracketed or tokens.after_any(at, blanks) is not none)
}

// Some courts number heirs as 2.1, which isn't read. "D.3" and "Rs.500" are no such numbers.
pub fn is_decimal(tokens: Tokens, at: Int) -> Bool {
  cardinal(tokens, at) is not none and has_decimal_part(tokens, at)
}

// Whether a number that ends with this token goes on as 2.1 does, and isn't a date, a sum or a
// measure.
fn has_decimal_part(tokens: Tokens, at: Int) -> Bool {
  decimals_at = at + 2
  tokens.text(at + 1) == "."
    and is_joined_to_figure(tokens, at)
    and not is_date_or_sum(tokens, at)
    and not is_unit(tokens, decimals_at + 1)
}

fn goes_on_after_blank_line(tokens: Tokens, at: Int, previous: Number) -> Bool {
  joiner = joiner_across_blank_line(tokens, at) else return false
  start = joiner.next
  if is_paragraph_number(tokens, start) or is_date_or_sum(tokens, start) { return false }
  number_after(tokens, joiner, previous) is not none
    or (joiner.is_range and (is_title(tokens, start) or is_initial(tokens, start)))
}

// The list that comes before a title, as in "the 2nd, 4th and sixth to ninth defendants".
pub fn ordinal_list(tokens: Tokens, at: Int, side: Side) -> Listing? {
  (first, after_first) = try ordinal_number(tokens, at, side)
  var listing = Listing { spans: [Span.only(first)], next: after_first }
  loop {
    joiner = joiner_across_blank_line(tokens, listing.next)
      else (Asides(tokens, listing.next).set_off_joiners(tokens).last() else break)
    (number, next) = ordinal_number(tokens, tokens.skip(joiner.next, ["the"]), side) else break
    listing.join(joiner, number, next)
  }

  listing
}
