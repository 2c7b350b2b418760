// Reads an heir's number in a pasted line. Each reader returns the rest of the line too.
import ../reading/initials { short_form_at }
import ../reading/joiners { after_marker }
import ../reading/labels { number_at }
import ../reading/places { is_heir_label }
import ../reading/titles { title_at }
import ../reading/tokens { Tokens }
import ../rules/case { Proceeding }
import ../rules/number { Number, Place, place_label }

pub type HeirsNumber =
  // `initial` is that of the title before it, if it has one, as in "D3(a)" or "Defendant 3(a)".
  | whole(initial: Text?, serial: Place, branch: List<Place>)
  | last_part(label: Text)

pub fn HeirsNumber.stands_for(self, heir: Number, proceeding: Proceeding) -> Bool {
  match self {
    :whole(initial, serial, branch) => serial == heir.serial
      and branch == heir.branch
      and proceeding.title(heir.side).starts_with(initial else "")
    :last_part(label) => label == last_label(heir)
  }
}

fn last_label(heir: Number) -> Text { place_label(heir.branch.size - 1, heir.place()) }

// A number in any form that a draft may use. With nothing to close it, "12/1" or "2-B" is a door.
pub fn whole_number(written: Str, tokens: Tokens, start: Int) -> (HeirsNumber, Text)? {
  first = tokens.skip(start, ["("])
  title_end = after_title(tokens, first)
  at = after_marker(tokens, title_end)
  (_, reach) = try number_at(tokens, at, :first)

  // It's read again without the name, which would make an initial of the "A" in "3-A.Gita".
  for next in reverse at + 2..=min(reach + 2, tokens.all.size) {
    last = tokens.all[next - 1]
    end = end_of_number(written, tokens, next)
      else if last.text == ")" { end_of_separator(tokens, next) } else { continue }
    (number, after) = number_at(Tokens(written[..last.end]), at, :first) else continue
    if after == next and not number.branch.is_empty() {
      initial = if title_end > first { "{tokens.text(first)[..1]}" } else { none }
      return (:whole(initial, number.serial, number.branch), written[end..])
    }
  }

  none
}

// Steps over "Defendant" or "D-", whichever kind of case has that title.
pub fn after_title(tokens: Tokens, at: Int) -> Int {
  if title_at(tokens, at, :suit) is some(title) { return title.number_at }
  Proceeding.all.filter_map(it => short_form_at(tokens, at, it)).first()?.1 else at
}

// As in "(a)", "a." or "ii)". "(2)" is a plain figure, unless `next` is written in that way too.
pub fn last_part(written: Str, tokens: Tokens, next: Number?) -> (HeirsNumber, Text)? {
  at = tokens.skip(0, ["("])
  label = tokens.text(at)
  if label.is_empty() or is_shortened_word(tokens, at) { return none }
  end = try end_of_number(written, tokens, at + 1)
  is_in_figures = next is some(heir) and last_label(heir).to_int() is not none
  if tokens.has_shape(at, :figure) and not (at > 0 and is_in_figures) { return none }
  if is_heir_label(label) { (:last_part(label), written[end..]) } else { none }
}

// The initial of "A. Rohan", or the "p" of "p.o. Wadgaon".
fn is_shortened_word(tokens: Tokens, at: Int) -> Bool {
  if not is_letter_and_stop(tokens, at) { return false }
  tokens.is_capitalized(at)
    or (is_letter_and_stop(tokens, at + 2)
      and tokens.is_attached(at + 2)
      and not tokens.is_capitalized(at + 2))
}

fn is_letter_and_stop(tokens: Tokens, at: Int) -> Bool {
  tokens.has_shape(at, :word) and tokens.text(at).size == 1 and tokens.text(at + 1) == "."
}

// Where the rest of the line begins, if a full stop, a bracket or a tab closes a number of any
// kind. It may have several, as "(a)." does.
pub fn end_of_number(written: Str, tokens: Tokens, next: Int) -> Size? {
  var after = next
  while tokens.is_any(after, [".", ")"]) and tokens.is_attached(after) { after += 1 }
  gap = written[tokens.all[next - 1].end..tokens.all.get(next)?.start else written.size]
  if after > next or gap.has('\t') { end_of_separator(tokens, after) } else { none }
}

// A colon or a dash doesn't close a number, but goes with one that's closed, as in "3(a): Gita".
fn end_of_separator(tokens: Tokens, next: Int) -> Size {
  var after = next
  while tokens.is_any(after, [":", "-"]) { after += 1 }
  tokens.all[after - 1].end
}
