// Writes drafts for drawn cases, with ranges and heirs on either side, and expects the check to
// report just the people who were chosen. Whom a range takes in is worked out from a plain list.
import ../output/documents { note_paragraphs, plain_text }
import ../rules/case { Proceeding }
import ../rules/check { Finding, Verdict }
import ../rules/drawn_cases { Drawn, Member, Pick, Story, date_in, last_year, long_line }
import ../rules/english { capitalized }
import ../rules/memo { memo_on }
import ../rules/number { Side }
import ./review { Review, review }

const number_words: [Str; 20] = [
  "one", "two", "three", "four", "five", "six", "seven", "eight", "nine", "ten", "eleven", "twelve",
  "thirteen", "fourteen", "fifteen", "sixteen", "seventeen", "eighteen", "nineteen", "twenty",
]

fn in_words(serial: Int) -> Text {
  if serial <= 20 { return number_words[serial - 1] }
  if serial == 30 { return "thirty" }
  "{if serial < 30 { "twenty" } else { "thirty" }}-{number_words[serial % 10 - 1]}"
}

// As in 2(a)(i), 2 (A)(I), two (a)(i), 2/1/1, 2A(i) and 2-A(i).
type Style = brackets | capitals | words | slashes | attached | hyphened

fn spelled(member: Member, style: Style) -> Text {
  (serial, brackets) = (member.path[0], member.brackets())
  if style == :words { return "{in_words(serial)} {brackets}".trim() }
  if style == :brackets or member.path.size == 1 { return member.label() }
  (letter, rest) = (member.letter(1).upper_ascii(), brackets[3..])
  match style {
    :capitals => "{serial} {brackets.upper_ascii()}"
    :slashes => member.path.map(place => "{place}").join("/")
    :attached => "{serial}{letter}{rest}"
    else => "{serial}-{letter}{rest}"
  }
}

type Opening = plural | marked | singular | abbreviated | initial

table abbreviation(title: Str) -> Str {
  "plaintiff"  => "Pltf."
  "defendant"  => "Deft."
  "appellant"  => "Applt."
  "petitioner" => "Petr."
  else         => "Resp."
}

fn Opening.text(self, title: Str) -> Text {
  match self {
    :plural => "{title}s "
    :marked => "{capitalized(title)} Nos. "
    :singular => "{title} No."
    :abbreviated => "{abbreviation(title)} "
    :initial => title[..1].upper_ascii()
  }
}

table Dash | text: Str {
  to       | " to "
  hyphen   | "-"
  en       | " – "
  through  | " through "
  up_to    | " up to "
  wrapped  | " to\n"
}

table Link | text: Str {
  comma    | ", "
  plain    | " and "
  sign     | " & "
  also     | " as well as "
}

// A range's end is written as in "2(a) to 2(c)", "2(a) to (c)" or "D2(a) to D2(c)".
type Ending = whole | short | titled

// An item takes in `length` more lines after its first, so it's a single number if that's 0.
data Item { link: Link, from: Pick, length: Pick, dash: Dash, ending: Ending }

type Items = List<Item> where it.size <= 3

data Written { side: Side, opening: Opening, style: Style, first: Item, rest: Items }

// A reference's words, and everyone whom they take in.
data Passage { text: Text, members: List<Member> }

fn Written.passage(self, drawn: Drawn, year: Int) -> Passage {
  lines = drawn.members.filter(it => it.side == @side and it.is_listed(year))
  opening = @opening.text(drawn.case.proceeding.title(@side))
  style = if @opening == :initial and @style == :words { Style.brackets } else { @style }
  var text = copy opening, is_meant = List.filled(lines.size, false)
  for at, item in [@first] + @rest {
    low = item.from % lines.size
    high = low + item.length % (lines.size - low)
    (from, to) = (lines[low], lines[high])
    text.add("{if at == 0 { "" } else { item.link.text }}{spelled(from, style)}")
    if low < high { text.add(item.range_end(from, to, opening, style)) }

    // "A2-A-4" could begin at appellant 2 or at 2(a), and the wider reading is preferred.
    is_two_ways = at == 0
      and low < high
      and text.starts_with("{opening}{from.path[0]}-{opening}-")
      and text[opening.size + spelled(from, style).size + 1].is_digit()
    start = if is_two_ways { from.path[..1] } else { from.path[..] }
    for i, line in lines {
      if low <= i <= high or line.is_beneath(@side, start) or line.is_beneath(@side, to.path) {
        is_meant[i] = true
      }
    }
  }

  var members = List<Member>()
  for i, line in lines {
    if is_meant[i] { members.push(line) }
  }

  Passage { text, members }
}

fn Item.range_end(self, from: Member, to: Member, opening: Str, style: Style) -> Text {
  dash = @dash.text
  last = to.path.size - 1
  are_siblings =
    last > 0 and from.path.size == to.path.size and from.path[..last] == to.path[..last]
  match @ending {
    :short if are_siblings => "{dash}({to.letter(last)})"
    :titled => "{dash}{opening}{spelled(to, style)}"
    else => "{dash}{spelled(to, style)}"
  }
}

type Year = Int where 0 <= it <= last_year

fn names(finding: Finding) -> List<Text> { finding.covered.map(line => "{line.person.name}") }

fn Passage.gone(self, year: Int) -> List<Text> {
  @members.filter(it => it.is_gone(year)).map(it => it.name)
}

fn quote(finding: Finding, draft: Str) -> Text {
  draft[finding.reference.start..finding.reference.end]
}

fn expect_finding(finding: Finding, passage: Passage, year: Int) {
  expect (passage.text, names(finding)) == (passage.text, passage.members.map(it => it.name))
  expect finding.gone.map(line => "{line.person.name}") == passage.gone(year)

  // A range can also span the number of someone who joined later, or whose order was cancelled.
  expect finding.concerns.all(concern => concern is :not_yet_party(_, _) | :cancelled(_))
}

fn expect_read(drawn: Drawn, year: Int, written: Written) {
  passage = written.passage(drawn, year)
  draft = "Notice to {passage.text} shall issue."
  findings = review(drawn.case, date_in(year), draft).findings
  expect findings.map(finding => quote(finding, draft)) == [passage.text]
  expect_finding(findings[0], passage, year)
}

test "a list with ranges and heirs takes in just those who were chosen" (
  story: Story,
  year: Year,
  written: Written,
) {
  expect_read(story.drawn(), year, written)
}

test "so does one that reaches down five generations" (written: Written) {
  expect_read(long_line(), last_year, written)
}

// What stands between two references in a draft.
table Gap   | text: Str {
  sentence  | " shall pay. "
  paragraph | ".\n\n7. "
  joined    | " and "
  comma     | ", "
  against   | " against "
  clause    | " appeared; "
}

// A party is mentioned by number, or by name.
data Mention { gap: Gap, written: Written, is_by_name: Bool }

fn Mention.passage(self, drawn: Drawn, year: Int) -> Passage {
  if not @is_by_name { return @written.passage(drawn, year) }
  lines = drawn.members.filter(it => it.is_listed(year))
  party = lines[@written.first.from % lines.size]
  Passage { text: party.name, members: lines.filter(it => it.is_beneath(party.side, party.path)) }
}

type Mentions = List<Mention> where it.size <= 5

test "each reference in a longer draft is marked, and the note names all who are gone" (
  story: Story,
  year: Year,
  mentions: Mentions,
) {
  drawn = story.drawn()
  passages = mentions.map(it => it.passage(drawn, year))
  var draft = "Heard "
  for at, mention in mentions { draft.add("{passages[at].text}{mention.gap.text}") }
  checked = review(drawn.case, date_in(year), draft)
  expect checked.findings.map(it => quote(it, draft)) == passages.map(it => it.text)

  note = plain_text(note_paragraphs(memo_on(drawn.case, date_in(year)), checked))
  for at, passage in passages {
    expect_finding(checked.findings[at], passage, year)
    if passage.gone(year).is_empty() { continue }
    expect checked.pieces.any(piece => piece.text == passage.text and piece.verdict == :flagged)
    for member in passage.members.filter(it => it.is_gone(year)) {
      title = capitalized(drawn.case.proceeding.title(member.side))
      expect note.cut_text("Outstanding").0.contains("{title} {member.label()}, {member.name}, ")
    }
  }
}

test "“those who remain” of any list reads back as just the living in it" (
  story: Story,
  year: Year,
  written: Written,
) {
  drawn = story.drawn()
  passage = written.passage(drawn, year)
  point = review(drawn.case, date_in(year), passage.text).points.first() else return
  living = passage.members.filter(it => not it.is_gone(year)).map(it => it.name)
  expect (point.remainder is none) == (living.is_empty() or not point.finding.concerns.is_empty())
  findings = review(drawn.case, date_in(year), point.remainder else return).findings
  expect findings.map(it => (names(it), it.verdict())) == [(living, Verdict.clear)]
}

test "everyone in five generations is found by name" {
  drawn = long_line()
  for party in drawn.members {
    passage = Passage {
      text: party.name,
      members: drawn.members.filter(it => it.is_beneath(party.side, party.path)),
    }

    [finding] =
      review(drawn.case, date_in(last_year), party.name).findings else panic("not one reference")
    expect_finding(finding, passage, last_year)
  }
}

// What may stand between one heir's letter and the next one's.
table Beside | text: Str {
  nothing    | ""
  space      | " "
  slash      | "/"
  comma      | ","
  joined     | " and "
}

type Letters = List<(Beside, Bool)> where 1 <= it.size <= 3

test "heirs who are listed by their letters alone are all taken in" (letters: Letters) {
  // Each generation of the long line has two heirs. The third has figures in place of letters, and
  // a figure in brackets always means someone beneath the number before it.
  (drawn, generation) = (long_line(), each(1, 2, 4, 5))
  heirs = drawn.members.filter(it => it.path.size == generation + 1)
  var text = "defendants {heirs[1].label()}", chosen: List<Member> = [heirs[1]]
  for (beside, is_first) in letters {
    heir = heirs[if is_first { 0 } else { 1 }]
    text.add("{beside.text}({heir.letter(generation)})")
    chosen.push(heir)
  }

  members = drawn.members.filter(it => chosen.any(heir => it.is_beneath(heir.side, heir.path)))
  findings = review(drawn.case, date_in(last_year), "Notice to {text} shall issue.").findings
  expect findings.size == 1
  expect_finding(findings[0], Passage { text, members }, last_year)
}
