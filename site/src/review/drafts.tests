// Writes drafts about parties who are chosen first, and expects the check to find just those. They
// are for the example suit, where defendants 2, 4 and 5 are gone.
import ../reading/drawn_lists { Link, Party, is_about }
import ../rules/case { Case, Proceeding }
import ../rules/check { Concern, Verdict }
import ../rules/english { listed }
import ../rules/example { example_case }
import ../rules/fixtures { defendant }
import ../rules/heading { Line }
import ./checking { reviewed }

table Opening | text: Str {
  singular    | "Defendant No."
  bare        | "defendant "
  plural      | "Defendants "
  short       | "D"
  stopped     | "D."
}

type Style = figure | word | marked | named

data Item { link: Link, party: Party, style: Style }

fn Item.text(self) -> Text {
  number = match @style {
    :figure => "{@party.figure}"
    :word => "{@party.word}"
    :marked => "No.{@party.figure}"
    :named => "{@party.figure} (since served)"
  }

  "{@link.text}{number}"
}

type Items = List<Item> where it.size <= 4

data Written { opening: Opening, first: Party, rest: Items }

fn Written.text(self) -> Text {
  "{@opening.text}{@first.figure}{@rest.map(item => item.text()).join("")}"
}

fn Written.parties(self) -> List<Party> { [@first] + @rest.map(item => item.party) }

fn is_one_reference(draft: Str, parties: [Party]) -> Bool {
  reviewed(draft).findings is [only] and is_about(only, parties)
}

test "a list takes in everyone who is written in it" (list: Written) {
  expect is_one_reference("{list.text()} shall pay.", list.parties())
}

test "a list of ordinals does too" (first: Party, rest: Items, has_articles: Bool) {
  article = if has_articles { "the " } else { "" }
  later = rest.map(item => "{item.link.text}{article}{item.party.ordinal}").join("")
  parties = [first] + rest.map(item => item.party)
  expect is_one_reference("The {first.ordinal}{later} defendant shall pay.", parties)
}

test "capitals leave nobody out of either" (list: Written, has_articles: Bool) {
  article = if has_articles { "the " } else { "" }
  later = list.rest.map(item => "{item.link.text}{article}{item.party.ordinal}").join("")
  for words in [list.text(), "The {list.first.ordinal}{later} defendant"] {
    expect (words, is_one_reference("{words.upper_ascii()} shall pay.", list.parties()))
      == (words, true)
  }
}

test "after a conjunction, a number is a party whatever word follows" (list: Written, last: Item) {
  if not last.link.is_conjunction { return }
  for following in [
    "share the well", "acres away", "per their counsel", "other than as heirs", "Ram Lal",
    "may appeal", "May appeal", "MAY APPEAL", "march on", "Jan Mohammad", "rupees 500 each",
    "Rs. 500 each",
  ] {
    draft = "{list.text()}{last.text()} {following}."
    expect is_one_reference(draft, list.parties() + [last.party])
  }
}

test "a date, a percentage or a sum is never a party" (list: Written, link: Link) {
  for figure in [
    "4.05.2020", "4/5/20", "4-5-2020", "4 March 2020", "4th May", "4th day of Sept., 2020", "4%",
    "4.5 %", "4 per cent", "four percent", "4,000", "4,50,000", "50,000", "4 lakh", "400/-",
    "four thousand", "400 rupees",
  ] {
    expect is_one_reference("{list.text()}{link.text}{figure} and so on.", list.parties())
  }
}

fn other_people(count: u16) -> List<Text> {
  var qualified: List<Text> = ["et al.", "and the {count} others", "& all the three others"]
  for link in ["and", "&", "along with"] {
    for word in ["the", "all", "all the", "some", "several", "many", "certain", "a few"] {
      qualified.push("{link} {word} others")
    }
  }

  qualified + [
    "and others", "and another", "& Anr.", "and {count} others", "& {count} Ors.", "and one other",
    "and three others", "and twenty-one others", "and one hundred and five others",
    "and 1,200 others", "and two thousand others", "together with three others",
  ]
}

test "however many others there are, they could be anyone" (list: Written, count: u16) {
  for others in other_people(count) {
    for gap in [" ", ", "] {
      expect is_one_reference("{list.text()}{gap}{others} are absent.", Party.all)
      expect is_one_reference("The {list.first.ordinal} defendant{gap}{others} left.", Party.all)
    }
  }
}

fn Party.on_record(self) -> List<Text> {
  if self == :ramrao { return ["2(a)", "2(b)(i)", "2(b)(ii)", "2(c)"] }
  if @is_gone { [] } else { ["{@figure}"] }
}

fn remainders(draft: Str) -> List<Text> {
  reviewed(draft).points.filter_map(point => point.remainder)
}

test "“those who remain” has only people whom the words point to" (list: Written) {
  parties = list.parties()
  living = Party.all.filter(party => parties.has(party)).flat_map(party => party.on_record())
  said = remainders("{list.text()} shall pay.")
  if living.is_empty() or parties.all(party => not party.is_gone) {
    expect said.is_empty()
  } else {
    expect said.map(words => "{words.cut(' ').1 else ""}") == [listed(living)]
  }

  for others in other_people(2) {
    expect remainders("{list.text()} {others} shall pay.").is_empty()
  }
}

test "however a reference is put together, “and others” leaves it unknown who remains" {
  words = each(
    "Defendants 3 to 6",
    "The 3rd and 4th defendants",
    "The 3rd defendant to the 6th defendant",
    "D3 to D6",
    "D1 is served, but Nos. 3 to 6",
    "Defendants 3 and 4, Ram Lal,",
    "Defendants 1 onwards",
    "Defendants 3 onwards",
  )
  expect remainders("{words} shall pay.").size == 1
  for others in other_people(2) { expect remainders("{words} {others} shall pay.").is_empty() }
}

table Lead  | text: Str {
  comma     | ", "
  semicolon | "; "
  joined    | " and "
  contrary  | ", but "
  meanwhile | " while "
}

// What may come between a reference and a later "No.", and whether that's still a defendant's.
table Between | text: Str                                         | keeps_side: Bool {
  served      | " appeared"                                       | true
  wrapped     | " appeared\nin person"                            | true
  denial      | " had no objection, and no one else came"         | true
  figures     | " has no 7/12 extract, and no 4% interest is due" | true
  answer      | " said no. It is recorded"                        | true
  general     | " met the plaintiffs"                             | true
  stray       | " appeared. No.1 did not, nor No.3 in person"     | true
  paragraph   | " appeared.\n\nCosts are due"                     | false
  land        | " sold Gat No. 88"                                | false
  plot        | " sold plot no. A-12"                             | false
  petition    | " filed I.A. No. IV"                              | false
  exhibit     | " signed Exhibit No. D2"                          | false
}

data Clause { between: Between, lead: Lead, first: Party, second: Party? }

fn Clause.parties(self) -> List<Party> {
  if @second is some(second) { [@first, second] } else { [@first] }
}

fn Clause.text(self) -> Text {
  numbers = @parties().map(party => "{party.figure}").join(" and ")
  "{@between.text}{@lead.text}{if @second is none { "No." } else { "Nos. " }}{numbers}"
}

type Clauses = List<Clause> where it.size <= 4

test "each later “No.” is a defendant's, until something else comes between" (
  list: Written,
  clauses: Clauses,
) {
  draft = "Plaintiff No.2 says {list.text()}{clauses.map(it => it.text()).join("")} did not."
  followed = clauses[..clauses.find_where(it => not it.between.keeps_side) else clauses.size]
  expected = [list.parties()] + followed.map(clause => clause.parties())
  found = reviewed(draft).findings.filter(finding => finding.reference.form != :general)
  expect found.size == 1 + expected.size
  for at, parties in expected { expect is_about(found[at + 1], parties) }
}

// Each reference's verdict, with everyone whom it covers and anything else that's wrong with it.
fn outcomes(draft: Str, proceeding: Proceeding) -> List<(Verdict, List<Line>, List<Concern>)> {
  reviewed(draft, case: Case { ..example_case(), proceeding }).findings
    .map(finding => (finding.verdict(), finding.covered, finding.concerns))
}

test "R4 is checked just as “respondent No.4” is, in any kind of case" (
  proceeding: Proceeding,
  first: Party,
  rest: Items,
) {
  numbers = "{first.figure}{rest.map(item => item.text()).join("")}"
  for before in ["", "Heard. ", "ORDER\n\n", "By this order, ", "The order against ", "s/o Ram, "] {
    expected = outcomes("{before}respondent No.{numbers} is absent.", proceeding)
    expect expected.size == 1
    for short in ["R", "R-", "R.", "r"] {
      expect outcomes("{before}{short}{numbers} is absent.", proceeding) == expected
    }
  }
}

// How one end of a range is written, with `before` and `after` around its number.
table End       | before: Str       | after: Str {
  titled        | "defendant No."   | ""
  short         | "D"               | ""
  stopped       | "D."              | ""
  abbreviated   | "Deft."           | ""
  ordinal       | "the "            | " defendant"
  titled_ending | "defendant Nos. " | ""
  figure        | ""                | ""
  word          | ""                | ""
  marked        | "No. "            | ""
  bare_ordinal  | ""                | ""
  with_article  | "the "            | ""
}

fn End.text(self, party: Party) -> Text {
  number = match self {
    :ordinal | :bare_ordinal | :with_article => "{party.ordinal}"
    :titled_ending => "{party.figure}{["st", "nd", "rd", "th", "th", "th"][Int(party)]}"
    :word => "{party.word}"
    else => "{party.figure}"
  }

  "{@before}{number}{@after}"
}

const remarks: [Str; 5] = ["", " (since served)", ", Smt. Devi Bai,", " herein", " (son of P2)"]

// Whether the first reference is about just these, and the only other is the one in the remark.
fn is_read_past(remark: Str, draft: Str, parties: [Party]) -> Bool {
  found = reviewed(draft).findings
  is_about(found.first() else return false, parties)
    and found[1..].flat_map(it => it.covered.map(line => "{line.person.name}"))
      == if remark.contains("P2") { ["Mahadev Patil"] } else { [] }
}

test "a range takes in all between its ends, however each is written and whatever is said of it" (
  low: Party,
  high: Party,
  far: End,
) {
  if Int(low) >= Int(high) { return }
  between = Party.all.filter(party => Int(low) <= Int(party) <= Int(high))
  for remark in remarks {
    for near in [End.titled, :short, :stopped, :abbreviated, :ordinal, :titled_ending] {
      draft = "Notice to {near.text(low)}{remark} to {far.text(high)} shall issue."
      expect (draft, is_read_past(remark, draft, between)) == (draft, true)
    }

    expect is_read_past(remark, "The {low.ordinal}{remark} to {high.ordinal} defendants", between)
    expect is_read_past(remark, "Defendants {low.figure}{remark} onwards", Party.all[Int(low)..])
  }
}

test "a list of ordinals keeps everyone, whatever is said of each" (first: Party, rest: Items) {
  if rest.is_empty() { return }
  later = rest.map(item => "{item.link.text}{item.party.ordinal}").join("")
  parties = [first] + rest.map(item => item.party)
  for remark in remarks {
    link = if rest[0].link.text.starts_with(",") { remark.trim_suffix(",") } else { remark }
    expect is_read_past(remark, "The {first.ordinal}{link}{later} defendants", parties)
  }
}

test "if only its last number is an ordinal, a list still reports whoever is gone" (
  first: Party,
  link: Link,
  last: Party,
) {
  for joiner in [link.text, " to "] {
    [found] =
      reviewed("The {first.figure}{joiner}{last.ordinal} defendants").findings else panic("not one")
    expect [first, last].all(
      party => not party.is_gone or found.gone.any(line => line.number.label() == party.figure)
    )
  }
}

// Whether each of these who's gone is reported, by some reference.
fn reports_the_gone(draft: Str, parties: [Party]) -> Bool {
  gone = reviewed(draft).findings.flat_map(finding => finding.gone.map(line => line.number))
  parties.all(party => not party.is_gone or gone.has(defendant(Int(party) + 1)))
}

// The words, once for each of their spaces with a blank line in its place.
fn with_each_break(words: Str) -> List<Text> {
  var broken = List<Text>()
  for at, byte in words.bytes {
    if byte == ' ' { broken.push("{words[..at]}\n\n{words[at + 1..]}") }
  }

  broken
}

test "wherever a blank line falls in a list, whoever is gone is still reported" (list: Written) {
  if list.opening is :short | :stopped { return }
  for broken in with_each_break(list.text()) {
    expect (broken, reports_the_gone("{broken} shall pay.", list.parties())) == (broken, true)
  }
}

test "so are they in a list of ordinals" (first: Party, rest: Items) {
  later = rest.map(item => "{item.link.text}the {item.party.ordinal}").join("")
  for broken in with_each_break("The {first.ordinal}{later} defendant") {
    expect (broken, reports_the_gone(broken, [first] + rest.map(it => it.party))) == (broken, true)
  }
}

test "so are they in a range" (near: End, far: End) {
  if near is not :titled | :short | :stopped | :ordinal { return }
  for dash in ["to", "through", "-"] {
    // "Defendant - 6" is one defendant, so a dash after a title doesn't begin a range.
    if near == :ordinal and dash == "-" { continue }
    for broken in with_each_break("{near.text(:kamala)} {dash} {far.text(:bank)}") {
      expect (broken, reports_the_gone("{broken} shall pay.", [:tahsildar, :yusuf]))
        == (broken, true)
    }
  }
}

test "a list that goes on to something unreadable could mean anyone" (list: Written) {
  for joiner in [" to ", " and ", " as well as No. "] {
    for gap in ["___", "...", "…", "[ ]", "(___)", "?", "IV", "3.1", "(6)"] {
      draft = "{list.text()}{joiner}{gap} shall pay."
      expect (draft, reports_the_gone(draft, Party.all)) == (draft, true)
    }
  }
}

test "a title with a quantity or the next paragraph after it means the whole side" (count: Party) {
  title = each("defendants", "defendant")
  quantities: List<Text> = [
    "last opportunity", "final chance", "more hearings", "further adjournments", "opportunities",
    "times", "copies", "each", "clear weeks", "acres",
  ]
  var following = quantities.flat_map(it => [" {count.word} {it}", " {count.figure} {it}"])
  following.push(" {count.word} by {count.word}")
  for part in ["half", "third", "thirds", "fifth", "sixths", "twelfth", "twenty-fourth"] {
    following += [" {count.word}-{part} share", " {count.word} {part} of it"]
  }

  for end in ["", ":", ":-", " herein"] {
    following += ["{end}\n{count.figure}. Costs", "{end}\r\n  {count.figure}) that costs"]
  }

  for words in following {
    expect (words, is_one_reference("Give the {title}{words} follow.", Party.all)) == (words, true)
  }
}

test "but a word that only might begin a quantity leaves a party's number as it is" (party: Party) {
  words = each("further submits", "last appeared", "first filed", "shares it", "by seven deeds")
  expect is_one_reference("Defendant {party.figure} {words}.", [party])
}

test "a party who's gone is reported whatever is in brackets after the number" (party: Party) {
  for number in [party.figure, party.word] {
    for bracket in ["\n(a) by post", "\n(1) by post", "\r\n\t(c) by post", " (a minor)", " (LR)"] {
      expect (bracket, reports_the_gone("Serve defendant {number}{bracket}", [party]))
        == (bracket, true)
    }
  }

  expect is_one_reference("Defendant {party.word} ({party.figure}) shall pay.", [party])
}

// One exhibit of the plaintiffs or the defendants, or a range of them.
data Exhibits { is_defendants: Bool, is_range: Bool }

fn Exhibits.text(self) -> Text {
  letter = if @is_defendants { "D" } else { "P" }
  if @is_range { "{letter}4 to {letter}-5" } else { "{letter}4" }
}

type MoreExhibits = List<Exhibits> where it.size <= 2

test "exhibits are never parties, and those who are given them always are" (
  earlier: MoreExhibits,
  last: Exhibits,
  first: Party,
  rest: Items,
) {
  marks = (earlier + [last]).map(it => it.text()).join(" and ")
  exhibits = "{if earlier.is_empty() { "Ex." } else { "Exs." }} {marks}"
  expect reviewed("Supply {exhibits}.").findings.is_empty()

  // "Ex. D4 to D5" is a range of exhibits, whoever was meant.
  if last.is_defendants and not last.is_range { return }
  list = Written { opening: :short, first, rest }
  expect is_one_reference("Supply {exhibits} to {list.text()}.", list.parties())
}

// One of several short forms in a row. `is_range` puts "to" before it, in place of the link.
data Short { link: Link, is_range: Bool, is_plaintiff: Bool, party: Party, is_heir: Bool }

fn Short.text(self, stop: Str) -> Text {
  "{if @is_range { " to " } else { @link.text }}{if @is_plaintiff { "P" } else { "D" }}{stop}"
    + "{@party.figure}{if @is_heir { "(b)" } else { "" }}"
}

type Shorts = List<(Short, Bool)> where it.size <= 4

test "D.3 is read as D3 is, anywhere in a list" (list: Written, shorts: Shorts) {
  plain = shorts.map(((short, _)) => short.text("")).join("")
  mixed = shorts.map(((short, has_stop)) => short.text(if has_stop { "." } else { "" })).join("")
  for before in [list.text(), "The {list.first.ordinal} defendant"] {
    expect outcomes("{before}{mixed} shall pay.", :suit)
      == outcomes("{before}{plain} shall pay.", :suit)
  }
}

// What a draft cites or pays, with "#" for a figure.
const citations: [Str; 24] = [
  "Exh.#", "Exh. #", "Exh-#", "Ex.P#", "Ex.D.#", "Exh.#.1", "PW.#", "DW-#", "P.W.#", "D. W. #",
  "Sec.#", "S.#", "S. #", "ss. # and 5", "u/s.#", "Art.#", "Cl.#.2", "O.# R.4", "O. # R. 4",
  "Rs.#", "Rs. #", "Rs.#,000", "Rs.#.50", "₹.#",
]

test "an exhibit, a witness, a section or a sum leaves the reference before it as it was" (
  list: Written,
  link: Link,
  figure: u8,
) {
  for words in [
    list.text(),
    "The {list.first.ordinal} defendant",
    "Defendant 2(a)",
    "{list.text()} (served)",
  ] {
    alone = outcomes("{words} is so.", :suit)
    for citation in citations {
      for gap in [link.text, " to ", " "] {
        draft = "{words}{gap}{citation.replace("#", "{figure}")} is so."
        expect (draft, outcomes(draft, :suit) == alone) == (draft, true)
      }
    }
  }
}

test "a number such as 2.1 hides nobody, whatever title it has" (list: Written, link: Link) {
  for title in ["", "No.", "D", "D.", "D-", "Deft.", "defendant "] {
    draft = "{list.text()}{link.text}{title}2.1 shall pay."
    expect (draft, reports_the_gone(draft, Party.all)) == (draft, true)
  }
}
