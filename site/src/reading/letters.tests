import ../review/checking { covered, points, reported, reviewed }
import ../rules/case { Case, Proceeding }
import ../rules/check { Concern }
import ../rules/example { example_case }
import ../rules/fixtures { day, defendant, entrants, plain_case }
import ./meanings { meaning }

const vijay = "Defendant 2(b), Defendant 2(b)(ii)"

test "an heir's letter is kept before a figure, and after a slash" {
  expect points("Give defendants 2A to C 15 days' time.")
    == ["{vijay}; remain: defendants 2(a), 2(b)(i), 2(b)(ii) and 2(c)"]
  expect points("Give defendants 2A and B 15 days' time.")
    == ["{vijay}; remain: defendants 2(a), 2(b)(i) and 2(b)(ii)"]
  expect points("Defendants 2A/B shall pay.")
    == ["{vijay}; remain: Defendants 2(a), 2(b)(i) and 2(b)(ii)"]
  expect points("Give defendant 2-A 15 days' time.").is_empty()
}

test "a letter that begins something else isn't an heir's" {
  draft = each(
    "Defendant 2A w/o Ramrao shall pay.",
    "Defendant 2C, s/o Ramrao, shall pay.",
    "Defendant 2A, c/o Ram, shall pay.",
    "Defendant 2A, L/R of her husband, shall pay.",
    "Defendant 2A relies on Ex.B 15.",
    "Defendant 2A and P 2 shall pay.",
    "According to defendant 2A, B-15 is forged.",
  )
  expect points(draft).is_empty()
}

test "nor is a side's initial before a party's number" {
  verb = each("shall pay", "share the well", "each pay", "may appeal")
  expect points("Defendant 2A and D 4 {verb}.") == ["Defendant 4"]
  expect points("D 3-D 6 {verb}.") == ["Defendant 4, Defendant 5; remain: defendants 3 and 6"]
}

test "a letter that may be either is read in both ways" {
  found = points("Give defendants 2A and D 4 {each("copies", "rupees 500", "half the land")}.")
  expect found == ["There is no defendant 2(d) in this case.", "Defendant 4"]
  expect points("Give defendants 2A to C 4 copies.")
    == ["{vijay}; remain: defendants 2(a), 2(b)(i), 2(b)(ii) and 2(c)"]
}

const alphabet = "ABCDEFGHIJKLMNOPQRS"

// The example, in which defendant 3 has left an heir for each of those letters.
fn large_family(proceeding: Proceeding) -> Case {
  var case = Case { ..example_case(), proceeding }
  heirs = entrants(:second, List<Str>.filled(alphabet.size, "Villager"))
  case.register.record(day("2025-02-01"), :substitution(defendant(3), none), "", heirs)
  case
}

table Between | text: Str | repeats_number: Bool {
  range       | " to "    | false
  joined      | " and "   | false
  comma       | ", "      | false
  slash       | "/"       | false
  spaced      | " / "     | false
  whole       | " & "     | true
  slashed     | "/"       | true
}

// How many letters further on the next heir is.
type Stride = Int where 1 <= it <= 3
type Strides = List<(Between, Stride)> where it.size <= 3
type First = Int where 0 <= it <= 4

const sequels: [Str; 13] = [
  " shall pay", " 15 days' time", " 4 more weeks", " 2 acres each", "\n5 weeks", " 1/4th share",
  " 5,000", " 500 rupees", " 4%", " 4.05.2027", "/judgment debtors", ".”",
  ".)",
]

test "heirs who are written by their letters are all taken in, whatever comes next" (
  proceeding: Proceeding,
  first: First,
  strides: Strides,
  has_hyphen: Bool,
  is_small: Bool,
  is_plural: Bool,
) {
  stem = if has_hyphen { "3-" } else { "3" }
  var written = "{stem}{alphabet[first..first + 1]}", chosen: List<Int> = [first]
  for at, (between, stride) in strides {
    last = chosen[chosen.size - 1]

    // A range has only two ends, and "I" and "L" are Roman numerals too.
    if between == :range and at > 0 and strides[at - 1].0 == :range { break }
    if alphabet[last + stride] is 'I' | 'L' { break }
    lead = if between.repeats_number { stem } else { "" }
    written.add("{between.text}{lead}{alphabet[last + stride..last + stride + 1]}")
    for place in last + 1..=last + stride {
      if between == :range or place == last + stride { chosen.push(place) }
    }
  }

  case = large_family(proceeding)
  title = "{proceeding.second}{if is_plural { "s" } else { "" }}"
  labels = chosen.map(place => "3({alphabet[place..place + 1].lower_ascii()})")
  for sequel in sequels {
    draft = "Give {title} {if is_small { written.lower_ascii() } else { written }}{sequel}"
    expect (draft, covered(draft, case: case)) == (draft, [(labels, List<Concern>())])
  }
}

test "heirs whose letters are run together are each read" {
  list = each("Defendants 2(a)(b)(c)", "Defendants 2(a) (b) and (c)", "Defendants 2(a)/(b)")
  expect reported("{list} shall pay.") == ["{list}: 2(b)"]
}

test "a bracket that isn't an heir's doesn't pass a dead party off as a living heir" {
  draft =
    each("Plaintiff one (1) shall pay.", "Serve defendant No.2\n(a) by post, and\n(b) by hand.")
  expect reviewed(draft).tally() == "1 reference checked: 1 needs attention."
}

test "an heir's letter that ends a sentence isn't taken for a section" {
  draft = each("Serve defendants 2A to S. 6 weeks are granted.", "Serve D2(a) to S.\n6. Costs")
  expect reviewed(draft).findings[0].gone.map(line => line.number.label()) == ["2(b)"]
}

test "a dash after an heir's letter begins a range, and the list goes on" {
  draft = each(
    "defendants 2-A – 2-C and 5",
    "defendants 2-A-2-C and 5",
    "D2-A-2-C and 5",
    "D-2-A – 2-C and 5",
  )
  expect meaning(draft) == "D2(a)..D2(c) D5"
  expect meaning(each("defendants 2-D-5", "D2-D – 5")) == "D2(d)..D5"
}

test "a letter that repeats a list's own initial isn't an heir's" {
  expect meaning(each("D-2-D-5", "D2-D-5", "D.2-D-5", "D-2 – D-5")) == "D2..D5"
  expect meaning("A2-A-4", case: plain_case(proceeding: :appeal)) == "P2..P4"
}

test "an heir's letter before a dash isn't the initial of another party" {
  appeal = plain_case(proceeding: :appeal)
  expect meaning(each("respondents 2A-2C", "respondents 2-A – 2-C"), case: appeal) == "D2(a)..D2(c)"
  expect meaning("plaintiffs 2D-2F") == "P2(d)..P2(f)"
  expect meaning("defendants 1 (D2-D-4) and 5") == "D1 D5; D2..D4"
}
