import ../review/checking { reported, reviewed }
import ../rules/number { Place }

fn shown(listing: Listing?) -> Text {
  spans = listing?.spans else return "nothing"
  spans
    .map(it => if it.from == it.to {
      it.from.label()
    } else {
      "{it.from.label()}..{it.to.label()}"
    })
    .join(" ")
}

fn read(list: Str, is_plural: Bool = true) -> Text {
  shown(numbered_list(Tokens(list), 0, :second, is_plural))
}

test "lists and ranges, in figures or words" {
  expect read(each("2 to 5", "two to five", "2-5", "2 – 5", "02 through 05", "2 up to No. 5"))
    == "2..5"
  expect read(each("1, 3 and 7", "1,3,7", "one, three, and seven", "1 & 3 and/or 7")) == "1 3 7"
  expect read(each("1; 3; 7", "1 3 and also 7", "1, and, 3 along with No. 7")) == "1 3 7"
  expect read(each("2 -- 5", "2 ~ 5", "2 until 5")) == "2..5"
  expect read("1 to 3, 5 and 8 to 10 shall pay") == "1..3 5 8..10"
  expect read("twenty-one to twenty-five") == "21..25"
  expect read("1 to 5 to two buyers") == "1..5 2"
  expect read("3 onwards") == "3..9999"
  expect read("3 onwards and others") == "3..9999 1..9999"
  expect read("3 & Ors.") == "3 1..9999"
  expect read("3 and 1 other than as heirs") == "3 1"
  expect read("3, Ram Lal, and two others") == "3 1..9999"
  expect read(each("3, others being absent", "3 or others claiming through her")) == "3"
}

test "heirs, however they're written" {
  expect read(each("2(a)", "2 (A)", "2a", "2-A", "2/1", "2(1)", "2[a]", "two (a)")) == "2(a)"
  expect read(each("2(a) to 2(c)", "2(a) to (c)", "2A-2C", "2/1 to 2/3")) == "2(a)..2(c)"
  expect read(each("2(a to c)", "2(a-c)", "2A to C")) == "2(a)..2(c)"
  expect read("2a, b and c") == "2(a) 2(b) 2(c)"
  expect read(each("2(a) and P.W.1", "2(a), s/o Ram", "2(a) and a clerk")) == "2(a)"
  expect read("2(b)(i), (ii) and (c)") == "2(b)(i) 2(b)(ii) 2(c)"
  expect read(each("2 (a minor)", "2 (LR)", "2 a farmer", "2's")) == "2"
}

test "a list goes on past a name or a remark" {
  expect read("1 (Ram Lal), 2 (since deceased) and 4") == "1 2 4"
  expect read("2, Smt. Devi Bai, and No. 4") == "2 4"
  expect read("2 Ram Lal to 5 Farid") == "2..5"
  expect read("2 herein and 4") == "2 4"
  expect read("1, 2 St. Xavier School and 4") == "1 2 4"
}

test "a list stops at what isn't a party's number" {
  expect read(each("2, 12.03.2020", "2 and 50,000", "2 to pay 5", "2 and\n\n3. Costs")) == "2"
  expect read(each("5 to one Ram Lal", "5 to 2nd plaintiff")) == "5"
  expect read("3, 5 lakh", is_plural: false) == "3"
  expect read("2 and 3 share the well") == "2 3"
  expect read(each("12.03.2020", "0", "shall")) == "nothing"
}

test "after a singular title, only a conjunction outweighs the word after a number" {
  expect read(each("3 and 5 acres", "3; and 5", "3 and also 5 share"), is_plural: false) == "3 5"
  expect read(each("3, 5 acres", "3; 5", "3 together with 5 acres"), is_plural: false) == "3"
  expect read("3 and 4th and 5th", is_plural: false) == "3 4 5"
  expect read("3 and 4th and 5th plaintiffs", is_plural: false) == "3"
  expect read("3 and one Ram Lal", is_plural: false) == "3 1"
}

test "a comma in a figure makes it a sum only where a list is unlikely" {
  expect read(each("1 and 4,500", "1 together with 4,25,500", "1 - 4,000", "1 to 4%")) == "1"
  expect read(each("1,4,120", "1 and Nos.4,120")) == "1 4 120"
  expect read("1 to 4,120") == "1..4 120"
}

test "ordinals" {
  list = Tokens("2nd, the 4th and sixth to ninth defendants")
  expect shown(ordinal_list(list, 0, :second)) == "2 4 6..9"
}

type Early = Int where 1 <= it <= 99

test "every label reads back as its number" (serial: Place, branch: List<Early>) {
  number = Number { side: :first, serial, branch: branch.map(place => Place(place)) }
  expect number_at(Tokens(number.label()), 0, :first)?.0 == number
}

test "a range is read to its end, past a remark or a change of style" {
  range = each(
    "Defendant No.3 (since served) to defendant No.6",
    "Defendant No.3 herein to defendant No.6",
    "Defendant Nos. 3rd to 6th",
    "Defendants 3 to the 6th",
    "3rd defendant to No.6",
    "3rd defendant onwards",
    "DEFENDANTS 3 ONWARDS",
    "Defendants 3 (since served) onwards",
    "3rd (since served) to 6th defendants",
  )
  expect reported("{range} shall pay.") == ["{range}: 4 5"]
}

test "a list of ordinals isn't taken for its last one alone" {
  expect reported("The 4th (since deleted) and 6th defendants")
    == ["4th (since deleted) and 6th defendants: 4"]
  expect reviewed(each("The 3 to 6th defendants", "The 4 and 6th defendants")).count(:flagged) == 1
}

test "a list that breaks off isn't in order" {
  draft = each(
    "Defendants 1, 3 and\n\n4 shall pay.",
    "Defendants 3\n\nto 6 shall pay.",
    "Defendants 3 through\n\n6 shall pay.",
    "Defendants 3 to ... shall pay.",
    "Defendants 3 to [ ] shall pay.",
    "Defendants 3 to (6) shall pay.",
    "Defendants 3 to the last shall pay.",
    "Defendants 1 and 2.1 to 2.3 shall pay.",
    "Defendants 1 and 3.1 and 4 shall pay.",
  )
  expect reviewed(draft).tally() == "1 reference checked: 1 needs attention."
}

test "but one may end with its paragraph, or before a measure" {
  draft = each(
    "Notice to defendants 1 and 3; and\n\n4. Costs are reserved.",
    "Notice to defendants 1 and 3\n\n4 weeks are granted.",
    "It directs defendants 1 and 3\n\nto pay.",
    "Allot to defendant 3, 4.5 acres.",
  )
  expect reviewed(draft).tally() == "1 reference checked: 1 is in order."
}

test "a number such as 2.1 is unreadable however it's introduced" {
  list = each("Defendants 1 and 2.1", "Defendants 1 and two.1", "D.1 and D.2.1", "D1 and D2.1")
  expect reviewed("{list} are absent.").points.map(point => point.reasons.last())
    == [some("The number couldn't be read, so it could be anyone on that side.")]
}

test "a sum after “one” isn't taken for a name, as in “one Ram Lal”" {
  expect reported("Pay plaintiffs two along with one Rs.500 each.")
    == ["plaintiffs two along with one: 1"]
}
