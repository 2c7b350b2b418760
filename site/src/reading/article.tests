import ../review/checking { covered, only_point, points }
import ./drawn_lists { Link, Party, expect_read_past }

test "after a long dash, “a” and a word are English" {
  draft = each("Defendant No.2—a farmer—shall pay.", "D2—a farmer—shall pay.")
  expect only_point(draft).reasons == only_point("Defendant No.2 shall pay.").reasons
  expect points("Plaintiff No.1–a widow–is heard.")
    == ["Plaintiff 1; remain: Plaintiffs 1(a) and 1(b)"]
  expect points("Defendant No.3—a sister—shall pay.").is_empty()
}

test "but it's an heir after a hyphen, as a capital, or if the list goes on" {
  draft = each(
    "Defendant No.2-a shall pay.",
    "Defendant No.2–A shall pay.",
    "Serve defendant 2–a.",
    "Serve defendant 2–a\n\nCosts are reserved.",
    "Give defendant 2–a 15 days' time.",
  )
  expect points(draft).is_empty()
  expect points("Defendants 2–a and 4 shall pay.") == ["Defendant 4; remain: Defendant 2(a)"]
  expect points("Defendants 2–a to 4 shall pay.") == [
    "Defendant 2(b), Defendant 4, Defendant 2(b)(ii); remain: Defendants 2(a), 2(b)(i), 2(b)(ii), 2(c) and 3",
  ]
}

test "if it was an heir after all, and has a name or “herein” after it, the list still goes on" {
  [found] = points("Defendants 2–a {each("herein", "Parvati Patil")} and 4 shall pay.")
    else panic("not one point")
  expect found.starts_with("Defendant 2, Defendant 2(b), Defendant 4,")
}

table Dash | text: Str {
  em       | "—"
  en       | "–"
}

// Some begin as a joiner, a number or a quantity does.
table Description | text: Str {
  plain           | " farmer"
  capital         | " Hindu widow"
  wrapped         | "\nfarmer"
  spaced          | "\n\nfarmer"
  quoted          | " “purchaser”"
  hyphened        | " to-be-examined witness"
  joined          | " through and through farmer"
  counted         | " one-time tenant"
  aged            | " 60-year-old farmer"
  young           | " 3 months old child"
  sharing         | " 50% partner"
}

test "words between long dashes that begin with “a” leave a reference as it was" (
  party: Party,
  dash: Dash,
  description: Description,
  link: Link,
  other: Party,
) {
  said = "{dash.text}a{description.text}{dash.text}"
  for title in ["Defendant No.", "defendants ", "D", "D-", "Plaintiff "] {
    draft = "{title}{party.figure}{said}shall pay."
    expect (draft, covered(draft)) == (draft, covered("{title}{party.figure} shall pay."))
  }

  expect_read_past(said, link, other)
}

test "wherever a list goes on from it, “2–a” is read as 2(a) is" (
  dash: Dash,
  link: Link,
  to: Party,
) {
  var endings: List<Text> = [" onwards", " et seq", " et al.", " and all others", " and ___"]
  for joiner in [link.text, " to ", " up to ", " and\n\n"] {
    for next in ["", "No.", "D", "defendant ", "the plaintiff ", "2–a, "] {
      endings.push("{joiner}{next}{to.figure}")
    }

    for next in [to.word, "c", "(c)", "Anil Patil", "the {to.ordinal} defendant"] {
      endings.push("{joiner}{next}")
    }
  }

  for ending in endings {
    draft = "Defendants 2{dash.text}a{ending} shall pay."
    expect (draft, covered(draft)) == (draft, covered("Defendants 2(a){ending} shall pay."))
  }
}
