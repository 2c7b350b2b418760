import ../review/checking { points, reviewed }
import ./drawn_lists { Link, Party, expect_read_past }

test "a list or a range goes on after a remark that has brackets of its own" {
  remark = each("(guardian of 2(c))", "(a widow (since remarried))")
  expect points("Defendants 3 {remark} to 6 shall pay.")
    == ["Defendant 4, Defendant 5; remain: Defendants 3 and 6"]
  expect points("Defendants 1 (through defendant 2(a)), 4 and 5 shall pay.")
    == ["Defendant 4, Defendant 5; remain: Defendant 1"]
  expect points("Defendants 1 (through plaintiff 1(a)) and 5 shall pay.")
    == ["Defendant 5; remain: Defendant 1"]
}

test "a reference inside such a remark is checked by itself" {
  expect points("Defendants 1 (through defendant 2(b)) and 3 shall pay.")
    == ["Defendant 2(b), Defendant 2(b)(ii); remain: defendants 2(b)(i) and 2(b)(ii)"]
  expect points("Defendants 1 (through defendant 2(a)) and 3 shall pay.").is_empty()
  expect points("Defendant No.3 (guardian of 2(c)) to pay the costs.").is_empty()
}

test "a list inside a remark is only read if it has a title" {
  draft = "Defendants 3 (guardian of defendants 2(a) and 2(b)) and 6 shall pay."
  expect reviewed(draft).points.map(point => point.quote) == ["defendants 2(a) and 2(b)"]
  expect points(draft.replace("defendants ", "")).is_empty()
}

test "a remark whose bracket was left open doesn't take the rest of the list with it" {
  later = each("", "\n2) Costs are reserved.", "\n\nb) Costs.", " They owe: a) costs; b) interest.")
  expect points("Defendants 3 (guardian of 2(c) to 6 shall pay.{later}")
    == ["Defendant 4, Defendant 5; remain: Defendants 3 and 6"]
}

test "what wraps onto a new line may still end a remark" {
  ending = each("para\n2", "the\n\nplaint")
  expect points("Defendants 3 (see [Ex. P1] in {ending}) onwards shall pay.")
    == ["Defendant 4, Defendant 5; remain: Defendants 3 and 6"]
}

table Phrase | text: Str {
  plain      | " since served"
  heir       | " guardian of 2(b)(ii)"
  party      | " through plaintiffs 1(a) and 2"
  section    | " under sections 6(1) and 4"
  square     | " [see Ex. P1]"
  wrapped    | " as in para\n2"
  spaced     | " now\n\nabroad"
  long       | " who was served by post at the address in the plaint on the 4th of May, and has not appeared since then, either in person or through counsel, though called thrice"
}

// Each phrase is inside `depth` more brackets than the remark's own.
type Depth = Int where 0 <= it <= 3
type Remark = List<(Phrase, Depth)> where it.size <= 3

fn bracketed(remark: Remark) -> Text {
  inside = remark.map(((phrase, depth)) => " (or".repeat(depth) + phrase.text + ")".repeat(depth))
  " (a widow{inside.join("")})"
}

test "no remark in brackets changes whom a list takes in, whatever it holds and however long it is" (
  remark: Remark,
  second: Remark?,
  has_comma: Bool,
  link: Link,
  other: Party,
) {
  said = "{if has_comma { "," } else { "" }}{bracketed(remark)}{second.map(bracketed) else ""}"
  expect_read_past(said, link, other)
}
