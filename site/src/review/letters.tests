// Which letters after a party's number are heirs', and which are words or initials.
import ./remarks { points }

const vijay = "Defendant 2(b), Defendant 2(b)(ii)"

test "an heir's letter is kept before a figure, and after a slash" {
  expect points("Give defendants 2A to C 15 days' time.")
    == ["{vijay}; remain: defendants 2(a), 2(b)(i), 2(b)(ii) and 2(c)"]
  expect points("Give defendants 2A and B 15 days' time.")
    == ["{vijay}; remain: defendants 2(a), 2(b)(i) and 2(b)(ii)"]
  expect points("Defendants 2A/B shall pay.")
    == ["{vijay}; remain: Defendants 2(a), 2(b)(i) and 2(b)(ii)"]
  expect points("Give defendant 2-A 15 days' time.").is_empty()
}

test "a letter that begins something else isn't an heir's" {
  draft = each(
    "Defendant 2A w/o Ramrao shall pay.",
    "Defendant 2C, s/o Ramrao, shall pay.",
    "Defendant 2A, c/o Ram, shall pay.",
    "Defendant 2A, L/R of her husband, shall pay.",
    "Defendant 2A relies on Ex.B 15.",
    "Defendant 2A and P 2 shall pay.",
    "According to defendant 2A, B-15 is forged.",
  )
  expect points(draft).is_empty()
}

test "nor is a side's initial before a party's number" {
  verb = each("shall pay", "share the well", "each pay", "may appeal")
  expect points("Defendant 2A and D 4 {verb}.") == ["Defendant 4"]
  expect points("D 3-D 6 {verb}.") == ["Defendant 4, Defendant 5; remain: defendants 3 and 6"]
}
