import ./example { example_case }
import ./fixtures { day, defendant, entrants }
import ./number { Number }

fn drawn(register: Register, number: Number) -> List<Text> {
  found = lifelines(register, day("2027-01-01")).first_where(it => it.line.number == number)
  (found?.stretches else []).map(it => "{it.phase.name} {it.from} {it.to}")
}

test "a line runs from the order that brings a party to the one that replaces them" {
  expect drawn(example_case().register, defendant(2, branch: [2]))
    == ["adult 2004-06-10 2021-10-04"]
}

test "a guardian's appointment doesn't break a minor's stretch" {
  expect drawn(example_case().register, defendant(2, branch: [3]))
    == ["minor 2004-06-10 2012-02-06", "adult 2012-02-06 2027-01-01"]
}

test "a death without heirs stays open until they're substituted" {
  var register = example_case().register
  expect drawn(register, defendant(5))[1] == "unrepresented 2024-03-11 2027-01-01"
  register.record(day("2025-01-01"), :substitution(defendant(5), none), "", entrants(:second, [
    "S",
  ]))
  expect drawn(register, defendant(5))[1..] == ["unrepresented 2024-03-11 2025-01-01"]
}
