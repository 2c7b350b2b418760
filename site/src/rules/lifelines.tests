import ./case { Case }
import ./example { example_case }
import ./fixtures { abated, close, day, defendant, represent, strike_out, substitute }
import ./number { Number }

fn drawn(register: Register, number: Number) -> List<Text> {
  found = lifelines(register, day("2027-01-01")).first_where(it => it.line.number == number)
  (found?.stretches else []).map(it => "{it.phase.name} {it.from} {it.to}")
}

test "a line runs from the order that brings a party to the one that replaces them" {
  expect drawn(example_case().register, defendant(2, branch: [2]))
    == ["adult 2004-06-10 2021-10-04"]
}

test "a guardian's appointment doesn't break a minor's stretch" {
  expect drawn(example_case().register, defendant(2, branch: [3]))
    == ["minor 2004-06-10 2012-02-06", "adult 2012-02-06 2027-01-01"]
}

test "a death without heirs stays open until they're substituted" {
  var register = example_case().register
  expect drawn(register, defendant(5))[1] == "unrepresented 2024-03-11 2027-01-01"
  substitute(edit register, "2025-01-01", defendant(5), ["S"])
  expect drawn(register, defendant(5))[1..] == ["unrepresented 2024-03-11 2025-01-01"]
}

fn marked(case: Case, number: Number) -> Text {
  found = lifelines(case.register, day("2027-01-01")).first_where(it => it.line.number == number)
  (found?.ending).map(it => "{it.mark.name} {it.date}") else ""
}

test "the mark follows a death that's closed, succeeded, outstanding and closed again" {
  var case = abated()
  expect marked(case, defendant(5)) == "closed 2025-02-01"
  represent(edit case.register, "2025-06-01", defendant(5), [defendant(6)])
  expect marked(case, defendant(5)) == "deceased 2025-06-01"
  strike_out(edit case.register, "2025-08-01", defendant(6))
  expect marked(case, defendant(5)) == ""
  close(edit case.register, "2025-09-01", defendant(5))
  expect marked(case, defendant(5)) == "closed 2025-09-01"
  expect drawn(case.register, defendant(5))[1..]
    == ["unrepresented 2024-03-11 2025-02-01", "unrepresented 2025-08-01 2025-09-01"]
}

test "a striking out is marked on its own date, even after a closing" {
  var case = abated()
  strike_out(edit case.register, "2025-06-01", defendant(5))
  expect marked(case, defendant(5)) == "struck_out 2025-06-01"
  expect marked(case, defendant(4)) == "struck_out 2008-11-19"
}
