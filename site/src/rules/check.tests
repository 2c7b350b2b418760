import ../reading/references { references_in }
import ./case { Case }
import ./example { example_case }
import ./fixtures { add_defendant, cancel, cancel_and_delete, day, defendant, today }

fn finding(draft: Str, date: Str = today, case: Case = example_case()) -> Finding {
  [only] =
    check(case.register, day(date), references_in(draft, case)) else panic("not one reference")
  only
}

fn Finding.gone_labels(self) -> List<Text> { @gone.map(line => line.number.label()) }

test "a range is flagged for everyone gone inside it, at any depth" {
  found = finding("defendants one to six")
  expect found.verdict() == :flagged and found.gone_labels() == ["2", "2(b)", "4", "5"]
  expect found.concerns == [:no_guardian(defendant(2, branch: [2, 2]))]
  expect finding("defendants 2(a) to (c)").gone_labels() == ["2(b)"]
}

test "a reference to those who remain is clear" {
  draft = each("defendants 1, 2(a), 2(b)(i), 2(c), 3 and 6", "plaintiffs 1(a) to 2", "Rekha Patil")
  expect finding(draft).verdict() == :clear
}

test "a party who has died is flagged by name too" {
  expect finding("Yusuf Shaikh").gone_labels() == ["5"]
}

test "a draft is checked as on its date" {
  expect finding("defendants 3 to 5", date: "2008-11-18").verdict() == :clear
  expect finding("defendants 3 to 5", date: "2008-11-19").gone_labels() == ["4"]
  expect finding("defendants 1 to 3", date: "2004-03-20").verdict() == :clear
}

test "someone who had died is flagged before the order that records it" {
  expect finding("defendants 1 to 3", date: "2004-03-21").concerns
    == [:died_unrecorded(defendant(2), day("2004-03-21"), day("2004-06-10"))]
}

test "the whole side is queried once anyone on it is gone" {
  expect finding("the defendants", date: "2000-01-01").verdict() == :clear
  expect finding("the plaintiffs").verdict() == :queried
  expect finding("the plaintiffs").gone_labels() == ["1"]
}

test "a number that isn't in the heading is flagged" {
  expect finding("defendant 6", date: "2000-01-01").concerns
    == [:not_yet_party(defendant(6), day("2001-07-16"))]
  expect finding("defendants 6 to 9").concerns == [:no_such_party(defendant(9))]
  expect finding("defendant 3(a)").concerns == [:no_such_party(defendant(3, branch: [1]))]
  expect finding("defendants 6 onwards").verdict() == :clear
}

test "a cancelled order's number is flagged inside a range" {
  var case = example_case()
  add_defendant(edit case.register, "2020-01-01", "Gopal")
  cancel(edit case.register, 1)
  expect finding("defendants 5 to 7", case: case).concerns == [:cancelled(defendant(6))]
}

test "a deleted order's number is flagged once as nobody's, even inside a range" {
  var case = example_case()
  add_defendant(edit case.register, "2020-01-01", "Gopal")
  cancel_and_delete(edit case.register, 1)
  for draft in ["defendants 5 to 7", "defendant 6", "defendants 6 to 7", "defendants 6 onwards"] {
    expect finding(draft, case: case).concerns == [:no_such_party(defendant(6))]
  }

  for draft in ["defendant 7", "the defendants", "plaintiffs 1 to 2"] {
    expect finding(draft, date: "2020-01-01", case: case).concerns.is_empty()
  }
}

test "a backwards range is flagged, and still checked" {
  found = finding("defendants 6 to 3")
  expect found.gone_labels() == ["4", "5"]
  expect found.concerns == [:backwards(Span { from: defendant(6), to: defendant(3) })]
}

test "what can't be checked is flagged" {
  expect finding("respondent 2").concerns == [:other_title]
  expect finding("defendant No. __", date: "2000-01-01").concerns == [:unreadable]
}
