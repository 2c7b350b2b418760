import ../rules/example { example_case }
import ../rules/fixtures { day, defendant, parvati, represented }
import ../rules/heading { lines_on }

fn offered(case: Case, date: Str, deceased: Number, correcting: Size? = none) -> Text {
  lines = choices(case, lines_on(case.register, day(date)), day(date), deceased, correcting)
  case.proceeding.cite_all(lines.map(line => line.number))
}

test "only those who are living and on record on the order's date are offered" {
  expect offered(example_case(), "2025-02-01", defendant(2, branch: [1]))
    == "plaintiffs 1(a), 1(b) and 2 and defendants 1, 2(b)(i), 2(b)(ii), 2(c), 3 and 6"
  expect offered(example_case(), "2010-01-01", defendant(3))
    == "plaintiffs 1 and 2 and defendants 1, 2(a), 2(b), 2(c), 5 and 6"
}

test "a party's heirs and representatives aren't offered again, except by the order that named them" {
  expect offered(example_case(), "2025-02-01", defendant(2))
    == "plaintiffs 1(a), 1(b) and 2 and defendants 1, 2(b)(i), 2(b)(ii), 3 and 6"
  expect offered(represented(), "2025-06-01", parvati)
    == "plaintiffs 1(a), 1(b) and 2 and defendants 1, 2(b)(ii), 3 and 6"
  expect offered(represented(), "2025-06-01", parvati, correcting: 9)
    == offered(example_case(), "2025-06-01", parvati)
}

fn notices(row: Row) -> List<Text> {
  lines = lines_on(example_case().register, day("2025-02-01"))
  namesakes(example_case(), lines, defendant(3), [row])
}

test "a namesake is another living party with just that name" {
  expect notices(Row { id: 0, name: " Mahadev  Patil" })
    == ["Plaintiff 2 already has the name Mahadev Patil."]
  expect notices(Row { id: 0, name: "Shankar Patil", number: defendant(1) }).is_empty()
  name = each("", "Shankar", "Kamala Deshmukh", "Yusuf Shaikh", "The Tahsildar")
  expect notices(Row { id: 0, name }).is_empty()
}
