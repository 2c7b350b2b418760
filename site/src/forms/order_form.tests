import ../rules/example { example_case }
import ../rules/fixtures { day, defendant }
import ./people { labels }

// What the typist is told when the form is saved on the example case.
fn outcome(form: OrderForm) -> Text {
  var case = example_case()
  form.save(edit case, day("2027-03-01")) catch problem { return problem.text }
  "saved"
}

fn striking(number: Number, date: Str) -> OrderForm {
  OrderForm { kind: :striking_out, date, subject: number }
}

fn correcting(at: Size) -> OrderForm {
  OrderForm.correcting(at, example_case().register.orders[at])
}

test "a form that's half filled says what's missing" {
  date = "01.03.2027"
  expect outcome(OrderForm { kind: :death }).starts_with("Enter the date of the order as day")
  expect outcome(OrderForm { kind: :death, date, subject: defendant(1), died_on: "2020" })
    .starts_with("Enter the date of death as day")
  expect outcome(OrderForm { kind: :death, date }) == "Choose the party from the list."
  expect outcome(OrderForm { kind: :addition, date }) == "Enter at least one defendant."
  expect outcome(OrderForm { kind: :guardianship, date, subject: defendant(1) })
    == "Enter the guardian's name."
}

test "an order that makes no sense says why" {
  expect outcome(striking(defendant(1), "01.03.2027")) == "saved"
  expect outcome(striking(defendant(1), "02.03.2027"))
    == "That can't be the date of the order, since it's after today."
  expect outcome(striking(defendant(1), "19.04.1998"))
    == "An order can't be dated before the filing, on 20.04.1998."
  expect outcome(striking(defendant(2, branch: [1]), "01.01.2003"))
    == "On 01.01.2003, defendant 2(a), Parvati Patil, was not on record."
  expect outcome(striking(defendant(4), "01.01.2010"))
    == "On 01.01.2010, defendant 4, The Tahsildar, was already struck out by the order dated 19.11.2008."
  expect outcome(striking(defendant(2), "01.01.2003"))
    == "That conflicts with the order dated 10.06.2004, when defendant 2, Ramrao Patil, would be already struck out by the order dated 01.01.2003."
}

test "an order about the dead, or about a grown party's minority, says why it can't be made" {
  date = "01.03.2027"
  expect outcome(OrderForm { kind: :death, date, subject: defendant(5) })
    == "On 01.03.2027, defendant 5, Yusuf Shaikh, was already recorded as deceased by the order dated 11.03.2024."
  expect outcome(OrderForm { kind: :majority, date, subject: defendant(1) })
    == "On 01.03.2027, defendant 1, Shankar Patil, was not a minor."
  expect outcome(OrderForm { kind: :majority, date, subject: defendant(2, branch: [3]) })
    == "On 01.03.2027, defendant 2(c), Anil Patil, was already declared major by the order dated 06.02.2012."
  expect outcome(OrderForm {
    kind: :death,
    date: "01.01.2020",
    subject: defendant(1),
    died_on: "02.01.2020",
  }) == "The date of death can't be after the date of the order."
}

test "saving a correction that changes nothing leaves the case as it was" {
  at = each(1..9)
  var case = example_case()
  correcting(at).save(edit case, day("2027-03-01"))
  expect case == example_case()
}

test "a correction is refused if the order has changed since the form opened" {
  var case = example_case()
  OrderForm { ..correcting(1), note: "First" }.save(edit case, day("2027-03-01"))
  expect correcting(1).save(edit case, day("2027-03-01")) fails Problem { text: changed_elsewhere }
}

test "people get the numbers that the form showed" {
  var case = example_case(), form = correcting(2)
  form.rows += [Row { id: 8, name: "Usha" }, Row { id: 9, name: "Vinod" }]
  shown = labels(form.rows, form.next_number(case))
  form.save(edit case, day("2027-03-01"))
  expect shown == ["2(a)", "2(b)", "2(c)", "2(d)", "2(e)"]
  expect case.register.orders[2].numbers().map(number => number.label()) == shown
}

test "only those whom an order could be about are offered" {
  offered = OrderForm { kind: :majority }.candidates(example_case(), day("2027-03-01"))
  expect offered.map(line => line.number.label()) == ["2(b)(ii)"]
}

test "correcting a cancelled order doesn't restore it" {
  var case = example_case()
  case.register.revise(1, Order { ..case.register.orders[1], is_cancelled: true }, [])
  form = OrderForm { ..OrderForm.correcting(1, case.register.orders[1]), note: "Recalled" }
  form.save(edit case, day("2027-03-01"))
  expect case.register.orders[1].is_cancelled and case.register.orders[1].note == "Recalled"
}
