import ../rules/example { example_case }
import ../rules/fixtures {
  abated, add_defendant, anil, cancel, day, defendant, parvati, represented,
}
import ./people { labels }
import ./refusals { changed_elsewhere }

// What the typist is told when the form is saved.
fn outcome(form: OrderForm, before: Case = example_case()) -> Text {
  var case = copy before
  form.save(edit case, day("2027-03-01")) catch problem {
    expect case == before
    return problem.text
  }

  "saved"
}

fn striking(number: Number, date: Str) -> OrderForm {
  OrderForm { kind: :striking_out, date, subject: number }
}

fn correcting(at: Size) -> OrderForm { OrderForm.correcting(Original(example_case().register, at)) }

test "a form that's half filled says what's missing" {
  date = "01.03.2027"
  expect outcome(OrderForm { kind: :death }).starts_with("Enter the date of the order as day")
  expect outcome(OrderForm { kind: :death, date, subject: defendant(1), died_on: "2020" })
    .starts_with("Enter the date of death as day")
  expect outcome(OrderForm { kind: :death, date }) == "Choose the party from the list."
  expect outcome(OrderForm { kind: :addition, date }) == "Enter at least one defendant."
  expect outcome(OrderForm { kind: :guardianship, date, subject: defendant(1) })
    == "Enter the guardian's name."
}

test "an order that makes no sense says why" {
  expect outcome(striking(defendant(1), "01.03.2027")) == "saved"
  expect outcome(striking(defendant(1), "02.03.2027"))
    == "That can't be the date of the order, since it's after today."
  expect outcome(striking(defendant(1), "19.04.1998"))
    == "An order can't be dated before the filing, on 20.04.1998."
  expect outcome(striking(defendant(2, branch: [1]), "01.01.2003"))
    == "On 01.01.2003, defendant 2(a), Parvati Patil, was not on record."
  expect outcome(striking(defendant(4), "01.01.2010"))
    == "On 01.01.2010, defendant 4, The Tahsildar, was already struck out by the order dated 19.11.2008."
  expect outcome(striking(defendant(2), "01.01.2003"))
    == "That conflicts with the order dated 10.06.2004, when defendant 2, Ramrao Patil, would be already struck out by the order dated 01.01.2003."
}

test "an order about the dead, or about a grown party's minority, says why it can't be made" {
  date = "01.03.2027"
  expect outcome(OrderForm { kind: :death, date, subject: defendant(5) })
    == "On 01.03.2027, defendant 5, Yusuf Shaikh, was already recorded as deceased by the order dated 11.03.2024."
  expect outcome(OrderForm { kind: :majority, date, subject: defendant(1) })
    == "On 01.03.2027, defendant 1, Shankar Patil, was not a minor."
  expect outcome(OrderForm { kind: :majority, date, subject: defendant(2, branch: [3]) })
    == "On 01.03.2027, defendant 2(c), Anil Patil, was already declared major by the order dated 06.02.2012."
  expect outcome(OrderForm {
    kind: :death,
    date: "01.01.2020",
    subject: defendant(1),
    died_on: "02.01.2020",
  }) == "The date of death can't be after the date of the order."
}

test "saving a correction that changes nothing leaves the case as it was" {
  at = each(1..9)
  var case = example_case()
  correcting(at).save(edit case, day("2027-03-01"))
  expect case == example_case()
}

test "a correction is refused if the order has changed since the form opened" {
  var case = example_case()
  OrderForm { ..correcting(1), note: "First" }.save(edit case, day("2027-03-01"))
  expect correcting(1).save(edit case, day("2027-03-01")) fails Problem { text: changed_elsewhere }
}

test "a correction is refused if a deletion has moved a twin into its order's place" {
  var case = example_case()
  twin = OrderForm {
    kind: :guardianship,
    date: "01.02.2022",
    subject: defendant(1),
    guardian: "Uma",
  }

  for _ in 0..3 { twin.save(edit case, day("2027-03-01")) }
  form = OrderForm { ..OrderForm.correcting(Original(case.register, 10)), guardian: "Gita" }
  cancel(edit case.register, 9)
  expect outcome(form, before: case) == "saved"
  case.register.delete(9)
  expect outcome(form, before: case) == changed_elsewhere
}

test "people get the numbers that the form showed" {
  var case = example_case(), form = correcting(2)
  form.rows += [Row { id: 8, name: "Usha" }, Row { id: 9, name: "Vinod" }]
  shown = labels(form.rows, form.next_number(case))
  form.save(edit case, day("2027-03-01"))
  expect shown == ["2(a)", "2(b)", "2(c)", "2(d)", "2(e)"]
  expect case.register.orders[2].numbers().map(number => number.label()) == shown
}

test "only those whom an order could be about are offered" {
  offered = OrderForm { kind: :majority }.candidates(example_case(), day("2027-03-01"))
  expect offered.map(line => line.number.label()) == ["2(b)(ii)"]
}

test "correcting a cancelled order doesn't restore it" {
  var case = example_case()
  cancel(edit case.register, 1)
  form = OrderForm { ..OrderForm.correcting(Original(case.register, 1)), note: "Recalled" }
  form.save(edit case, day("2027-03-01"))
  expect case.register.orders[1].is_cancelled and case.register.orders[1].note == "Recalled"
}

fn naming(
  representatives: List<Number>,
  date: Str = "01.02.2025",
  subject: Number = parvati,
) -> OrderForm {
  OrderForm { kind: :substitution, date, subject, representatives }
}

test "a substitution says why someone can't be a representative" {
  expect outcome(naming([]))
    == "Enter at least one heir, or choose a party who's already on record."
  expect outcome(naming([parvati])) == "A party can't be their own representative."
  expect outcome(naming([defendant(2, branch: [2])]))
    == "On 01.02.2025, defendant 2(b), Vijay Patil, was already recorded as deceased by the order dated 04.10.2021."
  expect outcome(naming([defendant(4)]))
    == "On 01.02.2025, defendant 4, The Tahsildar, was already struck out by the order dated 19.11.2008."
  expect outcome(naming([defendant(5)]))
    == "On 01.02.2025, defendant 5, Yusuf Shaikh, was already recorded as deceased by the order dated 11.03.2024."
  expect outcome(naming([anil], subject: defendant(2)))
    == "On 01.02.2025, defendant 2(c), Anil Patil, was already an heir of defendant 2."
  expect outcome(naming([defendant(2, branch: [2])], date: "01.01.2010", subject: defendant(3)))
    == "saved"
  expect outcome(naming([defendant(2, branch: [2, 1])], date: "01.01.2010", subject: defendant(3)))
    == "On 01.01.2010, defendant 2(b)(i), Rekha Patil, was not on record."
}

test "a change that would undo a representative says which order named them" {
  case = represented()
  opening = "That conflicts with the order dated 01.02.2025, which names a representative for defendant 2(a). By then"
  expect outcome(striking(anil, "15.01.2025"), before: case)
    == "{opening} defendant 2(c), Anil Patil, would be already struck out by the order dated 15.01.2025."
  expect outcome(OrderForm { kind: :death, date: "15.01.2025", subject: anil }, before: case)
    == "{opening} defendant 2(c), Anil Patil, would be already recorded as deceased by the order dated 15.01.2025."
  expect outcome(striking(parvati, "01.06.2025"), before: case)
    == "On 01.06.2025, defendant 2(a), Parvati Patil, was already recorded as deceased by the order dated 01.02.2025."
  expect outcome(naming([anil], date: "01.06.2025"), before: case)
    == "On 01.06.2025, defendant 2(c), Anil Patil, was already a representative of defendant 2(a)."

  var changed = copy case
  original = Original(case.register, 7)
  expect revise(
    edit changed,
    original,
    Order { ..original.order, is_cancelled: true },
    [],
  ) fails Problem { text: "{opening} defendant 2(b)(i), Rekha Patil, would not be on record." }
  expect changed == case
}

test "a correction can put a new heir in the place of the representatives" {
  var case = represented()
  var form = OrderForm.correcting(Original(case.register, 9))
  form.save(edit case, day("2027-03-01"))
  expect case == represented()

  form.representatives = []
  expect outcome(form, before: case).starts_with("Enter at least one heir")
  form.rows[0].name = "Usha"
  form.save(edit case, day("2027-03-01"))
  expect case.register.orders[9].numbers() == [parvati.heir(1)]
  expect case.register.orders[9].representatives.is_empty()
}

test "representatives who were chosen before the kind of order was changed aren't saved" {
  var case = example_case()
  OrderForm { ..naming([anil]), kind: :death }.save(edit case, day("2027-03-01"))
  expect case.register.orders[9].representatives.is_empty()
}

fn closing(party: Number, date: Str) -> OrderForm {
  OrderForm { kind: :closing, date, subject: party, ground: :abated }
}

test "a closing is offered for the living and the outstanding" {
  form = OrderForm { kind: :closing, date: "01.02.2025" }
  offered = form.candidates(example_case(), day("2027-03-01")).map(line => line.number.label())
  expect offered == ["1(a)", "1(b)", "2", "1", "2(a)", "2(b)(i)", "2(b)(ii)", "2(c)", "3", "5", "6"]
  expect form.candidates(abated(), day("2027-03-01")).map(line => line.number.label())
    == offered.filter(label => label != "5")
}

test "a closing says why it can't be made" {
  expect outcome(OrderForm { ..closing(anil, "01.02.2025"), ground: none }) == "Choose the ground."
  expect outcome(OrderForm { ..closing(anil, "01.02.2025"), died_on: "02.02.2025" })
    == "The date of death can't be after the date of the order."
  expect outcome(closing(defendant(2), "01.06.2025"))
    == "On 01.06.2025, defendant 2, Ramrao Patil, was not outstanding, with defendant 2(a) as a legal representative."
  expect outcome(closing(defendant(5), "01.06.2025"), before: abated())
    == "On 01.06.2025, defendant 5, Yusuf Shaikh, was not outstanding, since the order dated 01.02.2025 had closed the death."
  expect outcome(naming([anil], date: "01.01.2025", subject: defendant(5)), before: abated())
    == "That conflicts with the order dated 01.02.2025, when defendant 5, Yusuf Shaikh, would not be outstanding, with defendant 2(c) as a legal representative."
}

// Adds defendant 7 and saves the form. It then cancels both orders, deletes the addition, and gives
// what the typist is told on restoring the other.
fn restored_without_seven(form: OrderForm) -> Text {
  var case = example_case()
  add_defendant(edit case.register, "2025-02-01", "Gopal Naik")
  form.save(edit case, day("2027-03-01"))
  for at in [10, 9] { cancel(edit case.register, at) }
  case.register.delete(9)
  original = Original(case.register, 9)
  revise(edit case, original, Order { ..original.order, is_cancelled: false }, []) catch problem {
    return problem.text
  }

  "restored"
}

test "a party whose order was deleted has no name, and no comma to set one off" {
  expect restored_without_seven(OrderForm {
    kind: :death,
    date: "01.02.2026",
    subject: defendant(7),
  }) == "On 01.02.2026, defendant 7 was not on record."
}

test "that's so in every order that could be about them or name them" {
  (date, subject) = ("01.02.2026", defendant(7))
  form = each(
    naming([subject], date: date),
    naming([anil], date: date, subject: subject),
    striking(subject, date),
    closing(subject, date),
    OrderForm { kind: :guardianship, date, subject, guardian: "Uma" },
  )
  expect restored_without_seven(form) == "On 01.02.2026, defendant 7 was not on record."
}
