// Deaths that need no heir.
import ../rules/chronology { Conflict, Flaw }
import ../rules/example { example_case }
import ../rules/fixtures {
  abated, cancel, close, day, defendant, entrants, parvati, rekha, remarks, represent, represented,
  strike_out, substitute, yusuf,
}
import ../rules/order { Order }
import ../rules/register { Refusal }
import ./checking { only_point, outstanding }

fn conflict(at: Size, flaw: Flaw) -> Refusal { :conflict(Conflict { at, flaw }) }

test "a closed death isn't outstanding, but is still flagged" {
  case = abated()
  expect remarks(case, yusuf) == [
    "Died on 27.01.2024; death recorded by order dated 11.03.2024",
    "Abated by order dated 01.02.2025",
  ]
  expect outstanding(case, date: "2025-01-31") == ["2(b)(ii)", "5"]
  expect outstanding(case, date: "2025-02-01") == ["2(b)(ii)"]
  expect only_point("Defendants 3 to 6 shall pay.", case: case).reasons == [
    "Defendant 4, The Tahsildar, was struck out by order dated 19.11.2008.",
    "Defendant 5, Yusuf Shaikh, died on 27.01.2024, and their part in the suit abated by order dated 01.02.2025.",
  ]
}

test "a substitution supersedes a closing, and the death can be closed again once it's outstanding" {
  var case = abated()
  substitute(edit case.register, "2025-06-01", yusuf, ["Salma Shaikh"])
  superseded: List<Text> = [
    "Died on 27.01.2024; legal representatives substituted by order dated 01.06.2025",
    "Abated by order dated 01.02.2025; superseded by order dated 01.06.2025",
  ]
  expect remarks(case, yusuf) == superseded
  expect remarks(case, yusuf, date: "2025-05-31") == remarks(abated(), yusuf)
  expect only_point("D5", case: case).reasons
    == ["Defendant 5, Yusuf Shaikh, died on 27.01.2024, and was succeeded by 5(a)."]

  strike_out(edit case.register, "2025-08-01", yusuf.heir(1))
  expect outstanding(case) == ["2(b)(ii)", "5"]
  close(edit case.register, "2025-09-01", yusuf)
  expect outstanding(case) == ["2(b)(ii)"]
  expect remarks(case, yusuf) == superseded + ["Abated by order dated 01.09.2025"]
  expect cancel(edit case.register, 11) fails conflict(12, :has_successor(yusuf.heir(1)))

  // Nor can the substitution be given another heir, or a representative.
  was = copy case.register.orders[10]
  expect case.register.revise(10, was, entrants(:second, ["Imran"])) fails conflict(
    12,
    :has_successor(yusuf.heir(2)),
  )
  expect case.register.revise(10, Order { ..was, representatives: [rekha] }, []) fails conflict(
    12,
    :has_successor(rekha),
  )
}

test "closing a living party records their death, even as a guardian" {
  var case = example_case()
  case.register.record(
    day("2022-02-01"),
    :guardianship(defendant(2, branch: [2, 2]), "Rekha Patil"),
    "",
    [],
  )
  close(edit case.register, "2025-02-01", rekha, ground: :dispensed_with)
  expect remarks(case, rekha) == [
    "Since deceased; death recorded by order dated 01.02.2025",
    "Substitution dispensed with by order dated 01.02.2025",
  ]
  expect outstanding(case) == ["2(b)(ii)", "5"]
  expect only_point("D2(b)(i)", case: case).reasons == [
    "Defendant 2(b)(i), Rekha Patil, has died, and substitution was dispensed with by order dated 01.02.2025.",
  ]

  expect close(edit case.register, "2025-06-01", rekha) fails conflict(11, :already_closed(10))
  expect close(edit case.register, "2025-06-01", defendant(2)) fails conflict(
    11,
    :has_successor(defendant(2, branch: [1])),
  )
  expect close(edit case.register, "2025-06-01", defendant(4)) fails conflict(11, :cannot_follow(4))
  cancel(edit case.register, 10)
  expect remarks(case, rekha).is_empty() and outstanding(case) == ["5"]
}

test "an earlier order can't settle a death that a later one closes" {
  var case = abated()
  expect close(edit case.register, "2025-01-01", yusuf) fails conflict(9, :already_closed(10))
  expect represent(edit case.register, "2025-01-01", yusuf, [rekha]) fails conflict(
    9,
    :has_successor(rekha),
  )
  expect strike_out(edit case.register, "2025-01-01", yusuf) fails conflict(9, :cannot_follow(10))
  expect case == abated()
}

test "a party whose death is closed can be struck out, and can't be a representative" {
  var case = abated()
  expect represent(edit case.register, "2025-03-01", rekha, [yusuf]) fails conflict(
    10,
    :unfit(yusuf, :gone(8)),
  )
  strike_out(edit case.register, "2025-06-01", yusuf)
  expect remarks(case, yusuf)[1..]
    == ["Abated by order dated 01.02.2025", "Struck out by order dated 01.06.2025"]
}

test "closings and representatives follow the remark on a death, with one day's as typed" {
  var case = represented()
  strike_out(edit case.register, "2025-06-01", rekha)
  strike_out(edit case.register, "2025-06-01", defendant(2, branch: [3]))
  close(edit case.register, "2025-06-01", parvati, ground: :dispensed_with)
  represent(edit case.register, "2025-06-01", parvati, [defendant(1)])
  expect remarks(case, parvati)[1..] == [
    "Represented by defendants 2(b)(i) and 2(c), already on record, by order dated 01.02.2025",
    "Substitution dispensed with by order dated 01.06.2025; superseded by order dated 01.06.2025",
    "Represented by defendant 1, already on record, by order dated 01.06.2025",
  ]
}
