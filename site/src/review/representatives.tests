// Parties who are already on record, and stand for one who has died.
import ../rules/example { example_case }
import ../rules/fixtures {
  aarav, anil, day, defendant, parvati, plaintiff, rekha, remarks, represent, represented,
  strike_out, substitute, today,
}
import ../rules/lifelines { lifelines }
import ../rules/memo { memo_on }
import ../rules/order { Order }
import ./checking { only_point, outstanding, reviewed }
import ./review { Point }

test "the heading names the representatives on both lines, and gives nobody a number" {
  case = represented()
  expect memo_on(case, day(today)).blocks.sum(block => block.entries.size) == 15
  expect remarks(case, parvati) == [
    "Died on 10.01.2025; death recorded by order dated 01.02.2025",
    "Represented by defendants 2(b)(i) and 2(c), already on record, by order dated 01.02.2025",
  ]

  also = "Also legal representative of defendant 2(a) by order dated 01.02.2025"
  expect remarks(case, rekha) == [also]
  expect remarks(case, anil) == ["Declared major by order dated 06.02.2012", also]
  expect outstanding(case) == ["2(b)(ii)", "5"]
  expect memo_on(case, day("2025-01-31")) == memo_on(example_case(), day("2025-01-31"))
}

test "representatives may be from both sides, beside a new heir" {
  var case = example_case()
  substitute(edit case.register, "2025-02-01", defendant(3), ["Sachin Deshmukh"], representatives: [
    defendant(1), plaintiff(2),
  ])
  expect case.identify(defendant(3, branch: [1])) == "defendant 3(a), Sachin Deshmukh"
  expect remarks(case, defendant(3)) == [
    "Since deceased; legal representatives substituted by order dated 01.02.2025",
    "Represented by plaintiff 2 and defendant 1, already on record, by order dated 01.02.2025",
  ]
  expect remarks(case, plaintiff(2))
    == ["Also legal representative of defendant 3 by order dated 01.02.2025"]
}

test "the remark on a death dates the first new heirs, and the rest follow it oldest first" {
  var case = example_case()
  substitute(edit case.register, "2025-06-01", defendant(5), ["Salma Shaikh"], representatives: [
    defendant(3),
  ])
  represent(edit case.register, "2025-02-01", defendant(5), [defendant(6)])
  first = "Represented by defendant 6, already on record, by order dated 01.02.2025"
  expect remarks(case, defendant(5), date: "2025-05-31")
    == ["Died on 27.01.2024; death recorded by order dated 11.03.2024", first]
  expect remarks(case, defendant(5)) == [
    "Died on 27.01.2024; legal representatives substituted by order dated 01.06.2025",
    first,
    "Represented by defendant 3, already on record, by order dated 01.06.2025",
  ]
  expect remarks(case, defendant(5, branch: [1])).is_empty()
}

test "a representative keeps a remark for each naming, even once struck out" {
  var case = represented()
  represent(edit case.register, "2024-06-01", defendant(5), [anil])
  strike_out(edit case.register, "2025-06-01", anil)
  expect remarks(case, anil) == [
    "Also legal representative of defendant 5 by order dated 01.06.2024",
    "Also legal representative of defendant 2(a) by order dated 01.02.2025",
    "Struck out by order dated 01.06.2025",
  ]
}

test "a dead party is outstanding once all their representatives are struck out" {
  var case = represented()
  strike_out(edit case.register, "2025-06-01", rekha)
  strike_out(edit case.register, "2025-08-01", anil)
  expect outstanding(case, date: "2025-07-31") == ["2(b)(ii)", "5"]
  expect outstanding(case, date: "2025-08-01") == ["2(a)", "2(b)(ii)", "5"]
  line = lifelines(case.register, day(today)).first_where(it => it.line.number == parvati)
  expect (line?.stretches else []).map(it => "{it.phase.name} {it.from} {it.to}")
    == ["adult 2004-06-10 2025-02-01", "unrepresented 2025-08-01 2027-03-01"]

  case.register.revise(
    9,
    Order { ..case.register.orders[9], representatives: [anil, rekha, defendant(1)] },
    [],
  )
  expect outstanding(case) == ["2(b)(ii)", "5"]
}

test "a dead representative is outstanding, and not the party whom they represent" {
  var case = example_case()
  represent(edit case.register, "2025-02-01", parvati, [anil])
  case.register.record(day("2025-06-01"), :death(anil, none), "", [])
  expect outstanding(case) == ["2(b)(ii)", "2(c)", "5"]
}

test "naming a representative records a guardian's death" {
  var case = example_case()
  case.register.record(day("2022-02-01"), :guardianship(aarav, "Rekha Patil"), "", [])
  represent(edit case.register, "2025-02-01", rekha, [anil])
  expect (outstanding(case, date: "2025-01-31"), outstanding(case)) == (["5"], ["2(b)(ii)", "5"])
}

fn Point.gone(self) -> List<Text> { @finding.gone.map(line => line.number.label()) }

const parvati_died = "Defendant 2(a), Parvati Patil, died on 10.01.2025, and is represented by defendants 2(b)(i) and 2(c)."

test "a represented party is flagged, and their representatives aren't" {
  found = only_point("Defendant 2(a) shall pay.", case: represented())
  expect found.finding.verdict() == :flagged and found.reasons == [parvati_died]
  expect found.remainder == "Defendants 2(b)(i) and 2(c)"
  expect reviewed("Defendant 2(c) shall pay.", case: represented()).count(:clear) == 1
}

test "a reference follows representatives through later deaths, and has each person once" {
  var case = represented()
  draft = "Defendant 2(a) shall pay."
  substitute(edit case.register, "2025-06-01", anil, ["Meena Patil"])
  expect only_point(draft, case: case).gone() == ["2(a)", "2(c)"]
  expect only_point(draft, case: case).remainder == "Defendants 2(b)(i) and 2(c)(i)"

  represent(edit case.register, "2025-08-01", rekha, [aarav, anil.heir(1)])
  expect only_point(draft, case: case).reasons == [
    parvati_died,
    "Defendant 2(b)(i), Rekha Patil, has died, and is represented by defendants 2(b)(ii) and 2(c)(i).",
    "Defendant 2(c), Anil Patil, has died, and was succeeded by 2(c)(i).",
    "Defendant 2(b)(ii), Aarav Patil, is a minor with no guardian ad litem on record.",
  ]
  expect only_point(draft, case: case).remainder == "Defendants 2(b)(ii) and 2(c)(i)"
  expect only_point(draft, case: case, date: "2025-05-31") == only_point(draft, case: represented())
}

test "a reference follows the representatives of a representative's heir" {
  var case = represented()
  substitute(edit case.register, "2025-06-01", anil, ["Meena Patil"])
  represent(edit case.register, "2025-08-01", anil.heir(1), [plaintiff(2)])
  expect only_point("D2(a)", case: case).gone() == ["2(a)", "2(c)", "2(c)(i)"]
  expect only_point("D2(a)", case: case).remainder == "plaintiff 2 and defendant 2(b)(i)"
}

test "those who remain may be on both sides" {
  var case = example_case()
  substitute(edit case.register, "2025-02-01", defendant(3), ["Sachin Deshmukh"], representatives: [
    defendant(1), plaintiff(2),
  ])
  found = only_point("Defendants 3 to 4 shall pay.", case: case)
  expect found.reasons == [
    "Defendant 3, Kamala Deshmukh, has died, was succeeded by 3(a), and is represented by plaintiff 2 and defendant 1.",
    "Defendant 4, The Tahsildar, was struck out by order dated 19.11.2008.",
  ]
  expect found.remainder == "Plaintiff 2 and defendants 1 and 3(a)"
}

test "a representative who's struck out is reported, and doesn't remain" {
  var case = represented()
  strike_out(edit case.register, "2025-06-01", rekha)
  strike_out(edit case.register, "2025-08-01", anil)
  before = only_point("Defendant 2(a) shall pay.", case: case, date: "2025-07-31")
  expect before.gone() == ["2(a)", "2(b)(i)"] and before.remainder == "Defendant 2(c)"
  after = only_point("Defendant 2(a) shall pay.", case: case, date: "2025-08-01")
  expect after.reasons[0]
    == "Defendant 2(a), Parvati Patil, died on 10.01.2025, and no legal representative is on record."
  expect after.gone() == ["2(a)", "2(b)(i)", "2(c)"] and after.remainder is none
}

test "a representative whose guardian has died is reported, and so is one who had died by the date" {
  var case = example_case()
  case.register.record(day("2022-02-01"), :guardianship(aarav, "Rekha Patil"), "", [])
  represent(edit case.register, "2025-02-01", defendant(3), [aarav, defendant(1)])
  case.register.record(day("2025-03-01"), :death(rekha, none), "", [])
  case.register.record(day("2025-08-01"), :death(defendant(1), day("2025-01-01")), "", [])
  expect only_point("D3", case: case, date: "2025-06-01").reasons[1..] == [
    "Defendant 1, Shankar Patil, died on 01.01.2025, though that wasn't recorded until 01.08.2025.",
    "Defendant 2(b)(ii), Aarav Patil, is a minor whose guardian ad litem, defendant 2(b)(i), Rekha Patil, has died.",
  ]
}

test "a name or a whole side doesn't follow representatives" {
  var case = example_case()
  represent(edit case.register, "2025-02-01", plaintiff(2), [anil])
  strike_out(edit case.register, "2025-06-01", anil)
  expect only_point("Mahadev Patil", case: case).gone() == ["2"]
  expect only_point("the plaintiffs", case: case).gone() == ["1", "2"]
}
