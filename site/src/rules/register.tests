import json
import ./chronology { Flaw, Unfitness }
import ./fixtures {
  add_defendant, cancel, cancel_and_delete, day, defendant, entrants, plain_suit, plaintiff,
  represent, restore, strike_out, substitute,
}

fn Register.labels(self, at: Size) -> List<Text> { @orders[at].numbers().map(it => it.label()) }

// What's wrong once the act is added to the register, and with which order.
fn conflict_after(register: Register, date: Str, act: Act) -> (Size, Flaw)? {
  var changed = copy register
  heirs = if act is :substitution(_, _) { entrants(:second, ["Heir"]) } else { [] }
  changed.record(day(date), act, "", heirs) catch refusal {
    :conflict(conflict) = refusal else panic("refused for another reason")
    return (conflict.at, conflict.flaw)
  }

  none
}

test "each side is numbered from 1" {
  expect plain_suit().labels(0) == ["1", "1", "2", "3", "4", "5"]
}

test "the number of someone who was struck out isn't given again" {
  var register = plain_suit()
  strike_out(edit register, "2001-01-01", defendant(5))
  add_defendant(edit register, "2002-01-01", "Gopal")
  expect register.labels(2) == ["6"]
}

test "the numbers of a cancelled order aren't given again" {
  var register = plain_suit()
  add_defendant(edit register, "2001-01-01", "Gopal")
  cancel(edit register, 1)
  add_defendant(edit register, "2002-01-01", "Hari")
  expect register.labels(2) == ["7"]
}

test "an old order that's typed in late moves nobody's number" {
  var register = plain_suit()
  add_defendant(edit register, "2010-01-01", "Gopal")
  add_defendant(edit register, "2005-01-01", "Hari")
  expect (register.labels(1), register.labels(2)) == (["6"], ["7"])
}

test "heirs go beneath the deceased, and later ones carry on the lettering" {
  var register = plain_suit()
  substitute(edit register, "2001-01-01", defendant(2), ["Gita", "Hari"])
  substitute(edit register, "2002-01-01", defendant(2, branch: [1]), ["Indu", "Jai"])
  substitute(edit register, "2003-01-01", defendant(2), ["Kamla"])
  add_defendant(edit register, "2004-01-01", "Lata")
  expect register.labels(1) == ["2(a)", "2(b)"]
  expect register.labels(2) == ["2(a)(i)", "2(a)(ii)"]
  expect (register.labels(3), register.labels(4)) == (["2(c)"], ["6"])
}

test "someone left out of the filing takes the next number that's free" {
  var register = plain_suit()
  add_defendant(edit register, "2001-01-01", "Gopal")
  register.revise(0, copy register.orders[0], entrants(:second, ["Hari"]))
  expect register.labels(0).last() == "7"
}

test "an order has to make sense on its date" {
  var register = plain_suit()
  add_defendant(edit register, "2005-01-01", "Gopal")
  substitute(edit register, "2006-01-01", defendant(2), ["Hari"])
  strike_out(edit register, "2007-01-01", defendant(3))

  expect conflict_after(register, "1999-12-31", :striking_out(defendant(1))) == (4, :before_filing)
  expect conflict_after(register, "2004-12-31", :striking_out(defendant(6))) == (4, :not_on_record)
  expect conflict_after(register, "2005-01-01", :striking_out(defendant(6))) is none
  expect conflict_after(register, "2008-01-01", :striking_out(plaintiff(2))) == (4, :not_on_record)
  expect conflict_after(register, "2008-01-01", :majority(defendant(1))) == (4, :not_a_minor)
  expect conflict_after(register, "2008-01-01", :death(defendant(1), day("2008-01-02")))
    == (4, :death_after_order)
  expect conflict_after(register, "2008-01-01", :guardianship(defendant(2), "Uma"))
    == (4, :cannot_follow(2))
  expect conflict_after(register, "2007-01-01", :substitution(defendant(3), none))
    == (4, :cannot_follow(3))
}

test "an old order can't make nonsense of a later one" {
  var register = plain_suit()
  substitute(edit register, "2006-01-01", defendant(2), ["Hari"])
  expect conflict_after(register, "2003-01-01", :striking_out(defendant(2)))
    == (1, :cannot_follow(2))
  expect conflict_after(register, "2003-01-01", :death(defendant(2), none)) is none
}

test "an order that another depends on can't be cancelled" {
  var register = plain_suit()
  add_defendant(edit register, "2001-01-01", "Gopal")
  substitute(edit register, "2002-01-01", defendant(6), ["Hari"])
  expect cancel(edit register, 1) fails Refusal.conflict(Conflict { at: 2, flaw: :not_on_record })
  expect cancel(edit register, 0) fails Refusal.malformed
  cancel(edit register, 2)
  cancel(edit register, 1)
}

test "a correction can't drop anyone or change a number" {
  var register = plain_suit(), filing = copy register.orders[0]
  filing.newcomers[5].number = defendant(9)
  expect register.revise(0, filing, []) fails Refusal.malformed
  filing.newcomers.truncate(5)
  expect register.revise(0, filing, []) fails Refusal.malformed
}

test "a saved register is only read if it keeps the rules" {
  var register = plain_suit()
  substitute(edit register, "2001-01-01", defendant(2), ["Gita"])
  saved = json.encode(register)
  expect json.try_decode<Register>(saved) == register
  expect json.try_decode<Register>(saved.replace(`"serial":5`, `"serial":4`)) is none
  expect json.try_decode<Register>(saved.replace(`2,"branch":[1]`, `3,"branch":[1]`)) is none
  expect json.try_decode<Register>(saved.replace("2001-01-01", "1990-01-01")) is none
}

test "a cancelled order doesn't stand in the way of another" {
  var register = plain_suit()
  strike_out(edit register, "2001-01-01", defendant(2))
  cancel(edit register, 1)
  substitute(edit register, "2002-01-01", defendant(2), ["Gita"])
  expect restore(edit register, 1) fails Refusal.conflict(Conflict {
    at: 2,
    flaw: :cannot_follow(1),
  })
}

test "the last number is given, and then a side is full" {
  saved = json.encode(plain_suit()).replace(`"serial":5`, `"serial":9998`)
  var register = json.try_decode<Register>(saved) else panic("not read")
  two = entrants(:second, ["Gopal", "Hari"])
  expect register.record(day("2001-01-01"), :addition, "", two) fails Refusal.out_of_numbers
  add_defendant(edit register, "2001-01-01", "Gopal")
  expect register.labels(1) == ["9999"]
  expect add_defendant(edit register, "2002-01-01", "Hari") fails Refusal.out_of_numbers
  substitute(edit register, "2002-01-01", defendant(9999), ["Hari"])
  register.record(day("2002-01-01"), :addition, "", entrants(:first, ["Indu"]))
  expect (register.labels(2), register.labels(3)) == (["9999(a)"], ["2"])
}

fn unfit(at: Size, party: Number, why: Unfitness) -> Refusal {
  :conflict(Conflict { at, flaw: :unfit(party, why) })
}

test "representatives get no number, and take none from a new heir" {
  var register = plain_suit()
  represent(edit register, "2001-01-01", defendant(2), [defendant(3), plaintiff(1)])
  substitute(edit register, "2002-01-01", defendant(2), ["Gita"])
  add_defendant(edit register, "2003-01-01", "Hari")
  expect [register.labels(1), register.labels(2), register.labels(3)] == [[], ["2(a)"], ["6"]]
  expect json.try_decode<Register>(json.encode(register)) == register
}

test "a representative is living, on record and new to the deceased" {
  var register = plain_suit()
  substitute(edit register, "2001-01-01", defendant(2), ["Gita"])
  represent(edit register, "2002-01-01", defendant(2), [defendant(1)])
  register.record(day("2002-01-01"), :death(defendant(3), none), "", [])
  strike_out(edit register, "2002-01-01", defendant(4))
  add_defendant(edit register, "2004-01-01", "Hari")
  (party, why) = each(
    (defendant(2), Unfitness.is_deceased),
    (defendant(2, branch: [1]), Unfitness.is_heir),
    (defendant(1), Unfitness.already_named),
    (defendant(3), Unfitness.gone(3)),
    (defendant(4), Unfitness.gone(4)),
    (defendant(5), Unfitness.already_named),
    (defendant(6), Unfitness.not_on_record),
    (defendant(7), Unfitness.not_on_record),
  )
  expect refusal(register, it => represent(edit it, "2003-01-01", defendant(2), [
    defendant(5),
    party,
  ])) == unfit(6, party, why)
}

// Why the change is refused, which has to leave the register as it was.
fn refusal(register: Register, change: fn(edit Register) fails Refusal) -> Refusal? {
  var changed = copy register
  change(edit changed) catch refused {
    expect changed == register
    return refused
  }

  none
}

test "only a substitution has representatives, and it needs somebody" {
  var register = plain_suit()
  expect represent(edit register, "2001-01-01", defendant(2), []) fails Refusal.conflict(Conflict {
    at: 1,
    flaw: :brings_nobody,
  })

  expect register.record(day("2001-01-01"), :addition, "", [], representatives: [
    defendant(1),
  ]) fails Refusal.malformed
}

test "one day's orders are taken as typed" {
  var register = plain_suit()
  represent(edit register, "2001-01-01", defendant(1), [defendant(2)])
  represent(edit register, "2001-01-01", defendant(2), [defendant(3)])
  expect refusal(register, it => represent(edit it, "2001-01-01", defendant(3), [defendant(1)]))
    == unfit(3, defendant(1), :gone(1))

  add_defendant(edit register, "2001-01-01", "Gopal")
  represent(edit register, "2001-01-01", defendant(3), [defendant(6)])
  corrected = Order { ..register.orders[1], representatives: [defendant(6)] }
  expect refusal(register, it => it.revise(1, corrected, []))
    == unfit(1, defendant(6), :not_on_record)
}

test "no other change can take a representative off the record before they were named" {
  var register = plain_suit()
  add_defendant(edit register, "2001-01-01", "Gopal")
  strike_out(edit register, "2002-01-01", defendant(6))
  cancel(edit register, 2)
  represent(edit register, "2003-01-01", defendant(1), [defendant(6)])
  expect refusal(register, it => cancel(edit it, 1)) == unfit(3, defendant(6), :not_on_record)
  expect refusal(
    register,
    it => it.revise(1, Order { ..register.orders[1], date: day("2003-01-02") }, []),
  ) == unfit(3, defendant(6), :not_on_record)
  expect refusal(register, it => restore(edit it, 2)) == unfit(3, defendant(6), :gone(2))
  expect refusal(register, it => represent(edit it, "2002-01-01", defendant(1), [defendant(6)]))
    == unfit(3, defendant(6), :already_named)
}

test "a saved register is refused if a representative couldn't have been named" {
  var register = plain_suit()
  represent(edit register, "2001-01-01", defendant(2), [defendant(3)])
  named = `"representatives":[{"side":"second","serial":`
  saved = json.encode(register).replace(named + "3", named + each("2", "9"))
  expect json.try_decode<Register>(saved) is none
}

test "a deleted order leaves the others in their sequence" {
  var register = plain_suit()
  strike_out(edit register, "2001-01-01", defendant(1))
  for name in ["Gopal", "Hari"] { add_defendant(edit register, "2001-01-01", name) }
  before = copy register.orders
  cancel_and_delete(edit register, 1)
  expect register.orders == [before[0], before[2], before[3]]
}

test "the numbers of a deleted order aren't given again, even once it has been saved and read" {
  var register = plain_suit()
  add_defendant(edit register, "2001-01-01", "Gopal")
  substitute(edit register, "2001-01-01", defendant(2), ["Gita", "Hari"])
  for _ in 0..2 { cancel_and_delete(edit register, 1) }
  saved = json.encode(register)
  expect ["Gopal", "Gita", "Hari", "2001", "addition"].all(word => not saved.contains(word))

  register = json.try_decode<Register>(saved) else panic("not read")
  register.revise(0, copy register.orders[0], entrants(:second, ["Indu"]))
  substitute(edit register, "2002-01-01", defendant(2), ["Jai"])
  substitute(edit register, "2002-01-01", defendant(3), ["Kamla"])
  register.record(day("2002-01-01"), :addition, "", entrants(:first, ["Lata"]))
  expect register.labels(0).last() == "7"
  expect [register.labels(1), register.labels(2), register.labels(3)] == [["2(c)"], ["3(a)"], ["2"]]
}

test "a saved register is refused if someone has a retired number" {
  var register = plain_suit()
  add_defendant(edit register, "2001-01-01", "Gopal")
  cancel_and_delete(edit register, 1)
  saved = json.encode(register)
  expect json.try_decode<Register>(saved) == register
  expect json.try_decode<Register>(saved.replace(`"serial":5`, `"serial":6`)) is none
  expect json.try_decode<Register>(saved.replace(`"deletions":[1]`, `"deletions":[]`)) is none
}

test "an order about someone whose own order was deleted can't be restored" {
  var register = plain_suit()
  add_defendant(edit register, "2001-01-01", "Gopal")
  register.record(day("2002-01-01"), :death(defendant(6), none), "", [])
  cancel(edit register, 2)
  cancel_and_delete(edit register, 1)
  expect refusal(register, it => restore(edit it, 1))
    == Refusal.conflict(Conflict { at: 1, flaw: :not_on_record })
}
