import ./fixtures { cancel, day, defendant, entrants, plain_suit, strike_out }
import ./order { Entrant }

fn standings(register: Register, date: Str) -> List<Text> {
  lines_on(register, day(date))
    .filter(line => line.number.side == :second)
    .map(line => "{line.number.label()} {line.standing().name}")
}

fn line(register: Register, date: Str, number: Number) -> Line {
  lines_on(register, day(date)).first_where(it => it.number == number) else panic("not listed")
}

test "nobody is listed before the filing" {
  expect lines_on(plain_suit(), day("1999-12-31")).is_empty()
  expect lines_on(plain_suit(), day("2000-01-01")).size == 6
}

test "an order counts from the day that it's made, and not from the day of the death" {
  var register = plain_suit()
  act = Act.substitution(defendant(2), day("2004-03-01"))
  register.record(day("2004-06-10"), act, "", entrants(:second, ["Gita", "Hari"]))
  expect standings(register, "2004-06-09") == standings(plain_suit(), "2004-06-09")
  expect standings(register, "2004-06-10")[..5]
    == ["1 on_record", "2 deceased", "2(a) on_record", "2(b) on_record", "3 on_record"]
}

test "a cancelled order has no effect" {
  var register = plain_suit()
  strike_out(edit register, "2004-01-01", defendant(1))
  expect standings(register, "2005-01-01")[0] == "1 struck_out"
  cancel(edit register, 1)
  expect standings(register, "2005-01-01")[0] == "1 on_record"
}

test "the guardian is the latest by date, whichever order was typed first" {
  var register = plain_suit()
  child = Entrant { side: :second, person: Person { name: "Munna", capacity: :minor("") } }
  register.record(day("2001-01-01"), :addition, "", [child])
  register.record(day("2009-01-01"), :majority(defendant(6)), "", [])
  register.record(day("2005-01-01"), :guardianship(defendant(6), "Vimla"), "", [])
  register.record(day("2002-01-01"), :guardianship(defendant(6), "Uma"), "", [])

  expect line(register, "2001-12-31", defendant(6)).lacks_guardian()
  expect line(register, "2004-12-31", defendant(6)).capacity() == :minor("Uma")
  expect line(register, "2008-12-31", defendant(6)).capacity() == :minor("Vimla")
  expect line(register, "2009-01-01", defendant(6)).capacity() == :adult
}

type Few = Int where 0 <= it <= 7
data Attempt { kind: Kind, year: Few, party: Few, side: Side, is_cancelled: Bool }

// Makes whichever of the attempts the register accepts.
fn register_after(attempts: [Attempt]) -> Register {
  var register = plain_suit()
  for attempt in attempts {
    numbers = register.orders.flat_map(order => order.numbers()).reversed()
    number = numbers[attempt.party % numbers.size]
    act: Act = match attempt.kind {
      :filing | :addition => :addition
      :substitution => :substitution(number, none)
      :death => :death(number, none)
      :striking_out => :striking_out(number)
      :guardianship => :guardianship(number, "Uma")
      :majority => :majority(number)
      :closing => :closing(number, none, :abated)
    }

    people = if attempt.kind.brings_parties() { entrants(attempt.side, ["X", "Y"]) } else { [] }
    at = register.orders.size
    register.record(day("200{attempt.year}-01-01"), act, "", people) catch _ { continue }
    if attempt.is_cancelled { cancel(edit register, at) }
  }

  register
}

test "an heir is listed under someone who has died, on every date" (attempts: List<Attempt>) {
  register = register_after(attempts)
  for year in 0..=7 {
    lines = lines_on(register, day("200{year}-01-01"))
    for at, heir in lines {
      predecessor = heir.number.predecessor() else continue
      above = lines[..at].last_where(it => it.number.branch.size < heir.number.branch.size)
      expect above?.number == predecessor
      expect above.map(it => it.standing()) == Standing.deceased
    }
  }
}
