// Short ways to write a case in a test, and the cases that several files of tests share.
import time { Date }
import ./case { Case, Proceeding }
import ./example { example_case }
import ./memo { memo_on }
import ./number { Number, Place, Side }
import ./order { Act, Entrant, Ground, Order, Person }
import ./register { Register }

// The day on which the page tests' clock begins. It's after every order in a test.
pub const today = "2027-03-01"

pub fn day(written: Str) -> Date { Date.parse(written) else panic("not a date") }

pub fn plaintiff(serial: Place, branch: List<Place> = []) -> Number {
  Number { side: :first, serial, branch }
}

pub fn defendant(serial: Place, branch: List<Place> = []) -> Number {
  Number { side: :second, serial, branch }
}

// Some of the example's defendants.
pub const parvati = defendant(2, branch: [1])
pub const rekha = defendant(2, branch: [2, 1])
pub const aarav = defendant(2, branch: [2, 2])
pub const anil = defendant(2, branch: [3])
pub const yusuf = defendant(5)

pub fn entrants(side: Side, names: [Str]) -> List<Entrant> {
  names.map(name => Entrant { side, person: Person { name } })
}

pub fn add_defendant(edit register: Register, date: Str, name: Str) {
  register.record(day(date), :addition, "", entrants(:second, [name]))
}

pub fn substitute(
  edit register: Register,
  date: Str,
  deceased: Number,
  heirs: [Str],
  representatives: [Number] = [],
) {
  act = Act.substitution(deceased, none)
  register.record(
    day(date),
    act,
    "",
    entrants(deceased.side, heirs),
    representatives: representatives,
  )
}

pub fn represent(edit register: Register, date: Str, deceased: Number, representatives: [Number]) {
  substitute(edit register, date, deceased, [], representatives: representatives)
}

pub fn strike_out(edit register: Register, date: Str, party: Number) {
  register.record(day(date), :striking_out(party), "", [])
}

pub fn close(edit register: Register, date: Str, party: Number, ground: Ground = :abated) {
  register.record(day(date), :closing(party, none, ground), "", [])
}

pub fn cancel(edit register: Register, at: Size) {
  register.revise(at, Order { ..register.orders[at], is_cancelled: true }, [])
}

pub fn restore(edit register: Register, at: Size) {
  register.revise(at, Order { ..register.orders[at], is_cancelled: false }, [])
}

pub fn cancel_and_delete(edit register: Register, at: Size) {
  cancel(edit register, at)
  register.delete(at)
}

// One plaintiff and five defendants, filed on the first day of 2000.
pub fn plain_suit() -> Register {
  defendants = entrants(:second, ["Bhim Rao", "Chandan Lal", "Devi Bai", "Eshwar", "Farid"])
  Register.file(day("2000-01-01"), entrants(:first, ["Asha"]) + defendants)
}

pub fn plain_case(proceeding: Proceeding = :suit) -> Case {
  Case { court: "", case_number: "", proceeding, register: plain_suit() }
}

// A plain suit in which a sixth defendant, with this name, has died.
pub fn mourning(name: Str) -> Case {
  var register = plain_suit()
  add_defendant(edit register, "2001-01-01", name)
  register.record(day("2002-01-01"), :death(defendant(6), none), "", [])
  Case { ..example_case(), register }
}

// The example, once 2(a) has died and 2(c) and 2(b)(i) have been named for her.
pub fn represented() -> Case {
  var case = example_case()
  act = Act.substitution(parvati, day("2025-01-10"))
  case.register.record(day("2025-02-01"), act, "", [], representatives: [anil, rekha])
  case
}

// The example, once defendant 5 has been closed as abated.
pub fn abated() -> Case {
  var case = example_case()
  close(edit case.register, "2025-02-01", yusuf)
  case
}

// What the heading says beneath a party's name.
pub fn remarks(case: Case, party: Number, date: Str = today) -> List<Text> {
  entries = memo_on(case, day(date)).blocks.flat_map(block => block.entries)
  entries.first_where(entry => entry.line.number == party)?.remarks else panic("not listed")
}
