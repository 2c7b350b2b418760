// Short ways to write a case in a test.
import time { Date }
import ./number { Number, Place, Side }
import ./order { Entrant, Person }
import ./register { Register }

pub fn day(written: Str) -> Date { Date.parse(written) else panic("not a date") }

pub fn plaintiff(serial: Place, branch: List<Place> = []) -> Number {
  Number { side: :first, serial, branch }
}

pub fn defendant(serial: Place, branch: List<Place> = []) -> Number {
  Number { side: :second, serial, branch }
}

pub fn entrants(side: Side, names: [Str]) -> List<Entrant> {
  names.map(name => Entrant { side, person: Person { name } })
}

// One plaintiff and five defendants, filed on the first day of 2000.
pub fn plain_suit() -> Register {
  defendants = entrants(:second, ["Bhim Rao", "Chandan Lal", "Devi Bai", "Eshwar", "Farid"])
  Register.file(day("2000-01-01"), entrants(:first, ["Asha"]) + defendants)
}
