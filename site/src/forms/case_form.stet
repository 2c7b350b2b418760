// The form for a case's court, number and original parties.
import time { Date }
import ../rules/case { Case, Proceeding }
import ../rules/english { dotted }
import ../rules/number { Number, Side }
import ../rules/order { Entrant, Order, Party }
import ../rules/original { Original }
import ../rules/register { Register, keeps_numbers, next_number }
import ./dates { past_date }
import ./people { Problem, Row, read_rows, rows_of, tidy }
import ./refusals { changed_elsewhere }
import ./revision { revise }

// `original` is the case that's being corrected, as it was when the form opened.
pub data CaseForm {
  court: Text = "",
  case_number: Text = "",
  proceeding: Proceeding = :suit,
  filed_on: Text = "",
  first: List<Row> = [Row { id: 0 }],
  second: List<Row> = [Row { id: 0 }],
  original: Case? = none,
}

// Until its first order, a case's list is only a copy of the plaint, and can be retyped freely.
// Deleting that order doesn't free the list again, since retyping it would forget retired numbers.
pub fn has_fixed_numbers(case: Case) -> Bool {
  claim result == (case.register.orders.size + case.register.deletions.size > 1)

  case.register.orders.size > 1 or not case.register.deletions.is_empty()
}

pub fn CaseForm.correcting(case: Case) -> CaseForm {
  CaseForm {
    court: case.court,
    case_number: case.case_number,
    proceeding: case.proceeding,
    filed_on: dotted(case.register.filed_on()),
    first: original_rows(case, :first),
    second: original_rows(case, :second),
    original: case,
  }
}

fn original_rows(case: Case, side: Side) -> List<Row> {
  rows = rows_of(case.register.orders[0].newcomers.filter(party => party.number.side == side))
  if has_fixed_numbers(case) { rows } else { rows.map(row => Row { ..row, number: none }) }
}

pub fn CaseForm.next_number(self, side: Side) -> Number? {
  if @original is some(case) and has_fixed_numbers(case) {
    return next_number(case.register.orders, case.register.retired, side, none)
  }

  Number { side, serial: 1 }
}

pub fn CaseForm.read(self, today: Date) -> Case {
  if tidy(@case_number).is_empty() { fail Problem { text: "Enter the case number." } }
  filed_on = past_date(@filed_on, "the date of filing", today)
  var numbered = List<Party>(), entrants = List<Entrant>()
  for side in Side.all {
    people = read_rows(if side == :first { @first } else { @second }, @proceeding.title(side))
    numbered += people.numbered
    entrants += people.unnumbered.map(person => Entrant { side, person })
  }

  register = if @original is some(case) and has_fixed_numbers(case) {
    with_corrected_filing(case, filed_on, numbered, entrants)
  } else {
    Register.file(filed_on, entrants) catch _ { fail Problem { text: "That's too many parties." } }
  }

  Case { court: tidy(@court), case_number: tidy(@case_number), proceeding: @proceeding, register }
}

fn with_corrected_filing(
  case: Case,
  date: Date,
  corrected: [Party],
  omitted: [Entrant],
) -> Register {
  filing = case.register.orders[0]
  newcomers =
    filing.newcomers.map(was => corrected.first_where(it => it.number == was.number) else was)
  var revised = copy case
  revise(edit revised, Original(case.register, 0), Order { ..filing, date, newcomers }, omitted)
  revised.register
}

// Saves a correction over the case that it was begun from.
pub fn CaseForm.save(self, edit case: Case, today: Date) {
  claim if has_fixed_numbers(old case) { keeps_numbers((old case).register, case.register) }
  claim if fails { identical(case, old case) }

  if @original != case { fail Problem { text: changed_elsewhere } }
  case = @read(today)
}
