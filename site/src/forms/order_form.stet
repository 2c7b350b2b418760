// The form for an order, and how it becomes a change to the register.
import time { Date }
import ../rules/case { Case }
import ../rules/chronology { may_follow }
import ../rules/english { dotted }
import ../rules/heading { Line, lines_on }
import ../rules/number { Number, Side }
import ../rules/order { Act, Entrant, Ground, Kind, Name, Order }
import ../rules/original { Original }
import ../rules/register { keeps_numbers, next_number }
import ./dates { past_date, read_date }
import ./people { People, Problem, Row, read_rows, rows_of, tidy }
import ./refusals { explain }
import ./revision { revise }

// Fields that the kind of order doesn't use are kept, in case the typist goes back, but not saved.
pub data OrderForm {
  kind: Kind,
  date: Text = "",
  subject: Number? = none,
  died_on: Text = "",
  ground: Ground? = none,
  guardian: Text = "",
  side: Side = :second,
  rows: List<Row> = [Row { id: 0 }],
  representatives: List<Number> = [],
  // What's typed in the box for representatives, until someone is picked.
  search: Text = "",
  note: Text = "",
  original: Original? = none,
}

pub fn OrderForm.correcting(original: Original) -> OrderForm {
  order = original.order
  OrderForm {
    kind: order.kind(),
    date: dotted(order.date),
    subject: order.act.subject(),
    died_on: order.act.died_on().map(date => dotted(date)) else "",
    ground: if order.act is :closing(_, _, ground) { ground } else { none },
    guardian: if order.act is :guardianship(_, name) { name } else { "" },
    side: order.newcomers.first()?.number.side else :second,
    rows: if order.newcomers.is_empty() { [Row { id: 0 }] } else { rows_of(order.newcomers) },
    representatives: order.representatives,
    note: order.note,
    original,
  }
}

// Whether an order of this kind could be made about the party next. `lines` is their heading.
pub fn can_apply(kind: Kind, line: Line, lines: [Line]) -> Bool {
  if kind is :filing | :addition { return false }
  line.history.all(step => may_follow(step.kind(), kind))
    and (kind != :majority or line.capacity() != :adult)
    and (kind != :closing or not line.is_gone() or line.lacks_heirs(lines))
}

pub fn OrderForm.candidates(self, case: Case, today: Date) -> List<Line> {
  lines = lines_on(case.register, read_date(@date) else today)
  lines.filter(line => can_apply(@kind, line, lines))
}

// The number that the first new person on the form will get.
pub fn OrderForm.next_number(self, case: Case) -> Number? {
  if @kind != :substitution {
    return next_number(case.register.orders, case.register.retired, @side, none)
  }

  if @subject is none { return none }
  next_number(case.register.orders, case.register.retired, @side, @subject)
}

pub fn OrderForm.save(self, edit case: Case, today: Date) {
  claim keeps_numbers((old case).register, case.register)
  claim if fails { identical(case, old case) }

  date = past_date(@date, "the date of the order", today)
  act = @act(today)
  people = @people(case)
  representatives: List<Number> = if @kind == :substitution { @representatives } else { [] }
  entrants =
    people.unnumbered.map(person => Entrant { side: act.subject()?.side else @side, person })
  order = Order { date, act, note: tidy(@note), newcomers: people.numbered, representatives }

  if @original is some(original) {
    revise(
      edit case,
      original,
      Order { ..order, is_cancelled: original.order.is_cancelled },
      entrants,
    )
  } else {
    case.register.record(
      date,
      act,
      order.note,
      entrants,
      representatives: representatives,
    ) catch refusal {
      fail explain(refusal, case, case.register.orders.size, order)
    }
  }
}

fn OrderForm.people(self, case: Case) -> People {
  if not @kind.brings_parties() { return People {} }
  if @kind != :substitution { return read_rows(@rows, case.proceeding.title(@side)) }
  if not @search.is_blank() {
    fail Problem {
      text: "Choose “{tidy(@search)}” from the list of parties already on record, or delete it.",
    }
  }

  if @rows.any(row => not row.is_blank()) { return read_rows(@rows, "heir") }
  if @representatives.is_empty() {
    fail Problem { text: "Enter at least one heir, or choose a party who's already on record." }
  }

  People {}
}

fn OrderForm.act(self, today: Date) -> Act {
  if @kind is :filing | :addition { return :addition }
  subject = @subject else fail Problem { text: "Choose the party from the list." }
  match @kind {
    :substitution => :substitution(subject, @date_of_death(today))
    :death => :death(subject, @date_of_death(today))
    :closing => :closing(subject, @date_of_death(today), @ground
      else fail Problem { text: "Choose the ground." })
    :striking_out => :striking_out(subject)
    :majority => :majority(subject)
    else => :guardianship(subject, Name.of(tidy(@guardian))
      else fail Problem { text: "Enter the guardian's name." })
  }
}

fn OrderForm.date_of_death(self, today: Date) -> Date? {
  if @died_on.is_blank() { none } else { past_date(@died_on, "the date of death", today) }
}
