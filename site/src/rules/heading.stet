// The list of parties as it stood on a date.
import time { Date }
import ./chronology { representatives_are_fit, succeeded_are_never_struck_out }
import ./number { Number, Side, keys_are_in_heading_order }
import ./order { Act, Capacity, Kind, Name, Order, Party, Person, kind_of }
import ./register { Register, has_unique_numbers }

part proofs/heading

pub type Standing = on_record | deceased | struck_out

// Something that an order did about a party.
pub data Step { date: Date, act: Act, has_newcomers: Bool, representatives: List<Number> }

// An order's naming of a party to represent someone who has died.
pub data Duty { date: Date, deceased: Number }

// `arrival` brought the party on record, and `history` is what came after. That and `duties` are
// oldest first.
pub data Line {
  number: Number,
  person: Person,
  arrival: Step,
  history: List<Step>,
  duties: List<Duty>,
}

pub fn lines_on(register: Register, date: Date) -> List<Line> {
  // Everyone who was brought on record by that date is listed, and nobody else is.
  claim every number: Number {
    result.any(line => line.number == number) == register.orders.any(
      order => not order.is_cancelled and order.date <= date and order.brings(number)
    )
  }

  // A party is shown as gone just if an order made by that date says so.
  claim every line in result { line.is_gone() == is_gone(register, line.number, date) }
  claim every number: Number {
    if is_gone(register, number, date) { result.any(line => line.number == number) }
  }

  // The lines are in the order of their numbers, so no number is listed twice.
  claim every later in 0..result.size {
    every earlier in 0..later { result[earlier].number.comes_before(result[later].number) }
  }

  claim result.all_distinct(line => line.number)

  // Each has the name, particulars and date of the order that brought the party on record, and
  // every order made by the date that's about them or names them as a representative.
  claim every line in result {
    is_from_orders(
      line,
      register.orders.filter(order => not order.is_cancelled and order.date <= date),
    )
  }

  found = lines_from(register.orders.filter(order => order.is_in_force(date)))
  spec unsorted = found
  lines = in_heading_order(found)
  proof permutation_has_same_items(lines, unsorted)
  proof permutation_distinct(lines, unsorted, line => line.number)
  prove every number: Number {
    lines.any(line => line.number == number) == unsorted.any(line => line.number == number)
  }

  prove lines.all_distinct(line => line.number)
  prove every later in 0..lines.size {
    every earlier in 0..later { lines[earlier].number.comes_before(lines[later].number) }
  } by {
    keys_are_in_heading_order(lines[earlier].number, lines[later].number)
  }

  lines
}

spec fn is_from_orders(line: Line, orders: [Order]) -> Bool {
  has_arrival = any order in orders {
    order.newcomers.has(Party { number: line.number, person: line.person })
      and is_step_of(line.arrival, order)
  }

  has_arrival
    and is_history(line.history, line.number, orders)
    and are_duties(line.duties, line.number, orders)
}

spec fn is_step_of(step: Step, order: Order) -> Bool {
  (step.date, step.act) == (order.date, order.act)
    and step.has_newcomers == (order.newcomers.size > 0)
    and step.representatives == order.representatives
}

// The orders about a party, oldest first. Those of one date are in the order that they were
// entered.
spec fn is_history(history: [Step], number: Number, orders: [Order]) -> Bool {
  keeps_ties(
    history,
    orders.filter(order => order.act.subject() == number).map(step_of),
    (a, b) => a.date < b.date,
  ) and history.sorted((a, b) => a.date < b.date)
}

// The same for the orders that name the party as a representative.
spec fn are_duties(duties: [Duty], number: Number, orders: [Order]) -> Bool {
  keeps_ties(duties, orders.filter_map(order => duty_of(number, order)), (a, b) => a.date < b.date)
    and duties.sorted((a, b) => a.date < b.date)
}

// Whether an order made by the date has recorded the party's death, or struck them out.
pub spec fn is_gone(register: Register, number: Number, date: Date) -> Bool {
  any order in register.orders {
    not order.is_cancelled and order.date <= date and removes(order.act, number)
  }
}

spec fn removes(act: Act, number: Number) -> Bool {
  match act {
    :substitution(party, _) | :death(party, _) | :closing(party, _, _) | :striking_out(party) =>
      party == number
    else => false
  }
}

// Two registers that differ only in later orders, or in cancelled ones, have the same heading.
pub proof fn later_orders_change_nothing(one: Register, other: Register, date: Date) {
  require one.orders.filter(order => not order.is_cancelled and order.date <= date)
    == other.orders.filter(order => not order.is_cancelled and order.date <= date)

  claim lines_on(one, date) == lines_on(other, date)
}

fn lines_from(orders: [Order]) -> List<Line> {
  claim every line in result { orders.any(order => order.brings(line.number)) }
  claim every order in orders {
    every party in order.newcomers { result.any(line => line.number == party.number) }
  }

  claim every line in result {
    line.is_gone() == orders.any(it => removes(it.act, line.number))
  }

  claim every line in result { is_from_orders(line, orders) }
  claim if has_unique_numbers(orders) { result.all_distinct(line => line.number) }

  orders.flat_map(order => order.newcomers.map(party => line_for(party, order, orders)))
}

fn in_heading_order(take lines: List<Line>) -> List<Line> {
  claim is_permutation(result, old lines)
  claim every later in 0..result.size {
    every earlier in 0..later {
      not (result[later].number.sort_key() < result[earlier].number.sort_key())
    }
  }

  lines.sorted_by(line => line.number.sort_key())
}

fn line_for(party: Party, brought_by: Order, orders: [Order]) -> Line {
  claim result.is_gone() == orders.any(order => removes(order.act, party.number))
  claim (result.number, result.person) == (party.number, party.person)
  claim is_step_of(result.arrival, brought_by)
  claim is_history(result.history, party.number, orders)
  claim are_duties(result.duties, party.number, orders)

  history = orders.filter(order => order.act.subject() == party.number).map(step_of)
  Line {
    number: party.number,
    person: party.person,
    arrival: step_of(brought_by),
    history: history.sorted_by(step => step.date),
    duties: orders.filter_map(order => duty_of(party.number, order)).sorted_by(duty => duty.date),
  }
}

fn step_of(order: Order) -> Step {
  claim is_step_of(result, order)

  Step {
    date: order.date,
    act: order.act,
    has_newcomers: not order.newcomers.is_empty(),
    representatives: order.representatives,
  }
}

fn duty_of(party: Number, order: Order) -> Duty? {
  claim (result is not none) == order.representatives.has(party)
  claim if result is some(duty) {
    duty.date == order.date and duty.deceased == order.act.replaced()
  }

  if not order.representatives.has(party) { return none }
  Duty { date: order.date, deceased: try order.act.replaced() }
}

pub fn Step.kind(self) -> Kind { kind_of(@act) }

pub fn Line.first_step(self, kind: Kind) -> Step? { @history.first_where(it => it.kind() == kind) }

// The first order that recorded the party's death.
pub fn Line.death(self) -> Step? { @history.first_where(step => step.kind().records_death()) }

// The first order that numbered anyone beneath the party.
pub fn Line.succession(self) -> Step? {
  @history.first_where(step => step.kind() == :substitution and step.has_newcomers)
}

// The order that closed the party's death, unless a substitution has superseded it.
pub fn Line.closing(self) -> Step? {
  step = try @history.last_where(it => it.kind() is :closing | :substitution)
  if step.kind() == :closing { step } else { none }
}

// The date of the death itself, if an order gives it.
pub fn Line.died_on(self) -> Date? { @history.filter_map(step => step.act.died_on()).last() }

pub fn Line.standing(self) -> Standing {
  claim (result == :struck_out) == any step in @history { step.act is :striking_out(_) }

  if @first_step(:striking_out) is not none { return :struck_out }
  if @death() is not none { :deceased } else { :on_record }
}

pub fn Line.is_gone(self) -> Bool { @standing() != :on_record }

pub fn Line.capacity(self) -> Capacity {
  // The last order about a guardian or a majority decides. Without one, it's as the party joined.
  claim if @history.last_where(step => step.act is :guardianship(_, _) | :majority(_))
      is some(step) {
    result
      == if step.act is :guardianship(_, guardian) {
        Capacity.minor(guardian)
      } else {
        Capacity.adult
      }
  } else {
    result == @person.capacity
  }

  var capacity = @person.capacity
  for step in @history {
    match step.act {
      :guardianship(_, guardian) => capacity = :minor(guardian)
      :majority(_) => capacity = :adult
      else => {}
    }
  }

  capacity
}

// Those in the heading who are directly beneath this party, whatever has become of them.
pub fn Line.heirs(self, lines: [Line]) -> List<Line> {
  // The serial rules out most lines, and is far cheaper to compare.
  lines.filter(
    line => line.number.serial == @number.serial and line.number.predecessor() == @number
  )
}

// Those who have been named to represent this party, whatever has become of them.
pub fn Line.representatives(self) -> List<Number> {
  claim every party in result {
    any step in @history {
      step.act is :substitution(_, _) and step.representatives.has(party)
    }
  }

  claim every step in @history {
    if step.act is :substitution(_, _) {
      every party in step.representatives { result.has(party) }
    }
  }

  claim result.is_empty() or @is_gone()

  @history.filter(step => step.kind() == :substitution).flat_map(step => step.representatives)
}

// An heir or representative who has died still counts, since it's then they who have to be
// succeeded.
pub fn Line.lacks_heirs(self, lines: [Line]) -> Bool {
  if @standing() != :deceased or @closing() is not none { return false }
  @heirs(lines).all(heir => heir.standing() == :struck_out)
    and @representatives()
      .all(party => lines.any(it => it.number == party and it.standing() == :struck_out))
}

pub fn Line.lacks_guardian(self) -> Bool {
  not @is_gone() and @capacity() is :minor(guardian) and guardian.is_blank()
}
