// The list of parties as it stood on a date.
import time { Date }
import ./number { Number, Side }
import ./order { Act, Capacity, Kind, Order, Party, Person, kind_of }
import ./register { Register }

pub type Standing = on_record | deceased | struck_out

// Something that an order did about a party.
pub data Step { date: Date, act: Act }

// `arrival` brought the party on record, and `history` is what came after, oldest first.
pub data Line { number: Number, person: Person, arrival: Step, history: List<Step> }

pub fn lines_on(register: Register, date: Date) -> List<Line> {
  // Everyone who was brought on record by that date is listed, and nobody else is.
  claim every number: Number {
    result.any(line => line.number == number) == register.orders.any(
      order => not order.is_cancelled and order.date <= date and order.brings(number)
    )
  }

  // A party is shown as gone just if an order made by that date says so.
  claim every line in result { line.is_gone() == is_gone(register, line.number, date) }
  claim every number: Number {
    if is_gone(register, number, date) { result.any(line => line.number == number) }
  }

  lines_from(register.orders.filter(order => order.is_in_force(date)))
}

// Whether an order made by the date has recorded the party's death, or struck them out.
pub spec fn is_gone(register: Register, number: Number, date: Date) -> Bool {
  any order in register.orders {
    not order.is_cancelled and order.date <= date and removes(order.act, number)
  }
}

spec fn removes(act: Act, number: Number) -> Bool {
  match act {
    :substitution(party, _) | :death(party, _) | :striking_out(party) => party == number
    else => false
  }
}

// Two registers that differ only in later orders, or in cancelled ones, have the same heading.
pub proof fn later_orders_change_nothing(one: Register, other: Register, date: Date) {
  require one.orders.filter(order => not order.is_cancelled and order.date <= date)
    == other.orders.filter(order => not order.is_cancelled and order.date <= date)

  claim lines_on(one, date) == lines_on(other, date)
}

fn lines_from(orders: [Order]) -> List<Line> {
  claim every line in result { orders.any(order => order.brings(line.number)) }
  claim every order in orders {
    every party in order.newcomers { result.any(line => line.number == party.number) }
  }

  claim every line in result {
    line.is_gone() == orders.any(it => removes(it.act, line.number))
  }

  orders
    .flat_map(order => order.newcomers.map(party => line_for(party, order, orders)))
    .sorted_by(line => line.number.sort_key())
}

fn line_for(party: Party, brought_by: Order, orders: [Order]) -> Line {
  claim result.is_gone() == orders.any(order => removes(order.act, party.number))

  history = orders.filter(order => order.act.subject() == party.number).map(step_of)
  Line {
    number: party.number,
    person: party.person,
    arrival: step_of(brought_by),
    history: history.sorted_by(step => step.date),
  }
}

fn step_of(order: Order) -> Step { Step { date: order.date, act: order.act } }

pub fn Step.kind(self) -> Kind { kind_of(@act) }

pub fn Line.first_step(self, kind: Kind) -> Step? { @history.first_where(it => it.kind() == kind) }

// The first order that recorded the party's death.
pub fn Line.death(self) -> Step? { @history.first_where(step => step.kind().records_death()) }

// The date of the death itself, if an order gives it.
pub fn Line.died_on(self) -> Date? { @history.filter_map(step => step.act.died_on()).last() }

pub fn Line.standing(self) -> Standing {
  if @first_step(:striking_out) is not none { return :struck_out }
  if @death() is not none { :deceased } else { :on_record }
}

pub fn Line.is_gone(self) -> Bool { @standing() != :on_record }

pub fn Line.capacity(self) -> Capacity {
  var capacity = @person.capacity
  for step in @history {
    match step.act {
      :guardianship(_, guardian) => capacity = :minor(guardian)
      :majority(_) => capacity = :adult
      else => {}
    }
  }

  capacity
}

pub fn Line.lacks_heirs(self) -> Bool {
  @standing() == :deceased and @first_step(:substitution) is none
}

pub fn Line.lacks_guardian(self) -> Bool {
  not @is_gone() and @capacity() is :minor(guardian) and guardian.is_blank()
}
