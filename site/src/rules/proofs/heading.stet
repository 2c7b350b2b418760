// Three harms that a heading never does, whatever order its entries were typed in.
part of heading

// The harm to prevent: a child shown with a guardian whom a later order has replaced, because the
// orders were typed out of turn.
pub proof fn latest_guardian_is_shown(
  register: Register,
  date: Date,
  at: Size,
  minor: Number,
  guardian: Name,
) {
  require at < register.orders.size and register.orders[at].act == :guardianship(minor, guardian)
  require not register.orders[at].is_cancelled and register.orders[at].date <= date
  require every i, other in register.orders {
    if i != at
        and not other.is_cancelled
        and other.date <= date
        and (other.act is :guardianship(party, _) | :majority(party))
        and party == minor {
      other.date < register.orders[at].date
    }
  }

  claim every line in lines_on(register, date) {
    if line.number == minor { line.capacity() == :minor(guardian) }
  } by {
    history_is_complete(register, date, line)
  }
}

// Nor may an heir be listed while the one whom they replace is missing, living or struck out.
pub proof fn heirs_follow_a_death(register: Register, date: Date, heir: Line, above: Number) {
  spec lines = lines_on(register, date)

  require lines.has(heir) and heir.number.predecessor() == above

  claim any line in lines { line.number == above }
  claim every line in lines {
    if line.number == above { line.standing() == :deceased }
  } by {
    history_is_complete(register, date, line)
  }

  prove any order in register.orders {
    not order.is_cancelled and order.date <= date and order.act.replaced() == above
  }

  prove every at, order in register.orders {
    if not order.is_cancelled and order.act.replaced() == above {
      every other in register.orders { other.is_cancelled or other.act != :striking_out(above) }
    }
  } by {
    succeeded_are_never_struck_out(register.orders, at, above)
  }
}

// Nor may someone stand for the dead who wasn't in that day's heading, or was gone before that day.
pub proof fn representatives_were_living(
  register: Register,
  at: Size,
  party: Number,
  before: Date,
) {
  require at < register.orders.size and not register.orders[at].is_cancelled
  require register.orders[at].representatives.has(party) and before < register.orders[at].date

  claim lines_on(register, register.orders[at].date).any(line => line.number == party)
  claim not is_gone(register, party, before)
  proof representatives_are_fit(register.orders, at, party)
}

proof fn history_is_complete(register: Register, date: Date, line: Line) {
  require is_history(
    line.history,
    line.number,
    register.orders.filter(order => not order.is_cancelled and order.date <= date),
  )

  claim every step in line.history {
    any order in register.orders {
      not order.is_cancelled
        and order.date <= date
        and order.act.subject() == line.number
        and step == step_of(order)
    }
  }

  claim every order in register.orders {
    if not order.is_cancelled and order.date <= date and order.act.subject() == line.number {
      line.history.has(step_of(order))
    }
  }

  claim every later in 0..line.history.size {
    every earlier in 0..later { line.history[earlier].date <= line.history[later].date }
  }
}
