// Compares the register with a plain model that plays the orders through, one after another. The
// drawn cases have few people and dates, so that their orders often meet.
import time { Date }
import ../rules/case { Case }
import ../rules/drawn_cases { date_in }
import ../rules/example { example_case }
import ../rules/fixtures { cancel, entrants }
import ../rules/lifelines { lifelines }
import ../rules/number { Number }
import ../rules/order { Order, Party, Person }
import ../rules/register { Register }
import ./review { review }

// `successors` are the party's heirs and representatives.
data State {
  is_dead: Bool = false,
  is_struck_out: Bool = false,
  is_closed: Bool = false,
  successors: List<Number> = [],
}

type Parties = Map<Number, State>

fn is_living(parties: Parties, number: Number) -> Bool {
  parties.get(number) is some(party) and not party.is_dead and not party.is_struck_out
}

fn is_outstanding(parties: Parties, number: Number) -> Bool {
  parties.get(number) is some(party)
    and party.is_dead
    and not party.is_struck_out
    and not party.is_closed
    and party.successors.all(it => parties.get(it)?.is_struck_out == true)
}

// It's none if any order breaks a rule.
fn played(orders: [Order], until: Date) -> Parties? {
  var parties = Map<Number, State>()
  for order in orders
      .filter(it => not it.is_cancelled and it.date <= until)
      .sorted_by(it => it.date) {
    if order.act.subject() is some(subject) {
      parties[subject] = try after(order, subject, parties)
    }

    for number in order.numbers() { parties[number] = State {} }
  }

  parties
}

fn after(order: Order, subject: Number, parties: Parties) -> State? {
  var party = copy (try parties.get(subject))
  if party.is_struck_out { return none }
  match order.kind() {
    :striking_out if party.successors.is_empty() => party.is_struck_out = true
    :death if not party.is_dead => party.is_dead = true
    :closing if not party.is_dead or is_outstanding(parties, subject) => party = State {
      ..party,
      is_dead: true,
      is_closed: true,
    }
    :substitution if order.newcomers.size + order.representatives.size > 0 => {
      for it in order.representatives {
        if it == subject or not is_living(parties, it) or party.successors.has(it) { return none }
        party.successors.push(it)
      }

      party = State { is_dead: true, successors: party.successors + order.numbers() }
    }
    else => return none
  }

  party
}

fn reached(parties: Parties, number: Number) -> List<Number> {
  [number] + (parties.get(number)?.successors else []).flat_map(it => reached(parties, it))
}

type Pick = Int where 0 <= it <= 5
type Year = Int where 0 <= it <= 2
type Picks = List<Pick> where it.size <= 2

// `target` picks a party for the first five, and an order for the rest.
type Move =
  | heir(Picks)
  | representative(Pick)
  | closing
  | death
  | striking_out
  | cancel_or_restore
  | redate
  | choose_again(Picks)
  | omitted_heir
  | deletion

data Attempt { move: Move, target: Pick, year: Year }
type Attempts = List<Attempt> where it.size <= 24

// Makes each change, and expects the register to accept just those that the model does.
fn tried(attempts: [Attempt]) -> Case {
  var register =
    Register.file(date_in(0), entrants(:first, ["Asha"]) + entrants(:second, ["Bhim", "Devi"]))
  var heirs_given = Map<Number, Int>()
  for attempt in attempts {
    if attempt.move == :deletion {
      try_deleting(edit register, attempt.target)
      continue
    }

    (at, order, has_heir) = proposed(attempt, register.orders) else continue
    subject = order.act.subject() else continue
    heirs = entrants(subject.side, if has_heir { ["Gita"] } else { [] })

    var due = copy register.orders
    if at == due.size { due.push(order) } else { due[at] = order }
    if has_heir {
      number = subject.heir((heirs_given.get(subject) else 0) + 1)
      due[at].newcomers.push(Party { number, person: Person { name: "Gita" } })
    }

    if played(due, date_in(9)) is none {
      due = copy register.orders
    } else if has_heir {
      heirs_given.get_or_insert(subject, 0) += 1
    }

    {
      if at == register.orders.size {
        register.record(order.date, order.act, "", heirs, representatives: order.representatives)
      } else {
        register.revise(at, order, heirs)
      }
    } catch _ {}

    expect register.orders == due
  }

  Case { ..example_case(), register }
}

// Cancels an order if it can be, and then deletes it.
fn try_deleting(edit register: Register, target: Pick) {
  at = register.orders.size - 1 - target % register.orders.size
  cancel(edit register, at) catch _ { return }
  var due = copy register.orders
  due.remove(at)
  register.delete(at)
  expect register.orders == due
}

// The order's position, what it's to say, and whether it gains an heir.
fn proposed(attempt: Attempt, orders: [Order]) -> (Size, Order, Bool)? {
  people = orders.flat_map(order => order.numbers())
  (party, date) = (people[attempt.target % people.size], date_in(attempt.year))
  named = match attempt.move {
    :heir(picks) | :choose_again(picks) => picks.map(pick => people[pick % people.size])
    :representative(pick) => [people[pick % people.size]]
    else => []
  }

  at = orders.size - 1 - attempt.target % orders.size
  was = orders[at]
  match attempt.move {
    :heir(_) | :representative(_) => (
      orders.size,
      Order { date, act: :substitution(party, none), representatives: named },
      attempt.move is :heir(_),
    )
    :closing => (orders.size, Order { date, act: :closing(party, none, :abated) }, false)
    :death => (orders.size, Order { date, act: :death(party, none) }, false)
    :striking_out => (orders.size, Order { date, act: :striking_out(party) }, false)
    :cancel_or_restore => (at, Order { ..was, is_cancelled: not was.is_cancelled }, false)
    :redate => (at, Order { ..was, date }, false)
    :choose_again(_) if was.kind() == :substitution =>
      (at, Order { ..was, representatives: named }, false)
    :omitted_heir if was.kind() == :substitution => (at, was, true)
    else => none
  }
}

fn expect_as_modelled(case: Case, date: Date) {
  parties = played(case.register.orders, date) else panic("the model refuses it")
  chart = lifelines(case.register, date_in(9))
  for number, _ in parties {
    checked = review(case, date, case.proceeding.cite(number))
    is_due = is_outstanding(parties, number)
    expect checked.loose_ends.any(
      it => it.lower_ascii().starts_with("{case.proceeding.cite(number)},")
    ) == is_due
    stretches = chart.filter(it => it.line.number == number).flat_map(it => it.stretches)
    expect stretches.count(it => it.phase == :unrepresented and it.from <= date < it.to)
      == if is_due { 1 } else { 0 }

    [finding] = checked.findings else panic("not one reference")
    everyone = Set.of(reached(parties, number)).keys().sorted_by(it => it.sort_key())
    expect finding.covered.map(line => line.number) == everyone
    expect finding.gone.map(line => line.number)
      == everyone.filter(it => not is_living(parties, it))
    expect (finding.verdict() == :clear) == is_living(parties, number)
  }
}

test "the register accepts, lists as outstanding and follows just what the model does" (
  attempts: Attempts,
) {
  case = tried(attempts)
  for year in 0..=2 { expect_as_modelled(case, date_in(year)) }
}
