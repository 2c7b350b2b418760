// Whether a case's orders make sense in the order of their dates. Old orders are often typed in
// late, so a new one has to fit with those after it as well as those before.
import ./order { Kind, Order }

// What's wrong with an order. A number here is the position of another order in the list.
pub type Flaw =
  | before_filing
  | brings_nobody
  | death_after_order
  | not_on_record
  | not_a_minor
  | cannot_follow(earlier: Size)

pub data Conflict { at: Size, flaw: Flaw }

// For two orders about one party. More heirs can be brought on record after the first of them.
pub table may_follow(earlier: Kind, later: Kind) -> Bool {
  :striking_out           | _                          => false
  :death or :substitution | :substitution              => true
  :death                  | :striking_out              => true
  :death or :substitution | _                          => false
  :majority               | :guardianship or :majority => false
  _                       | _                          => true
}

// Orders of one date count in the order that they were entered.
fn is_earlier(orders: [Order], first: Size, second: Size) -> Bool {
  not orders[first].is_cancelled and (orders[first].date, first) < (orders[second].date, second)
}

pub fn first_conflict(orders: [Order]) -> Conflict? {
  claim (result is none) == (every at in 0..orders.size { flaw_at(orders, at) is none })

  for at in 0..orders.size {
    if flaw_at(orders, at) is some(flaw) { return Conflict { at, flaw } }
  }

  none
}

pub fn flaw_at(orders: [Order], at: Size) -> Flaw? {
  require at < orders.size

  order = orders[at]
  if order.is_cancelled { return none }
  if order.date < orders[0].date { return :before_filing }
  if order.kind().brings_parties() and order.newcomers.is_empty() { return :brings_nobody }
  if order.act.died_on() is some(died_on) and died_on > order.date { return :death_after_order }

  subject = try order.act.subject()
  if not orders.any(other => other.is_in_force(order.date) and other.brings(subject)) {
    return :not_on_record
  }

  var is_minor = orders.any(other => other.newcomers.any(party => {
    party.number == subject and party.person.capacity != :adult
  }))

  for earlier, other in orders {
    if other.act.subject() != subject or not is_earlier(orders, earlier, at) { continue }
    if not may_follow(other.kind(), order.kind()) { return :cannot_follow(earlier) }
    if other.kind() == :guardianship { is_minor = true }
  }

  if order.kind() == :majority and not is_minor { :not_a_minor } else { none }
}
