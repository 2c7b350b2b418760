// A second date of death may be the court's correction or a slip, and only the typist knows which.
import time { Date }
import ../rules/case { Case }
import ../rules/english { capitalized, dotted }
import ../rules/number { Number }
import ../rules/order { Order }

// `recorded` is the date of death that another order gives, and `recorded_on` is that order's own.
pub data Discrepancy { party: Number, typed: Date, recorded: Date, recorded_on: Date }

// The typist has yet to accept some of these. They come from one order, so they're about one party.
pub data Disputed { who: Text, discrepancies: List<Discrepancy> }

pub fn check_death_dates(before: Case, after: Case, accepted: [Discrepancy]) {
  // A newly typed date of death is stopped if another uncancelled order about that party gives a
  // different one, unless just that was accepted. Nothing else is stopped.
  claim succeeds == are_accepted(before.register.orders, after.register.orders, accepted)

  found = discrepancies(before.register.orders, after.register.orders)
  if found.first_where(it => not accepted.has(it)) is some(first) {
    fail Disputed { who: after.identify(first.party), discrepancies: found }
  }
}

fn discrepancies(before: [Order], after: [Order]) -> List<Discrepancy> {
  claim are_accepted(before, after, result)
  claim every it in result {
    after.size >= before.size and any at, order in after {
      order.act.died_on() != before.get(at)?.act.died_on()
        and any other in after { discrepancy(order, other) == it }
    }
  }

  // A deletion moves the later orders up, and types nothing.
  var found = List<Discrepancy>()
  if after.size < before.size { return found }
  for at, order in after {
    if order.act.died_on() == before.get(at)?.act.died_on() { continue }
    found += after.filter_map(other => discrepancy(order, other))
  }

  found
}

fn discrepancy(order: Order, other: Order) -> Discrepancy? {
  (party, typed) = (try order.act.subject(), try order.act.died_on())
  recorded = try other.act.died_on()
  if other.is_cancelled or other.act.subject() != party or recorded == typed { return none }
  Discrepancy { party, typed, recorded, recorded_on: other.date }
}

// What the typist is told before accepting.
pub fn Disputed.warning(self) -> Text {
  others = @discrepancies
    .sorted_by(it => it.recorded_on)
    .map(it => "The order dated {dotted(it.recorded_on)} gives {dotted(it.recorded)}.\n")
  "{capitalized(@who)}\nThis order gives {dotted(@discrepancies[0].typed)}.\n{others.join("")}"
    + "\nA heading takes the date of death from the latest order."
}

spec fn are_accepted(before: [Order], after: [Order], accepted: [Discrepancy]) -> Bool {
  after.size < before.size or every at, order in after {
    every other in after {
      if order.act.died_on() is some(typed)
          and (at >= before.size or before[at].act.died_on() != typed)
          and order.act.subject() is some(party)
          and other.act.subject() == party
          and not other.is_cancelled
          and other.act.died_on() is some(recorded)
          and recorded != typed {
        accepted.has(Discrepancy { party, typed, recorded, recorded_on: other.date })
      }
    }
  }
}
