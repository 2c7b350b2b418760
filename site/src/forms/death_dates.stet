// A second date of death may be the court's correction or a slip, and only the typist knows which.
import time { Date }
import ../rules/case { Case }
import ../rules/english { capitalized, dotted }
import ../rules/number { Number }
import ../rules/order { Order }
import ./wording { Wording }

// `recorded` is the date of death that another order gives, and `recorded_on` is that order's own.
pub data Discrepancy { party: Number, typed: Date, recorded: Date, recorded_on: Date }

// These come from one order, so they're about one party.
pub data DatesQuestion { who: Text, discrepancies: List<Discrepancy> }

pub fn dates_question(before: Case, after: Case, confirmed: [Discrepancy]) -> DatesQuestion? {
  // A newly typed date of death is asked about if another uncancelled order about that party gives
  // a different one, unless just that was confirmed. Nothing else is asked about.
  claim (result is none) == are_accepted(before.register.orders, after.register.orders, confirmed)

  waiting =
    discrepancies(before.register.orders, after.register.orders).filter(it => not confirmed.has(it))
  DatesQuestion { who: after.identify((try waiting.first()).party), discrepancies: waiting }
}

fn discrepancies(before: [Order], after: [Order]) -> List<Discrepancy> {
  claim are_accepted(before, after, result)
  claim every it in result {
    after.size >= before.size and any at, order in after {
      order.act.died_on() != before.get(at)?.act.died_on()
        and any other in after { discrepancy(order, other) == it }
    }
  }

  // A deletion moves the later orders up, and types nothing.
  var found = List<Discrepancy>()
  if after.size < before.size { return found }
  for at, order in after {
    if order.act.died_on() == before.get(at)?.act.died_on() { continue }
    found += after.filter_map(other => discrepancy(order, other))
  }

  found
}

fn discrepancy(order: Order, other: Order) -> Discrepancy? {
  (party, typed) = (try order.act.subject(), try order.act.died_on())
  recorded = try other.act.died_on()
  if other.is_cancelled or other.act.subject() != party or recorded == typed { return none }
  Discrepancy { party, typed, recorded, recorded_on: other.date }
}

pub fn DatesQuestion.wording(self) -> Wording {
  others = @discrepancies
    .sorted_by(it => it.recorded_on)
    .map(it => "The order dated {dotted(it.recorded_on)} gives {dotted(it.recorded)}.\n")
  Wording {
    title: "Save a different date of death?",
    detail: "{capitalized(@who)}\nThis order gives {dotted(@discrepancies[0].typed)}.\n{others.join("")}"
      + "\nA heading takes the date of death from the latest order.",
    yes: "Save this date",
  }
}

pub spec fn are_accepted(before: [Order], after: [Order], accepted: [Discrepancy]) -> Bool {
  after.size < before.size or every at, order in after {
    every other in after {
      if order.act.died_on() is some(typed)
          and (at >= before.size or before[at].act.died_on() != typed)
          and order.act.subject() is some(party)
          and other.act.subject() == party
          and not other.is_cancelled
          and other.act.died_on() is some(recorded)
          and recorded != typed {
        accepted.has(Discrepancy { party, typed, recorded, recorded_on: other.date })
      }
    }
  }
}
