// A changed name may be a mended spelling or a different person, and only the typist knows which.
import ../rules/case { Case, Proceeding }
import ../rules/english { capitalized }
import ../rules/number { Number }
import ../rules/order { Name, Party }
import ./case_form { has_fixed_numbers }

pub data Renaming { number: Number, was: Name, now: Name }

// The changes of name that the typist has yet to confirm.
pub data Unconfirmed { proceeding: Proceeding, renamings: List<Renaming> }

// Puts the amended case in the place of the other.
pub fn amend(edit case: Case, amended: Case, confirmed: [Renaming]) {
  // Once a case has had an order, every name stays beside its number unless that change was
  // confirmed. Nothing else is refused.
  claim succeeds == (not has_fixed_numbers(old case) or keeps_names(old case, amended, confirmed))
  claim if fails { identical(case, old case) } else { case == amended }

  waiting = renamings(case, amended).filter(it => not confirmed.has(it))
  if has_fixed_numbers(case) and not waiting.is_empty() {
    fail Unconfirmed { proceeding: amended.proceeding, renamings: waiting }
  }

  case = amended
}

fn renamings(before: Case, after: Case) -> List<Renaming> {
  claim keeps_names(before, after, result)
  claim every it in result {
    it.was != it.now and has_name(before, it.number, it.was) and has_name(after, it.number, it.now)
  }

  before.register.orders
    .flat_map(order => order.newcomers)
    .filter_map(party => renaming(party, after))
}

fn renaming(party: Party, after: Case) -> Renaming? {
  claim every name: Name {
    if has_name(after, party.number, name) and name != party.person.name {
      result == Renaming { number: party.number, was: party.person.name, now: name }
    }
  }

  claim if result is some(it) {
    (it.number, it.was) == (party.number, party.person.name)
      and it.was != it.now
      and has_name(after, it.number, it.now)
  }

  now = (try after.register.party(party.number)).person.name
  if now == party.person.name { return none }
  Renaming { number: party.number, was: party.person.name, now }
}

// What the typist is told before confirming.
pub fn Unconfirmed.warning(self) -> Text {
  changes = @renamings
    .sorted_by(it => it.number.sort_key())
    .map(
      it => "{capitalized(@proceeding.cite(it.number))} will change from “{it.was}” to “{it.now}”.\n"
    )
  "{changes.join("")}\nEarlier headings will change too. A different person needs a new number."
}

spec fn has_name(case: Case, number: Number, name: Name) -> Bool {
  any order in case.register.orders {
    any party in order.newcomers { party.number == number and party.person.name == name }
  }
}

spec fn keeps_names(before: Case, after: Case, confirmed: [Renaming]) -> Bool {
  every order in before.register.orders {
    every party in order.newcomers {
      every other in after.register.orders {
        every it in other.newcomers {
          if it.number == party.number and it.person.name != party.person.name {
            confirmed.has(Renaming {
              number: it.number,
              was: party.person.name,
              now: it.person.name,
            })
          }
        }
      }
    }
  }
}
