// A changed name may be a mended spelling or a different person, and only the typist knows which.
import ../rules/case { Case }
import ../rules/number { Number }
import ../rules/order { Name }

pub data Renaming { number: Number, was: Name, now: Name }

// Puts the amended case in the place of the other.
pub fn amend(edit case: Case, amended: Case, confirmed: [Renaming]) {
  // Once a case has an order, every name stays beside its number unless that change was confirmed.
  // Nothing else is refused.
  claim succeeds
    == ((old case).register.orders.size == 1 or keeps_names(old case, amended, confirmed))
  claim if fails { identical(case, old case) } else { case == amended }

  case = amended
}

spec fn keeps_names(before: Case, after: Case, confirmed: [Renaming]) -> Bool {
  every order in before.register.orders {
    every party in order.newcomers {
      every other in after.register.orders {
        every it in other.newcomers {
          if it.number == party.number and it.person.name != party.person.name {
            confirmed.has(Renaming {
              number: it.number,
              was: party.person.name,
              now: it.person.name,
            })
          }
        }
      }
    }
  }
}
