// A changed name may be a mended spelling or a different person, and only the typist knows which.
import ../rules/case { Case, Proceeding }
import ../rules/english { capitalized }
import ../rules/number { Number }
import ../rules/order { Name, Party }
import ./case_form { has_fixed_numbers }
import ./wording { Wording }

pub data Renaming { number: Number, was: Name, now: Name }

pub data NamesQuestion { proceeding: Proceeding, renamings: List<Renaming> }

pub fn names_question(before: Case, after: Case, confirmed: [Renaming]) -> NamesQuestion? {
  // Once a case has had an order, a name that leaves its number is asked about, unless just that
  // change was confirmed. Nothing else is asked about.
  claim (result is none) == (not has_fixed_numbers(before) or keeps_names(before, after, confirmed))

  if not has_fixed_numbers(before) { return none }
  waiting = renamings(before, after).filter(it => not confirmed.has(it))
  if waiting.is_empty() { return none }
  NamesQuestion { proceeding: after.proceeding, renamings: waiting }
}

fn renamings(before: Case, after: Case) -> List<Renaming> {
  claim keeps_names(before, after, result)
  claim every it in result {
    it.was != it.now and has_name(before, it.number, it.was) and has_name(after, it.number, it.now)
  }

  before.register.orders
    .flat_map(order => order.newcomers)
    .filter_map(party => renaming(party, after))
}

fn renaming(party: Party, after: Case) -> Renaming? {
  claim every name: Name {
    if has_name(after, party.number, name) and name != party.person.name {
      result == Renaming { number: party.number, was: party.person.name, now: name }
    }
  }

  claim if result is some(it) {
    (it.number, it.was) == (party.number, party.person.name)
      and it.was != it.now
      and has_name(after, it.number, it.now)
  }

  now = (try after.register.party(party.number)).person.name
  if now == party.person.name { return none }
  Renaming { number: party.number, was: party.person.name, now }
}

pub fn NamesQuestion.wording(self) -> Wording {
  changes = @renamings
    .sorted_by(it => it.number.sort_key())
    .map(
      it => "{capitalized(@proceeding.cite(it.number))} will change from “{it.was}” to “{it.now}”.\n"
    )
  is_one = @renamings.size == 1
  Wording {
    title: if is_one { "Change this party's name?" } else { "Change these parties' names?" },
    detail: "{changes.join("")}\nEarlier headings will change too. A different person needs a new number.",
    yes: if is_one { "Change the name" } else { "Change the names" },
  }
}

spec fn has_name(case: Case, number: Number, name: Name) -> Bool {
  any order in case.register.orders {
    any party in order.newcomers { party.number == number and party.person.name == name }
  }
}

pub spec fn keeps_names(before: Case, after: Case, confirmed: [Renaming]) -> Bool {
  every order in before.register.orders {
    every party in order.newcomers {
      every other in after.register.orders {
        every it in other.newcomers {
          if it.number == party.number and it.person.name != party.person.name {
            confirmed.has(Renaming {
              number: it.number,
              was: party.person.name,
              now: it.person.name,
            })
          }
        }
      }
    }
  }
}
