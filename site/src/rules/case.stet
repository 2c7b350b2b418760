// A case: where it's pending, what its sides are called, and its register.
import json { Json }
import ./english { listed }
import ./number { Number, Side }
import ./register { Register }

pub table Proceeding | label: Str | first: Str   | second: Str {
  suit               | "Suit"     | "plaintiff"  | "defendant"
  appeal             | "Appeal"   | "appellant"  | "respondent"
  petition           | "Petition" | "petitioner" | "respondent"
}

pub data Case { court: Text, case_number: Text, proceeding: Proceeding, register: Register }
pub Case is Json

pub fn Proceeding.title(self, side: Side) -> Text {
  if side == :first { @first } else { @second }
}

// As in "defendant 2(a)".
pub fn Proceeding.cite(self, number: Number) -> Text { "{@title(number.side)} {number.label()}" }

// As in "plaintiff 2 and defendants 1 and 3(a)", in the order of a heading.
pub fn Proceeding.cite_all(self, numbers: [Number]) -> Text {
  @cite_with(numbers, on_side => on_side.map(number => number.label()))
}

// The same, with each side's numbers written by `labels`.
pub fn Proceeding.cite_with(self, numbers: [Number], labels: fn([Number]) -> List<Text>) -> Text {
  in_order = numbers.sorted_by(number => number.sort_key())
  Side.all
    .filter_map(side => {
      on_side = in_order.filter(number => number.side == side)
      if on_side.is_empty() { return none }
      "{@title(side)}{if on_side.size == 1 { "" } else { "s" }} {listed(labels(on_side))}"
    })
    .join(" and ")
}

// As in "defendant 2(a), Parvati Patil".
pub fn Case.identify(self, number: Number) -> Text {
  claim result.starts_with("{@proceeding.title(number.side)} {number.label()}")
  claim every order in @register.orders {
    every party in order.newcomers {
      if party.number == number {
        result == "{@proceeding.title(number.side)} {number.label()}, {party.person.name}"
      }
    }
  }

  cited = @proceeding.cite(number)
  if @register.party(number) is some(party) { "{cited}, {party.person.name}" } else { cited }
}

// As in "Savitribai Jadhav v. Shankar Patil".
pub fn Case.short_title(self) -> Text {
  originals = @register.orders[0].newcomers
  Side.all
    .filter_map(side => originals.first_where(party => party.number.side == side))
    .map(party => "{party.person.name}")
    .join(" v. ")
}
