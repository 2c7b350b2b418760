// An order that changes the list of parties, and the people it brings on record.
import json { Json }
import time { Date }
import ./number { Number, Side }

pub type Name = Text where not it.is_blank(), "can't be blank"

// A minor's guardian is blank until one is named.
pub type Capacity = adult | minor(guardian: Text)

// `particulars` is what follows the name in a heading: parentage, age and address.
pub data Person { name: Name, particulars: Text = "", capacity: Capacity = :adult }

// Someone who has yet to be given a number.
pub data Entrant { side: Side, person: Person }

pub data Party { number: Number, person: Person }

// The filing isn't an order, but it's kept as the first one, since it too names parties on a date.
pub type Act =
  | filing
  | addition
  | substitution(deceased: Number, died_on: Date?)
  | death(deceased: Number, died_on: Date?)
  | striking_out(party: Number)
  | guardianship(minor: Number, guardian: Name)
  | majority(party: Number)

pub type Kind = filing | addition | substitution | death | striking_out | guardianship | majority

// An order that's cancelled has no effect on any heading, but it keeps its numbers.
pub data Order {
  date: Date,
  act: Act,
  note: Text = "",
  newcomers: List<Party> = [],
  is_cancelled: Bool = false,
}

pub Order is Json

pub table kind_of(act: Act) -> Kind {
  :filing             => :filing
  :addition           => :addition
  :substitution(_, _) => :substitution
  :death(_, _)        => :death
  :striking_out(_)    => :striking_out
  :guardianship(_, _) => :guardianship
  :majority(_)        => :majority
}

pub fn Kind.brings_parties(self) -> Bool { self is :filing | :addition | :substitution }

pub fn Kind.records_death(self) -> Bool { self is :substitution | :death }

pub fn Order.kind(self) -> Kind { kind_of(@act) }

// The party already on record whom the act is about.
pub fn Act.subject(self) -> Number? {
  match self {
    :filing | :addition => none
    :substitution(number, _) | :death(number, _) | :guardianship(number, _) => number
    :striking_out(number) | :majority(number) => number
  }
}

pub fn Act.replaced(self) -> Number? {
  if self is :substitution(deceased, _) { deceased } else { none }
}

pub fn Act.died_on(self) -> Date? {
  match self {
    :substitution(_, date) | :death(_, date) => date
    else => none
  }
}

pub fn Order.is_in_force(self, on: Date) -> Bool { not @is_cancelled and @date <= on }

pub fn Order.brings(self, number: Number) -> Bool {
  @newcomers.any(party => party.number == number)
}

pub fn Order.numbers(self) -> List<Number> { @newcomers.map(party => party.number) }
