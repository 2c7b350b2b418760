// An order that changes the list of parties, and the people it brings on record.
import json { Json }
import time { Date }
import ./number { Number, Side }

pub type Name = Text where not it.is_blank(), "can't be blank"

// A minor's guardian is blank until one is named.
pub type Capacity = adult | minor(guardian: Text)

// `particulars` is what follows the name in a heading: parentage, age and address.
pub data Person { name: Name, particulars: Text = "", capacity: Capacity = :adult }

// Someone who has yet to be given a number.
pub data Entrant { side: Side, person: Person }

pub data Party { number: Number, person: Person }

// Why a death needs no heir.
pub type Ground = abated | dispensed_with

// The filing isn't an order, but it's kept as the first one, since it too names parties on a date.
pub type Act =
  | filing
  | addition
  | substitution(deceased: Number, died_on: Date?)
  | death(deceased: Number, died_on: Date?)
  | striking_out(party: Number)
  | guardianship(minor: Number, guardian: Name)
  | majority(party: Number)
  | closing(deceased: Number, died_on: Date?, ground: Ground)

pub type Kind =
  | filing
  | addition
  | substitution
  | death
  | striking_out
  | guardianship
  | majority
  | closing

// An order that's cancelled has no effect on any heading, but it keeps its numbers.
// `representatives` are parties already on record, who stand for the deceased under their own
// numbers.
pub data Order {
  date: Date,
  act: Act,
  note: Text = "",
  newcomers: List<Party> = [],
  representatives: List<Number> = [],
  is_cancelled: Bool = false,
} where representatives.is_empty() or act is :substitution(_, _)

pub Order is Json

pub table kind_of(act: Act) -> Kind {
  :filing             => :filing
  :addition           => :addition
  :substitution(_, _) => :substitution
  :death(_, _)        => :death
  :striking_out(_)    => :striking_out
  :guardianship(_, _) => :guardianship
  :majority(_)        => :majority
  :closing(_, _, _)   => :closing
}

pub fn Kind.brings_parties(self) -> Bool { self is :filing | :addition | :substitution }

pub fn Kind.records_death(self) -> Bool { self is :substitution | :death | :closing }

pub fn Order.kind(self) -> Kind { kind_of(@act) }

// The party already on record whom the act is about.
pub fn Act.subject(self) -> Number? {
  match self {
    :filing | :addition => none
    :substitution(number, _) | :death(number, _) | :guardianship(number, _) => number
    :striking_out(number) | :majority(number) | :closing(number, _, _) => number
  }
}

pub fn Act.replaced(self) -> Number? {
  if self is :substitution(deceased, _) { deceased } else { none }
}

// The party whose death the act records, or whom it strikes out.
pub fn Act.removed(self) -> Number? {
  claim result == match self {
    :substitution(party, _) | :death(party, _) | :closing(party, _, _) | :striking_out(party) =>
      some(party)
    else => none
  }

  if kind_of(self).records_death() or self is :striking_out(_) { @subject() } else { none }
}

pub fn Act.died_on(self) -> Date? {
  match self {
    :substitution(_, date) | :death(_, date) | :closing(_, date, _) => date
    else => none
  }
}

// The other claims are written in terms of these helpers, so each act's answers are pinned here.
pub proof fn acts_say_what_they_hold(party: Number, date: Date?, guardian: Name, ground: Ground) {
  claim facts(:filing) == (:filing, true, none, none, none)
  claim facts(:addition) == (:addition, true, none, none, none)
  claim facts(:substitution(party, date)) == (:substitution, true, party, party, date)
  claim facts(:death(party, date)) == (:death, false, party, none, date)
  claim facts(:striking_out(party)) == (:striking_out, false, party, none, none)
  claim facts(:guardianship(party, guardian)) == (:guardianship, false, party, none, none)
  claim facts(:majority(party)) == (:majority, false, party, none, none)
  claim facts(:closing(party, date, ground)) == (:closing, false, party, none, date)
}

spec fn facts(act: Act) -> (Kind, Bool, Number?, Number?, Date?) {
  (kind_of(act), kind_of(act).brings_parties(), act.subject(), act.replaced(), act.died_on())
}

pub fn Order.is_in_force(self, on: Date) -> Bool { not @is_cancelled and @date <= on }

pub fn Order.brings(self, number: Number) -> Bool {
  claim result == any party in @newcomers { party.number == number }

  @newcomers.any(party => party.number == number)
}

pub fn Order.numbers(self) -> List<Number> { @newcomers.map(party => party.number) }
