// Draws a whole case, and keeps a plain list of its people beside it. The list has its own
// numbering, lettering and order, and takes nothing from the register but whether it refused.
import time { Date }
import ./case { Case, Proceeding }
import ./fixtures { cancel, day, entrants }
import ./number { Number, Place, Side }
import ./order { Act }
import ./register { Register }

// Years count from the filing. `path` is the serial, and then a place for each succession.
pub data Member {
  side: Side,
  path: List<Int>,
  name: Text,
  joined: Int,
  left: Int? = none,
  is_cancelled: Bool = false,
}

pub type Few = Int where 1 <= it <= 3
pub type Pick = Int where 0 <= it <= 69
pub type Change = heirs(Few) | addition(Side) | death | striking_out | mistake(Few)

// `back` counts from the newest person. The order is dated `delay` years after they joined, less
// one, so orders are often typed out of turn.
pub data Event { change: Change, back: Pick, delay: Few }

pub type Events = List<Event> where it.size <= 8
pub type Crowd = Int where 1 <= it <= 24
pub type Generations = Int where 0 <= it <= 5

// Before its events, a story has some `generations` of heirs beneath the original party `founder`.
pub data Story {
  proceeding: Proceeding,
  plaintiffs: Few,
  defendants: Crowd,
  founder: Pick,
  generations: Generations,
  events: Events,
}

// `members` are in the order of a heading.
pub data Drawn { case: Case, members: List<Member> }

pub const last_year = 21

pub fn date_in(year: Int) -> Date { day("{2000 + year}-06-15") }

pub fn Story.drawn(self) -> Drawn {
  names = List.filled_by(@plaintiffs + @defendants, at => name_at(at))
  parties = entrants(:first, names[..@plaintiffs].map(it => it[..]))
    + entrants(:second, names[@plaintiffs..].map(it => it[..]))
  register = Register.file(date_in(0), parties)
  var drawn = Drawn {
    case: Case { court: "", case_number: "", proceeding: @proceeding, register },
    members: [],
  }

  for party in parties { drawn.enlist(party.side, [], 0, false) }
  for generation in 0..@generations {
    drawn.apply(Event {
      change: :heirs(2),
      back: if generation == 0 { @founder } else { 1 },
      delay: 2,
    })
  }

  for event in @events { drawn.apply(event) }
  drawn
}

const given_names: [Str; 10] = [
  "Asha", "Bhim", "Chandan", "Devi", "Eshwar", "Farid", "Gita", "Hari", "Indu", "Jai",
]

const surnames: [Str; 7] = ["Rao", "Lal", "Naik", "Khan", "Patil", "Singh", "Das"]

fn name_at(at: Int) -> Text { "{given_names[at % 10]} {surnames[at / 10]}" }

fn Drawn.apply(edit self, event: Event) {
  name = name_at(@members.size - 1 - event.back % @members.size)
  at = @members.find_where(member => member.name == name) else panic("not listed")
  subject = copy @members[at]
  year = subject.joined + event.delay - 1
  (act, side, count) = match event.change {
    :heirs(count) | :mistake(count) =>
      (Act.substitution(subject.number(), none), subject.side, Int(count))
    :addition(side) => (Act.addition, side, 1)
    :death => (Act.death(subject.number(), none), subject.side, 0)
    :striking_out => (Act.striking_out(subject.number()), subject.side, 0)
  }

  names = List.filled_by(count, i => name_at(@members.size + i))
  @case.register.record(date_in(year), act, "", entrants(side, names.map(it => it[..]))) catch _ {
    return
  }

  is_cancelled = event.change is :mistake(_)
  if is_cancelled {
    cancel(edit @case.register, @case.register.orders.size - 1)
  } else if act != :addition {
    @members[at].left = min(year, subject.left else year)
  }

  for _ in 0..count {
    @enlist(side, if act == :addition { [] } else { subject.path }, year, is_cancelled)
  }
}

// Puts someone new after all who are already beneath `above`, or with no path, on that side.
fn Drawn.enlist(edit self, side: Side, above: [Int], year: Int, is_cancelled: Bool) {
  elders = @members.count(it => it.is_beneath(side, above) and it.path.size == above.size + 1)
  at = @members.find_last_where(it => it.is_beneath(side, above)) else @members.size - 1
  name = name_at(@members.size)
  @members.insert(at + 1, Member {
    side,
    path: above + [elders + 1],
    name,
    joined: year,
    is_cancelled,
  })
}

// Whether they're at that path, or anywhere beneath it.
pub fn Member.is_beneath(self, side: Side, path: [Int]) -> Bool {
  @side == side and @path.size >= path.size and @path[..path.size] == path
}

pub fn Member.number(self) -> Number {
  Number { side: @side, serial: @path[0], branch: @path[1..].map(place => Place(place)) }
}

pub fn Member.is_listed(self, year: Int) -> Bool { not @is_cancelled and @joined <= year }

pub fn Member.is_gone(self, year: Int) -> Bool { @left is some(left) and left <= year }

const roman_units: [Str; 10] = ["", "i", "ii", "iii", "iv", "v", "vi", "vii", "viii", "ix"]

// The "a" of 2(a) is the first generation's, and the "i" of 2(a)(i) is the second's.
pub fn Member.letter(self, generation: Int) -> Text {
  place = @path[generation]
  match generation % 3 {
    1 => "abcdefghijklmnopqrstuvwxyz"[place - 1..place]
    2 => "x".repeat(place / 10) + roman_units[place % 10]
    else => "{place}"
  }
}

pub fn Member.brackets(self) -> Text {
  List.filled_by(@path.size - 1, i => "({@letter(i + 1)})").join("")
}

pub fn Member.label(self) -> Text { "{@path[0]}{@brackets()}" }

// Two plaintiffs and twelve defendants, with five generations beneath defendant 2.
pub fn long_line() -> Drawn {
  Story {
    proceeding: :suit,
    plaintiffs: 2,
    defendants: 12,
    founder: 10,
    generations: 5,
    events: [],
  }.drawn()
}

expect long_line().members[3..14].map(member => member.label()) == [
  "2", "2(a)", "2(a)(i)", "2(a)(i)(1)", "2(a)(i)(1)(a)", "2(a)(i)(1)(a)(i)", "2(a)(i)(1)(a)(ii)",
  "2(a)(i)(1)(b)", "2(a)(i)(2)", "2(a)(ii)", "2(b)",
]
