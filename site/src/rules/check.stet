// Decides what a judge has to be told about a reference.
import time { Date }
import ./following { are_followed, follow, only_the_dead_are_followed, reaches }
import ./guardians { Bereavement, are_bereavements, bereavements, has_dead_guardian }
import ./heading { Line, is_gone, lines_on }
import ./number { Number, Place, Span, last_place }
import ./order { Order }
import ./reference { Reference }
import ./register { Register }

// Anything that needs attention, other than a party who's gone.
pub type Concern =
  // The party had died by the date, though the order that says so came later.
  | died_unrecorded(Number, died_on: Date, recorded_on: Date)
  | no_guardian(Number)
  | dead_guardian(Bereavement)
  | not_yet_party(Number, joins_on: Date)
  // The order that brought the party in has been cancelled.
  | cancelled(Number)
  // The number was never given, or its order has been deleted.
  | no_such_party(Number)
  | backwards(Span)
  | unreadable
  | other_title

// `covered` has the lines of the heading that the reference includes, or reaches through the
// representatives in `followed`. `gone` has those of them who have died or been struck out.
pub data Finding {
  reference: Reference,
  followed: List<Number>,
  covered: List<Line>,
  gone: List<Line>,
  concerns: List<Concern>,
}

// Words such as "the defendants" often mean only those who remain, so they get a milder flag.
pub type Verdict = flagged | queried | clear

pub fn Finding.verdict(self) -> Verdict {
  claim if not @gone.is_empty() { result != :clear }
  claim (result == :clear) == (@gone.is_empty() and @concerns.is_empty())
  claim if result != :clear { (result == :queried) == (@reference.form == :general) }

  if @gone.is_empty() and @concerns.is_empty() { return :clear }
  if @reference.form == :general { :queried } else { :flagged }
}

pub fn check(register: Register, date: Date, references: [Reference]) -> List<Finding> {
  claim result.map(finding => finding.reference) == references

  // A numbered reference follows representatives through any number of deaths, and no other does.
  spec listed = lines_on(register, date)
  claim every finding in result { are_followed(finding.followed, finding.reference, listed) }
  claim every finding in result {
    finding.covered
      == listed.filter(line => reaches(finding.reference, finding.followed, line.number))
  }

  // A party is reported as gone just if the reference reaches them, and an order says so.
  claim every finding in result {
    every number: Number {
      finding.gone.any(line => line.number == number)
        == (reaches(finding.reference, finding.followed, number)
          and is_gone(register, number, date))
    }
  }

  // Nor is it in order if it includes someone who had died by the date, though the order came
  // later, or a minor with no guardian or a dead one, or if its numbers are wrong or couldn't be
  // checked.
  claim every finding in result {
    if is_doubtful(finding.reference, listed, register.orders, date) { finding.verdict() != :clear }
  }

  // Nor if it gives the number of someone who joined later, or whose order was cancelled.
  claim every finding in result {
    if names_someone_absent(finding.reference, register.orders, date) {
      finding.verdict() != :clear
    }
  }

  // Nor if a range passes over the whole number of someone whose order was deleted.
  claim every finding in result {
    if spans_any(finding.reference, register.retired) { finding.verdict() != :clear }
  }

  // If there's none of that, and everyone whom it could mean is on record, then it's in order. So
  // being a representative flags nobody.
  claim every finding in result {
    if not is_doubtful(finding.reference, listed, register.orders, date)
        and means_nobody_absent(finding.reference, register.orders, date)
        and includes_none(finding.reference, register.retired) {
      finding.verdict() == :clear
    }
  }

  lines = lines_on(register, date)
  bereaved = bereavements(lines, register.orders, date)
  references.map(
    reference => finding_for(reference, lines, bereaved, register.orders, register.retired, date)
  )
}

spec fn is_doubtful(reference: Reference, lines: [Line], orders: [Order], date: Date) -> Bool {
  is_miswritten(reference, orders) or any line in lines {
    reference.includes(line.number)
      and (line.is_gone()
        or had_died(line.number, orders, date)
        or has_no_guardian(line)
        or has_dead_guardian(line, lines, orders, date))
  }
}

spec fn had_died(number: Number, orders: [Order], date: Date) -> Bool {
  any order in orders {
    not order.is_cancelled
      and order.act.subject() == number
      and order.act.died_on() is some(died_on)
      and died_on <= date
  }
}

spec fn has_no_guardian(line: Line) -> Bool {
  line.capacity() is :minor(guardian) and guardian.is_blank()
}

spec fn is_miswritten(reference: Reference, orders: [Order]) -> Bool {
  reference.form is :unreadable | :other_title
    or (reference.form == :numbered and any span in reference.spans { is_bad_span(span, orders) })
}

// Whether it runs backwards, or begins or ends at a number that was never given.
spec fn is_bad_span(span: Span, orders: [Order]) -> Bool {
  span.is_backwards()
    or not (any order in orders { order.brings(span.from) })
    or (span.to.serial != last_place and not (any order in orders { order.brings(span.to) }))
}

spec fn names_someone_absent(reference: Reference, orders: [Order], date: Date) -> Bool {
  any span in reference.spans {
    span.to.serial != last_place and not span.is_backwards() and any order in orders {
      (order.is_cancelled or order.date > date)
        and (order.brings(span.from) or order.brings(span.to))
    }
  }
}

spec fn means_nobody_absent(reference: Reference, orders: [Order], date: Date) -> Bool {
  every order in orders {
    (not order.is_cancelled and order.date <= date)
      or every party in order.newcomers { not reference.includes(party.number) }
  }
}

spec fn spans_any(reference: Reference, numbers: [Number]) -> Bool {
  any span in reference.spans {
    span.to.serial != last_place
      and any number in numbers { number.branch.is_empty() and span.includes(number) }
  }
}

spec fn includes_none(reference: Reference, numbers: [Number]) -> Bool {
  every number in numbers { not reference.includes(number) }
}

// The harm to prevent: a range such as "two to five" passing as clear with someone gone inside it.
pub proof fn no_range_hides_anyone(
  register: Register,
  date: Date,
  range: Reference,
  party: Number,
  low: Place,
  high: Place,
) {
  require range.spans.has(Span {
    from: Number { side: party.side, serial: low },
    to: Number { side: party.side, serial: high },
  })

  require low <= party.serial <= high and is_gone(register, party, date)

  claim check(register, date, [range]).all(finding => finding.verdict() != :clear)
}

// The same harm among heirs, as with 2(b) or 2(b)(i) in "2(a) to (c)".
pub proof fn no_range_of_heirs_hides_anyone(
  register: Register,
  date: Date,
  range: Reference,
  deceased: Number,
  party: Number,
  low: Place,
  middle: Place,
  high: Place,
) {
  require range.spans.has(Span { from: deceased.heir(low), to: deceased.heir(high) })
  require low <= middle <= high and party.is_within(deceased.heir(middle))
  require is_gone(register, party, date)

  claim check(register, date, [range]).all(finding => finding.verdict() != :clear)
}

fn finding_for(
  reference: Reference,
  lines: [Line],
  bereaved: [Bereavement],
  orders: [Order],
  retired: [Number],
  date: Date,
) -> Finding {
  proved require are_bereavements(bereaved, lines, orders, date)

  claim result.reference == reference and are_followed(result.followed, reference, lines)
  claim every line in result.gone {
    lines.has(line) and reaches(reference, result.followed, line.number) and line.is_gone()
  }

  claim every line in lines {
    if reaches(reference, result.followed, line.number) and line.is_gone() { result.gone.has(line) }
  }

  claim result.covered == lines.filter(line => reaches(reference, result.followed, line.number))
  claim if names_someone_absent(reference, orders, date) { result.verdict() != :clear }
  claim if spans_any(reference, retired) { result.verdict() != :clear }
  claim if is_doubtful(reference, lines, orders, date) { result.verdict() != :clear }
  claim if not is_doubtful(reference, lines, orders, date)
      and means_nobody_absent(reference, orders, date)
      and includes_none(reference, retired) {
    result.verdict() == :clear
  }

  followed = follow(reference, lines)
  proof only_the_dead_are_followed(followed, reference, lines)
  covered = lines.filter(line => reaches(reference, followed, line.number))
  doubts = covered.filter_map(line => doubt_about(line, orders, date))
    + bereaved
      .filter(it => reaches(reference, followed, it.minor))
      .map(it => Concern.dead_guardian(it))
  miswritten = slips(reference, orders)
  concerns = doubts
    + later_or_cancelled_parties(reference, orders, date)
    + deleted_parties(reference, retired, miswritten)
    + miswritten
  Finding { reference, followed, covered, gone: covered.filter(line => line.is_gone()), concerns }
}

// What may be wrong with a party who's still on record.
fn doubt_about(line: Line, orders: [Order], date: Date) -> Concern? {
  claim (result is not none)
    == (not line.is_gone() and (had_died(line.number, orders, date) or has_no_guardian(line)))

  if line.is_gone() { return none }
  for order in orders {
    if order.is_cancelled or order.act.subject() != line.number { continue }
    if order.act.died_on() is some(died_on) and died_on <= date {
      return :died_unrecorded(line.number, died_on, order.date)
    }
  }

  if line.lacks_guardian() { :no_guardian(line.number) } else { none }
}

// Those in a reference whose order is in the register, but isn't in force on the date.
fn later_or_cancelled_parties(reference: Reference, orders: [Order], date: Date) -> List<Concern> {
  claim if means_nobody_absent(reference, orders, date) { result.is_empty() }
  claim if names_someone_absent(reference, orders, date) { not result.is_empty() }

  orders.filter(order => not order.is_in_force(date)).flat_map(order => {
    singled_out(order.numbers(), reference).map(number => {
      if order.is_cancelled {
        Concern.cancelled(number)
      } else {
        :not_yet_party(number, order.date)
      }
    })
  })
}

// Those in a reference whose order has been deleted, which leaves only their `retired` numbers. One
// that's written out is already among the slips, as a number that no order gives.
fn deleted_parties(
  reference: Reference,
  retired: [Number],
  miswritten: [Concern],
) -> List<Concern> {
  claim if includes_none(reference, retired) { result.is_empty() }
  claim if spans_any(reference, retired) and miswritten.is_empty() { not result.is_empty() }

  singled_out(retired, reference)
    .map(number => Concern.no_such_party(number))
    .filter(concern => not miswritten.has(concern))
}

// Which of these numbers, that aren't in the heading, the reference may be taken to mean. A party's
// future heirs don't count, and nor do future parties when the words just mean everyone.
fn singled_out(numbers: [Number], reference: Reference) -> List<Number> {
  numbers.filter(number => reference.spans.any(span => is_singled_out(number, span)))
}

fn is_singled_out(number: Number, span: Span) -> Bool {
  claim if result { span.includes(number) }
  claim if span.to.serial != last_place
      and not span.is_backwards()
      and (number == span.from or number == span.to) {
    result
  }

  if span.is_open() {
    return number == span.from and span != Span.whole(number.side)
  }

  is_through_predecessor = number.predecessor() is some(above) and span.includes(above)
  number == span.to or (span.includes(number) and not is_through_predecessor)
}

// What's wrong with the way that a reference is written.
fn slips(reference: Reference, orders: [Order]) -> List<Concern> {
  claim result.is_empty() == not is_miswritten(reference, orders)

  if reference.form == :unreadable { return [:unreadable] }
  if reference.form == :other_title { return [:other_title] }
  if reference.form != :numbered { return [] }

  var found = List<Concern>()
  for span in reference.spans {
    if span.is_backwards() { found.push(:backwards(span)) }
    for end in [span.from, if span.is_open() { span.from } else { span.to }] {
      is_given = orders.any(order => order.brings(end))
      if not is_given and not found.has(:no_such_party(end)) { found.push(:no_such_party(end)) }
    }
  }

  found
}
