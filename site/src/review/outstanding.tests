// What's outstanding in a case on a date, and what a draft is told about it.
import json
import time { Date }
import ../output/documents { note_paragraphs, plain_text }
import ../rules/case { Case }
import ../rules/drawn_cases { date_in }
import ../rules/english { capitalized }
import ../rules/example { example_case }
import ../rules/fixtures {
  aarav, cancel, day, defendant, entrants, rekha, strike_out, substitute, yusuf,
}
import ../rules/lifelines { lifelines }
import ../rules/memo { memo_on }
import ../rules/number { Number }
import ../rules/order { Act, Order }
import ../rules/register { Register }
import ./checking { only_point, reviewed }
import ./review { Review, review }

fn loose_ends_about(case: Case, date: Str, party: Str) -> List<Text> {
  reviewed("", case: case, date: date).loose_ends.filter(it => it.starts_with("Defendant {party},"))
}

fn reasons(checked: Review) -> List<Text> { checked.points.flat_map(point => point.reasons) }

test "a dead party whose only heir is struck out has no legal representative, until the next" {
  var case = example_case()
  substitute(edit case.register, "2025-02-01", yusuf, ["Salma Shaikh"])
  strike_out(edit case.register, "2025-06-01", defendant(5, branch: [1]))
  substitute(edit case.register, "2025-08-01", yusuf, ["Imran Shaikh"])
  expect case.identify(defendant(5, branch: [2])) == "defendant 5(b), Imran Shaikh"
  expect loose_ends_about(case, each("2025-05-31", "2025-08-01"), "5").is_empty()

  sentence =
    "Defendant 5, Yusuf Shaikh, died on 27.01.2024, and no legal representative is on record."
  expect loose_ends_about(case, "2025-06-01", "5") == [sentence]
  checked = reviewed("Defendant No.5 shall pay.", case: case, date: "2025-06-01")
  expect reasons(checked)
    == [sentence, "Defendant 5(a), Salma Shaikh, was struck out by order dated 01.06.2025."]
  note = plain_text(note_paragraphs(memo_on(case, day("2025-06-01")), checked))
  expect note.lines().count(line => line.trim() == sentence) == 2
}

const orphaned = "Defendant 2(b)(ii), Aarav Patil, is a minor whose guardian ad litem, defendant 2(b)(i), Rekha Patil, has died."

// The example, with these orders too.
fn example_with(orders: [(Str, Act)]) -> Case {
  var case = example_case()
  for (date, act) in orders { case.register.record(day(date), act, "", []) }
  case
}

// What's outstanding about Aarav, which a draft about him has to be told as well.
fn about_aarav(case: Case, date: Str) -> List<Text> {
  checked = reviewed("Defendant No.2(b)(ii) shall pay.", case: case, date: date)
  expect reasons(checked) == loose_ends_about(case, date, "2(b)(ii)")
  expect checked.count(:flagged) == reasons(checked).size
  reasons(checked)
}

test "a minor is outstanding from the order that records the guardian's death, until another is appointed" {
  var case = example_with([
    ("2022-02-01", :guardianship(aarav, each("Rekha Patil", "REKHA  patil", "RekhaPatil"))),
    ("2025-02-01", :death(rekha, day("2024-12-01"))),
    ("2025-06-01", each(Act.guardianship(aarav, "Anil Patil"), :majority(aarav))),
  ])
  expect about_aarav(case, each("2025-01-31", "2025-06-01")).is_empty()
  expect about_aarav(case, each("2025-02-01", "2025-05-31")) == [orphaned]

  cancel(edit case.register, 10)
  expect about_aarav(case, "2025-02-01").is_empty()
}

test "a guardian who's named after a namesake's death was recorded is somebody else" {
  case = example_with([("2022-02-01", :guardianship(aarav, "Ramrao Patil"))])
  expect about_aarav(case, "2027-03-01").is_empty()
}

test "but one who's named on the day of that order counts as dead" {
  case = example_with([
    ("2025-02-01", :death(rekha, none)),
    ("2025-02-01", :guardianship(aarav, "Rekha Patil")),
  ])
  expect about_aarav(case, "2025-02-01") == [orphaned]
}

test "only the first order that records a death counts, whichever was typed first" {
  var case = example_with([("2025-03-01", :guardianship(aarav, "Rekha Patil"))])
  substitute(edit case.register, "2025-04-01", rekha, ["Isha"])
  expect about_aarav(case, "2025-04-01") == [orphaned]
  case.register.record(day("2025-02-01"), :death(rekha, none), "", [])
  expect about_aarav(case, "2025-04-01").is_empty()
}

test "a dead guardian doesn't take the minor out of those who remain" {
  case = example_with([
    ("2022-02-01", :guardianship(aarav, "Rekha Patil")),
    ("2025-02-01", :death(rekha, none)),
  ])
  point = only_point("defendants 2(a) to (c)", case: case, date: "2025-02-01")
  expect point.reasons.last() == orphaned
    and point.remainder == "defendants 2(a), 2(b)(ii) and 2(c)"
}

// The drawn cases below have one small family, so that their orders often meet. `back` counts from
// the newest person, and the order is dated `delay` years after they joined. One order in six
// is cancelled.
type Upto = Int where 0 <= it <= 2

type Move =
  | heirs(are_two: Bool)
  | adult_and_minor(guardian: Upto)
  | death
  | striking_out
  | guardian(Upto)
  | majority
  | representative(back: Upto)
  | closing

type Die = Int where 1 <= it <= 6
data Entry { move: Move, back: Upto, delay: Upto, die: Die }
type Entries = List<Entry> where it.size <= 12

const names: [Str; 3] = ["Gita Rao", "Hari Rao", "Indu Rao"]

fn family(entries: Entries) -> Case {
  var register = Register.file(date_in(0), entrants(:first, ["Asha"]) + entrants(:second, ["Bhim"]))
  for entry in entries {
    people =
      register.orders.flat_map(it => it.numbers().map(number => (number, it.date.year - 2000)))
    (subject, joined) = people[people.size - 1 - entry.back % people.size]
    (act, count) = match entry.move {
      :heirs(are_two) => (Act.substitution(subject, none), if are_two { 2 } else { 1 })
      :adult_and_minor(_) => (Act.substitution(subject, none), 2)
      :guardian(name) => (Act.guardianship(subject, names[name].upper_ascii()), 0)
      :majority => (Act.majority(subject), 0)
      :representative(_) => (Act.substitution(subject, none), 0)
      :closing => (Act.closing(subject, none, :abated), 0)
      :death => (Act.death(subject, none), 0)
      :striking_out => (Act.striking_out(subject), 0)
    }

    var heirs = entrants(subject.side, List.filled_by(count, i => names[(people.size + i) % 3]))
    if entry.move is :adult_and_minor(name) { heirs[1].person.capacity = :minor(names[name]) }
    named: List<Number> = if entry.move is :representative(back) {
      [people[people.size - 1 - back % people.size].0]
    } else {
      []
    }

    register.record(date_in(joined + entry.delay), act, "", heirs, representatives: named) catch _ {
      continue
    }

    if entry.die == 3 { cancel(edit register, register.orders.size - 1) }
  }

  Case { ..example_case(), register }
}

// Each date on which something changes, and the day before it.
fn turning_points(case: Case) -> List<Date> {
  case.register.dates().flat_map(date => [date.plus_days(-1) else panic("too early"), date])
}

fn made_by(case: Case, date: Date) -> List<Order> {
  case.register.orders.filter(order => not order.is_cancelled and order.date <= date)
}

fn is_struck_out(party: Number, orders: [Order]) -> Bool {
  orders.any(order => order.act == :striking_out(party))
}

fn records_death(order: Order, party: Number) -> Bool {
  (order.act is :death(dead, _) | :substitution(dead, _) | :closing(dead, _, _)) and dead == party
}

fn is_unrepresented(party: Number, orders: [Order]) -> Bool {
  deaths = orders.filter(order => records_death(order, party)).sorted_by(order => order.date)
  heirs = deaths.flat_map(order => order.numbers() + order.representatives)
  deaths.last() is some(latest)
    and latest.kind() != :closing
    and not is_struck_out(party, orders)
    and heirs.all(heir => is_struck_out(heir, orders))
}

test "just the dead whom no heir represents are outstanding, in a point and on the chart" (
  entries: Entries,
) {
  case = family(entries)
  chart = lifelines(case.register, date_in(99))
  for date in turning_points(case) {
    orders = made_by(case, date)
    checked = review(case, date, "The plaintiffs and the defendants")
    for party in orders.flat_map(order => order.numbers()) {
      is_due = is_unrepresented(party, orders)
      sentence =
        "{capitalized(case.identify(party))}, has died, and no legal representative is on record."
      expect (party, date, checked.loose_ends.has(sentence)) == (party, date, is_due)
      expect reasons(checked).has(sentence) == is_due
      stretches = chart.filter(it => it.line.number == party).flat_map(it => it.stretches)
      expect stretches.count(it => it.phase == :unrepresented and it.from <= date < it.to)
        == if is_due { 1 } else { 0 }
    }
  }
}

// Goes through the orders by date, with the guardian whom the minor has at each and the first death
// under each name.
fn dead_guardian(minor: Number, case: Case, date: Date) -> Number? {
  var guardian: (Text, Date)? = none, deaths = Map<Text, (Number, Date)>()
  for order in made_by(case, date).sorted_by(it => it.date) {
    for party in order.newcomers {
      if party.number == minor and party.person.capacity is :minor(name) {
        guardian = (name.lower_ascii(), order.date)
      }
    }

    if order.act.subject() == minor {
      guardian = if order.act is :guardianship(_, name) {
        (name.lower_ascii(), order.date)
      } else {
        none
      }
    }

    if (order.act is :death(dead, _) | :substitution(dead, _) | :closing(dead, _, _))
        and case.register.party(dead) is some(party) {
      _ = deaths.get_or_insert(party.person.name.lower_ascii(), (dead, order.date))
    }
  }

  (name, named_on) = try guardian
  (dead, recorded_on) = try deaths.get(name)
  if named_on > recorded_on { none } else { dead }
}

test "just the minors whose guardians count as dead are outstanding, and flagged for it" (
  entries: Entries,
) {
  case = family(entries)
  for date in turning_points(case) {
    for minor in made_by(case, date).flat_map(order => order.numbers()) {
      opening = "{capitalized(case.identify(minor))}, is a minor whose"
      role = if minor.side == :first { "next friend" } else { "guardian ad litem" }
      due: List<Text> = if dead_guardian(minor, case, date) is some(guardian) {
        ["{opening} {role}, {case.identify(guardian)}, has died."]
      } else {
        []
      }

      checked = review(case, date, case.proceeding.cite(minor))
      expect checked.loose_ends.filter(it => it.starts_with(opening)) == due
      expect reasons(checked).filter(it => it.starts_with(opening)) == due
    }
  }
}

test "what's outstanding is the same without later or cancelled orders" (entries: Entries) {
  case = family(entries)
  for date in case.register.dates() {
    register = json.decode<Register>("\{\"orders\":{json.encode(made_by(case, date))}}")
    expect review(Case { ..case, register }, date, "").loose_ends
      == review(case, date, "").loose_ends
  }
}
