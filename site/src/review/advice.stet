// Puts a finding into sentences for the judge.
import time { Date }
import ../rules/case { Case }
import ../rules/check { Concern, Finding }
import ../rules/english { capitalized, dotted, listed }
import ../rules/heading { Line }
import ../rules/memo { protector }
import ../rules/number { Number }
import ../rules/outstanding { outstanding }

// `lines` is the whole heading, since a party's heirs may be outside the reference.
pub fn reasons(finding: Finding, case: Case, lines: [Line]) -> List<Text> {
  // There's a sentence for each concern, and one that names each party who's gone.
  claim result.size == finding.gone.size + finding.concerns.size
  claim every i, line in finding.gone { is_about(result[i], case, line.number) }

  sentences = finding.gone.map(line => fate(line, case, lines))
    + finding.concerns.map(it => describe(it, case))
  sentences.map(sentence => capitalized(sentence))
}

// Whether the sentence begins as "Defendant 2(a), Parvati Patil" does.
pub spec fn is_about(sentence: Str, case: Case, number: Number) -> Bool {
  opaque
  sentence.starts_with(capitalized(case.identify(number)))
}

fn fate(line: Line, case: Case, lines: [Line]) -> Text {
  claim result.starts_with(case.identify(line.number))

  who = case.identify(line.number)
  if line.first_step(:striking_out) is some(step) {
    return "{who}, was struck out by order dated {dotted(step.date)}."
  }

  died = if line.died_on() is some(date) { "died on {dotted(date)}" } else { "has died" }
  if line.closing() is some(step) and step.act is :closing(_, _, ground) {
    closed = match ground {
      :abated => "their part in the {case.proceeding.name} abated"
      :dispensed_with => "substitution was dispensed with"
    }

    return "{who}, {died}, and {closed} by order dated {dotted(step.date)}."
  }

  if line.lacks_heirs(lines) {
    return "{who}, {died}, and no legal representative is on record."
  }

  (heirs, named) = (line.heirs(lines).map(it => it.number.label()), line.representatives())
  succeeded = "was succeeded by {listed(heirs)}"
  represented = "is represented by {case.proceeding.cite_all(named)}"
  if named.is_empty() { return "{who}, {died}, and {succeeded}." }
  if heirs.is_empty() { return "{who}, {died}, and {represented}." }
  "{who}, {died}, {succeeded}, and {represented}."
}

fn describe(concern: Concern, case: Case) -> Text {
  titles = case.proceeding
  match concern {
    :died_unrecorded(number, died_on, recorded_on) => "{case.identify(number)}, died on {dotted(died_on)}, though that wasn't recorded until {dotted(recorded_on)}."
    :no_guardian(number) =>
      "{case.identify(number)}, is a minor with no {protector(number.side)} on record."
    :dead_guardian(it) => "{case.identify(it.minor)}, is a minor whose {protector(it.minor.side)}, {case.identify(it.guardian)}, has died."
    :not_yet_party(number, date) =>
      "{case.identify(number)}, didn't become a party until {dotted(date)}."
    :cancelled(number) => "the order that brought in {case.identify(number)}, has been cancelled."
    :no_such_party(number) => "there is no {titles.cite(number)} in this case."
    :backwards(span) => "the range runs backwards, from {span.from.label()} to {span.to.label()}."
    :unreadable => "the number couldn't be read, so it could be anyone on that side."
    :other_title =>
      "this case has {titles.first}s and {titles.second}s, so that number couldn't be checked."
  }
}

// A sentence for each thing that's outstanding.
pub fn loose_ends(case: Case, lines: [Line], date: Date) -> List<Text> {
  outstanding(lines, case.register.orders, date).map(loose_end => capitalized(match loose_end {
    :no_heirs(line) => fate(line, case, lines)
    :minor(concern) => describe(concern, case)
  }))
}

// Those who remain within a numbered reference, as in "defendants 1, 2(a) to 2(c) and 5". It's none
// if nobody's gone, if nobody remains, if the numbers are in doubt, or if nobody knows who the
// "others" are.
pub fn remainder(finding: Finding, case: Case) -> Text? {
  if finding.reference.form != :numbered or finding.gone.is_empty() { return none }
  if finding.reference.has_others { return none }
  if finding.concerns.any(concern => concern is not :no_guardian(_) | :dead_guardian(_)) {
    return none
  }

  remaining = finding.covered.filter(line => not line.is_gone()).map(line => line.number)
  if remaining.is_empty() { return none }
  case.proceeding.cite_with(remaining, on_side => runs(on_side).flat_map(run => run_labels(run)))
}

// Groups the numbers that follow one another beneath one predecessor.
fn runs(numbers: [Number]) -> List<List<Number>> {
  var found = List<List<Number>>()
  for at, number in numbers {
    if at == 0 or numbers[at - 1].following() != number { found.push([]) }
    found[found.size - 1].push(number)
  }

  found
}

fn run_labels(run: [Number]) -> List<Text> {
  if run.size < 3 { return run.map(number => number.label()) }
  ["{run[0].label()} to {run[run.size - 1].label()}"]
}
