// Each party's time on record, from the filing to today, as stretches to draw.
import time { Date }
import ./heading { Line, lines_on }
import ./register { Register }

// `unrepresented` runs from a recorded death until heirs or representatives are substituted, and
// again while they all stand struck out. A closing ends it too.
pub type Phase = adult | minor | unrepresented

pub data Stretch { from: Date, to: Date, phase: Phase }

// How a party left the case. One who's marked `deceased` has been succeeded.
pub type Mark = deceased | closed | struck_out

pub data Ending { mark: Mark, date: Date }

// There's no `ending` for the living, or for the dead who are outstanding.
pub data Lifeline { line: Line, stretches: List<Stretch>, ending: Ending? }

pub fn lifelines(register: Register, today: Date) -> List<Lifeline> {
  lines = lines_on(register, today)
  lines.map(line => {
    drawn = stretches(line, today) + relapses(line, lines, today)
    Lifeline { line, ending: ending(line, lines, drawn), stretches: drawn }
  })
}

fn ending(line: Line, lines: [Line], drawn: [Stretch]) -> Ending? {
  if not line.is_gone() or line.lacks_heirs(lines) { return none }
  if line.first_step(:striking_out) is some(step) {
    return Ending { mark: :struck_out, date: step.date }
  }

  if line.closing() is some(step) { return Ending { mark: :closed, date: step.date } }

  // Nothing is drawn while a closing stands, so its end may be later than any stretch's.
  ends = drawn.map(stretch => stretch.to) + closures(line).filter_map(((_, until)) => until)
  Ending { mark: :deceased, date: try ends.max() }
}

fn stretches(line: Line, today: Date) -> List<Stretch> {
  dates = [line.arrival.date] + line.history.map(step => step.date)
  var found = List<Stretch>()
  for at, from in dates {
    phase = phase_of(Line { ..line, history: copy line.history[..at], duties: [] }) else break
    to = dates.get(at + 1) else today
    if found.last()?.phase == phase {
      found[found.size - 1].to = to
    } else {
      found.push(Stretch { from, to, phase })
    }
  }

  found
}

// Each runs from the striking out of the last heir or representative until there's another,
// or the death is closed.
fn relapses(line: Line, lines: [Line], today: Date) -> List<Stretch> {
  if line.standing() != :deceased { return [] }
  terms = terms_of_office(line, lines) + closures(line)
  Set.of(terms.filter_map(((_, left)) => left)).keys().sorted().filter_map(from => {
    if terms.any(((joined, left)) => joined <= from and not (left is some(date) and date <= from)) {
      return none
    }

    to = terms.map(((joined, _)) => joined).filter(joined => joined > from).min() else today
    Stretch { from, to, phase: :unrepresented }
  })
}

// When each heir and representative began to stand for the party, and when they were struck out.
fn terms_of_office(line: Line, lines: [Line]) -> List<(Date, Date?)> {
  var terms =
    line.heirs(lines).map(heir => (heir.arrival.date, heir.first_step(:striking_out)?.date))
  for other in lines {
    if other.duties.first_where(duty => duty.deceased == line.number) is some(duty) {
      terms.push((duty.date, other.first_step(:striking_out)?.date))
    }
  }

  terms
}

// When each closing was made, and when it was superseded.
fn closures(line: Line) -> List<(Date, Date?)> {
  var found = List<(Date, Date?)>()
  for at, step in line.history {
    if step.kind() != :closing { continue }
    found.push((step.date, line.history[at..].first_where(it => it.kind() == :substitution)?.date))
  }

  found
}

// It's none once the party has left the case.
fn phase_of(line: Line) -> Phase? {
  if line.standing() == :deceased
      and line.first_step(:substitution) is none
      and line.closing() is none {
    return :unrepresented
  }

  if line.is_gone() { return none }
  if line.capacity() == :adult { :adult } else { :minor }
}
