// Each party's time on record, from the filing to today, as stretches to draw.
import time { Date }
import ./heading { Line, lines_on }
import ./register { Register }

// `unrepresented` runs from a recorded death until heirs or representatives are substituted, and
// again while they all stand struck out.
pub type Phase = adult | minor | unrepresented

pub data Stretch { from: Date, to: Date, phase: Phase }

pub data Lifeline { line: Line, stretches: List<Stretch>, lacks_heirs: Bool }

pub fn lifelines(register: Register, today: Date) -> List<Lifeline> {
  lines = lines_on(register, today)
  lines.map(line => Lifeline {
    line,
    stretches: stretches(line, today) + relapses(line, lines, today),
    lacks_heirs: line.lacks_heirs(lines),
  })
}

fn stretches(line: Line, today: Date) -> List<Stretch> {
  dates = [line.arrival.date] + line.history.map(step => step.date)
  var found = List<Stretch>()
  for at, from in dates {
    phase = phase_of(Line { ..line, history: copy line.history[..at], duties: [] }) else break
    to = dates.get(at + 1) else today
    if found.last()?.phase == phase {
      found[found.size - 1].to = to
    } else {
      found.push(Stretch { from, to, phase })
    }
  }

  found
}

// Each runs from the striking out of the last heir or representative until there's another.
fn relapses(line: Line, lines: [Line], today: Date) -> List<Stretch> {
  if line.standing() != :deceased { return [] }
  terms = terms_of_office(line, lines)
  Set.of(terms.filter_map(((_, left)) => left)).keys().sorted().filter_map(from => {
    if terms.any(((joined, left)) => joined <= from and not (left is some(date) and date <= from)) {
      return none
    }

    to = terms.map(((joined, _)) => joined).filter(joined => joined > from).min() else today
    Stretch { from, to, phase: :unrepresented }
  })
}

// When each heir and representative began to stand for the party, and when they were struck out.
fn terms_of_office(line: Line, lines: [Line]) -> List<(Date, Date?)> {
  var terms =
    line.heirs(lines).map(heir => (heir.arrival.date, heir.first_step(:striking_out)?.date))
  for other in lines {
    if other.duties.first_where(duty => duty.deceased == line.number) is some(duty) {
      terms.push((duty.date, other.first_step(:striking_out)?.date))
    }
  }

  terms
}

// It's none once the party has left the case.
fn phase_of(line: Line) -> Phase? {
  if line.standing() == :deceased and line.first_step(:substitution) is none {
    return :unrepresented
  }

  if line.is_gone() { return none }
  if line.capacity() == :adult { :adult } else { :minor }
}
