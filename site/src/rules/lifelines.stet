// Each party's time on record, from the filing to today, as stretches to draw.
import time { Date }
import ./heading { Line, lines_on }
import ./register { Register }

// `unrepresented` runs from a recorded death until heirs are substituted.
pub type Phase = adult | minor | unrepresented

pub data Stretch { from: Date, to: Date, phase: Phase }

pub data Lifeline { line: Line, stretches: List<Stretch> }

pub fn lifelines(register: Register, today: Date) -> List<Lifeline> {
  lines_on(register, today).map(line => Lifeline { line, stretches: stretches(line, today) })
}

fn stretches(line: Line, today: Date) -> List<Stretch> {
  dates = [line.arrival.date] + line.history.map(step => step.date)
  var found = List<Stretch>()
  for at, from in dates {
    phase = phase_of(Line { ..line, history: copy line.history[..at] }) else break
    to = dates.get(at + 1) else today
    if found.last()?.phase == phase {
      found[found.size - 1].to = to
    } else {
      found.push(Stretch { from, to, phase })
    }
  }

  found
}

// It's none once the party has left the case.
fn phase_of(line: Line) -> Phase? {
  if line.lacks_heirs() { return :unrepresented }
  if line.is_gone() { return none }
  if line.capacity() == :adult { :adult } else { :minor }
}
