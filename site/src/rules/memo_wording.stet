// What a heading has to say beside a party's name, in the words of the memo's claims. None of this
// is run. It reads each line's history for itself, so that a slip in the code can't change it too.
import ./case { Proceeding }
import ./english { dotted }
import ./heading { Line, Step }

pub spec fn description_due(line: Line) -> [u8] {
  particulars = line.person.particulars
  if has_left(line) {
    return if particulars.is_blank() { "" } else { particulars }
  }

  :minor(guardian) = line.capacity()
    else return if particulars.is_blank() { "" } else { particulars }
  opening = if particulars.is_blank() { "minor" } else { "{particulars}, minor" }
  if guardian.is_blank() { return opening }
  if line.number.side == :first {
    "{opening}, through next friend {guardian}"
  } else {
    "{opening}, through guardian ad litem {guardian}"
  }
}

pub spec fn remarks_due(line: Line, lines: [Line], titles: Proceeding) -> [Text] {
  on_joining(line, lines)
    + on_capacity(line)
    + on_duties(line, titles)
    + on_death(line)
    + after_death(line, titles)
    + on_striking_out(line)
}

spec fn has_left(line: Line) -> Bool {
  any step in line.history {
    step.act is :substitution(_, _) | :death(_, _) | :closing(_, _, _) | :striking_out(_)
  }
}

spec fn first_heirs(line: Line) -> Step? {
  line.history.first_where(step => step.act is :substitution(_, _) and step.has_newcomers)
}

// An heir has a date of their own unless the remark on the deceased already gives it.
pub spec fn on_joining(line: Line, lines: [Line]) -> [Text] {
  is_late_heir = any above in lines {
    above.number == line.number.predecessor() and first_heirs(above)?.date != line.arrival.date
  }

  (if line.arrival.act == :addition {
    ["Added by order dated {dotted(line.arrival.date)}"]
  } else {
    []
  })
    + (if is_late_heir {
      ["Brought on record by order dated {dotted(line.arrival.date)}"]
    } else {
      []
    })
}

pub spec fn on_capacity(line: Line) -> [Text] {
  if has_left(line) { return [] }
  step = line.history.last_where(it => it.act is :guardianship(_, _) | :majority(_)) else return []
  if step.act is :majority(_) { return ["Declared major by order dated {dotted(step.date)}"] }
  if line.number.side == :first {
    ["Next friend appointed by order dated {dotted(step.date)}"]
  } else {
    ["Guardian ad litem appointed by order dated {dotted(step.date)}"]
  }
}

// These stay whatever becomes of the representative.
pub spec fn on_duties(line: Line, titles: Proceeding) -> [Text] {
  line.duties.map(
    duty => "Also legal representative of {titles.cite(duty.deceased)} by order dated {dotted(duty.date)}"
  )
}

// The date of a death is from the latest order that gives one.
pub spec fn on_death(line: Line) -> [Text] {
  died_on = line.history.filter_map(step => step.act.died_on()).last()
  died = if died_on is some(date) { "Died on {dotted(date)}" } else { "Since deceased" }
  if first_heirs(line) is some(step) {
    return ["{died}; legal representatives substituted by order dated {dotted(step.date)}"]
  }

  step = line.history.first_where(
    it => it.act is :death(_, _) | :substitution(_, _) | :closing(_, _, _)
  ) else return []
  ["{died}; death recorded by order dated {dotted(step.date)}"]
}

// One remark for each order that names representatives or closes the death.
pub spec fn after_death(line: Line, titles: Proceeding) -> [Text] {
  range_list(0, line.history.size).flat_map(at => on_step(line.history, at, titles))
}

pub spec fn on_step(history: [Step], at: Int, titles: Proceeding) -> [Text] {
  step = history.get(at) else return []
  date = dotted(step.date)
  if step.act is :closing(_, _, ground) {
    what = if ground == :abated { "Abated" } else { "Substitution dispensed with" }
    if history[at + 1..].first_where(it => it.act is :substitution(_, _)) is some(later) {
      return ["{what} by order dated {date}; superseded by order dated {dotted(later.date)}"]
    }

    return ["{what} by order dated {date}"]
  }

  if step.representatives.size == 0 { return [] }
  [
    "Represented by {titles.cite_all(step.representatives)}, already on record, by order dated {date}",
  ]
}

spec fn on_striking_out(line: Line) -> [Text] {
  step = line.history.first_where(it => it.act is :striking_out(_)) else return []
  ["Struck out by order dated {dotted(step.date)}"]
}
