// The heading in the words of a memo of parties. The screen, the clipboard and the file for Word
// are all made from a Memo, so they say the same thing.
import time { Date }
import unicode
import ./case { Case, Proceeding }
import ./english { capitalized, dotted }
import ./heading { Line, Step, lines_on }
import ./memo_wording {
  description_due, after_death, on_capacity, on_death, on_duties, on_joining, on_step, remarks_due,
}
import ./number { Side }
import ./order { Ground }

// `remarks` are what the orders have changed, which a typist would enter in red ink.
pub data Entry { line: Line, description: Text, remarks: List<Text> }

pub data Block { side: Side, entries: List<Entry>, title: Text }

pub data Memo { court: Text, case_number: Text, title: Text, as_on: Text, blocks: List<Block> }

pub fn memo_on(case: Case, date: Date) -> Memo {
  spec listed = lines_on(case.register, date)

  // Each side has all of its lines, in their order, however many generations there are.
  claim result.blocks.map(block => block.side) == [Side.first, Side.second]
  claim every block in result.blocks {
    block.entries.map(entry => entry.line) == listed.filter(line => line.number.side == block.side)
  }

  // Each line has the guardian and the dated remarks that its orders call for, and no others.
  claim every block in result.blocks {
    every entry in block.entries {
      entry.description == description_due(entry.line)
        and entry.remarks == remarks_due(entry.line, listed, case.proceeding)
    }
  }

  claim result.as_on == "As on {dotted(date)}"

  lines = lines_on(case.register, date)
  is_amended = lines.any(line => line.arrival.act != :filing or not line.history.is_empty())
  Memo {
    court: unicode.upper(case.court),
    case_number: case.case_number,
    title: if is_amended { "Amended memo of parties" } else { "Memo of parties" },
    as_on: "As on {dotted(date)}",
    blocks: Side.all.map(side => block_for(case, side, lines)),
  }
}

fn block_for(case: Case, side: Side, lines: [Line]) -> Block {
  claim result.side == side
  claim result.entries.map(entry => entry.line) == lines.filter(line => line.number.side == side)
  claim every entry in result.entries {
    entry.description == description_due(entry.line)
      and entry.remarks == remarks_due(entry.line, lines, case.proceeding)
  }

  entries = lines.filter(line => line.number.side == side).map(line => {
    Entry { line, description: description(line), remarks: remarks(line, lines, case.proceeding) }
  })

  ending = if entries.size == 1 { "" } else { "s" }
  Block { side, entries, title: capitalized(case.proceeding.title(side)) + ending }
}

// What follows the name. A minor is described so until an order says otherwise.
fn description(line: Line) -> Text {
  claim result == description_due(line)

  var parts: List<Text> = [line.person.particulars]
  if not line.is_gone() and line.capacity() is :minor(guardian) {
    parts.push(
      if guardian.is_blank() {
        "minor"
      } else {
        "minor, through {protector(line.number.side)} {guardian}"
      }
    )
  }

  prove parts.size == 1 or (parts.size == 2 and parts[1][0] == 'm' and not parts[1].is_blank())
  prove parts.filter(part => not part.is_blank())
    == if parts[0].is_blank() { parts[1..] } else { parts }
  parts.filter(part => not part.is_blank()).join(", ")
}

// A minor sues by a next friend, and defends by a guardian for the suit.
pub fn protector(side: Side) -> Text {
  if side == :first { "next friend" } else { "guardian ad litem" }
}

fn remarks(line: Line, lines: [Line], titles: Proceeding) -> List<Text> {
  claim result == remarks_due(line, lines, titles)

  var said = List<Text>()
  if line.arrival.act == :addition { said.push(by_order("Added", line.arrival.date)) }
  if is_late_heir(line, lines) { said.push(by_order("Brought on record", line.arrival.date)) }
  prove said == on_joining(line, lines)
  if capacity_remark(line) is some(remark) { said.push(remark) }
  prove said == on_joining(line, lines) + on_capacity(line)
  said += duty_remarks(line, titles)
  if death_remark(line) is some(remark) { said.push(remark) }
  prove said
    == on_joining(line, lines) + on_capacity(line) + on_duties(line, titles) + on_death(line)
  said += sequel_remarks(line, titles)
  if line.first_step(:striking_out) is some(step) { said.push(by_order("Struck out", step.date)) }
  said
}

fn by_order(what: Str, date: Date) -> Text { "{what} by order dated {dotted(date)}" }

// The remark on the deceased gives the date for the first heirs, so only later ones need their own.
fn is_late_heir(line: Line, lines: [Line]) -> Bool {
  lines.any(other => {
    other.number == line.number.predecessor() and other.succession()?.date != line.arrival.date
  })
}

fn capacity_remark(line: Line) -> Text? {
  claim on_capacity(line) == if result is some(remark) { [remark] } else { [] }

  if line.is_gone() { return none }
  step = try line.history.last_where(it => it.kind() is :guardianship | :majority)
  if step.kind() == :majority { return by_order("Declared major", step.date) }
  by_order("{capitalized(protector(line.number.side))} appointed", step.date)
}

fn duty_remarks(line: Line, titles: Proceeding) -> List<Text> {
  claim result == on_duties(line, titles)

  line.duties.map(
    duty => by_order("Also legal representative of {titles.cite(duty.deceased)}", duty.date)
  )
}

fn death_remark(line: Line) -> Text? {
  claim on_death(line) == if result is some(remark) { [remark] } else { [] }

  death = try line.death()
  died = if line.died_on() is some(date) { "Died on {dotted(date)}" } else { "Since deceased" }
  if line.succession() is some(step) {
    return by_order("{died}; legal representatives substituted", step.date)
  }

  by_order("{died}; death recorded", death.date)
}

// What follows the remark on a death.
fn sequel_remarks(line: Line, titles: Proceeding) -> List<Text> {
  claim result == after_death(line, titles)

  var said = List<Text>()
  for at in 0..line.history.size {
    invariant said == range_list(0, at).flat_map(i => on_step(line.history, i, titles))

    if sequel_remark(line.history, at, titles) is some(remark) { said.push(remark) }
  }

  said
}

fn sequel_remark(history: [Step], at: Size, titles: Proceeding) -> Text? {
  require at < history.size
  claim on_step(history, at, titles) == if result is some(remark) { [remark] } else { [] }

  (step, later) = (history[at], history[at + 1..])
  if step.act is :closing(_, _, ground) {
    closed = by_order(ground_label(ground), step.date)
    substitution = later.first_where(it => it.kind() == :substitution) else return closed
    return by_order("{closed}; superseded", substitution.date)
  }

  if step.representatives.is_empty() { return none }
  by_order("Represented by {titles.cite_all(step.representatives)}, already on record,", step.date)
}

pub table ground_label(ground: Ground) -> Str {
  :abated         => "Abated"
  :dispensed_with => "Substitution dispensed with"
}

// The name and its description, as one run of text.
pub fn Entry.wording(self) -> Text {
  claim result
    == if @description == "" {
      "{@line.person.name}"
    } else {
      "{@line.person.name}, {@description}"
    }

  name: Text = @line.person.name
  if @description.is_empty() { name } else { "{name}, {@description}" }
}
