// Two harms that the documents never do, followed all the way from the register.
part of documents

// The harm to prevent: a party who's on record being left out of the heading that's filed.
pub proof fn nobody_is_left_out(case: Case, date: Date, order: Order, party: Party) {
  spec memo = memo_on(case, date)

  require case.register.orders.has(order) and not order.is_cancelled and order.date <= date
  require order.newcomers.has(party)

  claim any paragraph in heading_paragraphs(memo) {
    is_line_of(paragraph, party.number, party.person.name)
  }

  spec lines = lines_on(case.register, date)
  prove any line in lines { line.number == party.number }
  prove every line in lines {
    if line.number == party.number { line.person == party.person }
  }

  spec block = memo.blocks[Int(party.number.side)]
  prove block.side == party.number.side
  prove any line in block.entries.map(entry => entry.line) {
    line.number == party.number and line.person == party.person
  }

  prove any entry in block.entries {
    entry.line.number == party.number and entry.line.person == party.person
  }
}

// The harm to prevent, from end to end: a reference that was read includes someone who's gone, and
// the judge's note doesn't name them.
pub proof fn judge_is_told(case: Case, date: Date, draft: Str, memo: Memo, party: Number) {
  require is_gone(case.register, party, date)

  claim if review(case, date, draft) returns checked
      and checked.findings.any(finding => finding.reference.includes(party)) {
    any paragraph in note_paragraphs(memo, checked) { is_about(paragraph.text, case, party) }
  }
}
