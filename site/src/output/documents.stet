// The two documents that leave the page: the heading, and the note for the judge.
import time { Date }
import ../review/advice { is_about }
import ../review/review { Point, Review, review }
import ../rules/case { Case }
import ../rules/heading { is_gone, lines_on }
import ../rules/memo { Block, Entry, Memo, memo_on }
import ../rules/number { Number }
import ../rules/order { Order, Party }
import ./rtf { Paragraph }

part proofs/documents

pub fn heading_paragraphs(memo: Memo) -> List<Paragraph> {
  // Beneath its top are all the entries of each side, in order, and nothing else but the titles.
  claim result == top(memo, memo.title) + memo.blocks.flat_map(block => block_paragraphs(block))
  claim every block in memo.blocks { has_lines(result, block.entries) }

  top(memo, memo.title) + memo.blocks.flat_map(block => block_paragraphs(block))
}

fn block_paragraphs(block: Block) -> List<Paragraph> {
  spec opening = if block.side == :second { 1 } else { 0 }
  claim result.size > opening
    and result[opening..result.size - 1] == block.entries.flat_map(entry => entry_paragraphs(entry))
  claim block.side == :first or result[0].text == "Versus"
  claim result[result.size - 1].bold == "... {block.title}"
  claim has_lines(result, block.entries)

  var paragraphs = List<Paragraph>()
  if block.side == :second {
    paragraphs.push(Paragraph { text: "Versus", alignment: :center })
  }

  paragraphs += block.entries.flat_map(entry => entry_paragraphs(entry))
  paragraphs.push(Paragraph { bold: "... {block.title}", alignment: :right })
  paragraphs
}

spec fn has_lines(paragraphs: [Paragraph], entries: [Entry]) -> Bool {
  every entry in entries {
    any paragraph in paragraphs {
      is_line_of(paragraph, entry.line.number, entry.line.person.name)
    }
  }
}

spec fn is_line_of(paragraph: Paragraph, number: Number, name: Str) -> Bool {
  paragraph.bold == "{number.label()}. " and paragraph.text.starts_with(name)
}

fn top(memo: Memo, title: Str) -> List<Paragraph> {
  paragraphs: List<Paragraph> = [
    Paragraph { bold: memo.court },
    Paragraph { text: memo.case_number },
    Paragraph { bold: title.upper_ascii() },
    Paragraph { text: memo.as_on },
  ]
  paragraphs.filter(it => it != Paragraph {}).map(it => Paragraph { ..it, alignment: :center })
}

fn entry_paragraphs(entry: Entry) -> List<Paragraph> {
  claim result.size == 1 + entry.remarks.size
  claim result[0].bold == "{entry.line.number.label()}. " and result[0].text == entry.wording()
  claim is_line_of(result[0], entry.line.number, entry.line.person.name)
  claim result[0].is_struck == (entry.line.standing() == :struck_out)
  claim every i, remark in entry.remarks {
    result[i + 1].bold == "" and result[i + 1].text == "({remark})"
  }

  depth = entry.line.number.branch.size
  party = Paragraph {
    bold: "{entry.line.number.label()}. ",
    text: entry.wording(),
    depth,
    is_struck: entry.line.standing() == :struck_out,
  }

  [party]
    + entry.remarks.map(remark => Paragraph { text: "({remark})", depth: depth + 1, is_red: true })
}

pub fn note_paragraphs(memo: Memo, review: Review) -> List<Paragraph> {
  // Every point is there under its own number, with all of its reasons straight after it.
  claim every i, point in review.points {
    any at in 0..result.size { has_point_at(result, at, i + 1, point) }
  }

  claim every point in review.points {
    every reason in point.reasons {
      any paragraph in result { paragraph.text == reason }
    }
  }

  claim every text in review.loose_ends { result.any(paragraph => paragraph.text == text) }
  claim if review.caution is some(text) { result.any(paragraph => paragraph.text == text) }

  var paragraphs = top(memo, "References for the judge's attention")
  if review.caution is some(text) { paragraphs.push(Paragraph { text, is_red: true }) }
  paragraphs.push(Paragraph { text: review.tally() })
  spec var starts: [Int] = []
  for at, point in review.points {
    invariant starts.size == at
      and every i in 0..at { has_point_at(paragraphs, starts[i], i + 1, review.points[i]) }

    spec starts += [paragraphs.size]
    paragraphs += point_paragraphs(at + 1, point)
  }

  if not review.loose_ends.is_empty() {
    paragraphs.push(Paragraph { bold: "Outstanding in the case" })
  }

  paragraphs += review.loose_ends.map(text => Paragraph { text, depth: 1 })
  prove every i, point in review.points { has_point_at(paragraphs, starts[i], i + 1, point) }
  paragraphs
}

spec fn has_point_at(paragraphs: [Paragraph], at: Int, position: Int, point: Point) -> Bool {
  0 <= at
    and at + point.reasons.size < paragraphs.size
    and paragraphs[at].bold == "{position}. “{point.quote}”"
    and every i, reason in point.reasons { paragraphs[at + 1 + i].text == reason }
}

fn point_paragraphs(position: Int, point: Point) -> List<Paragraph> {
  claim has_point_at(result, 0, position, point)

  place = if point.whereabouts().is_empty() { "" } else { " ({point.whereabouts().lower_ascii()})" }
  var details = point.reasons
  if point.remainder is some(remainder) { details.push("Those who remain: {remainder}.") }
  [Paragraph { bold: "{position}. “{point.quote}”", text: place }]
    + details.map(text => Paragraph { text, depth: 1 })
}

pub fn plain_text(paragraphs: [Paragraph]) -> Text {
  paragraphs.map(it => "{"    ".repeat(it.depth)}{it.bold}{it.text}\n").join("")
}

// Case numbers often have slashes, which a file's name can't.
pub fn file_name(case_number: Str, ending: Str) -> Text {
  var name = ""
  for char in case_number.chars {
    name.push_char(if `/\:*?"<>|`.contains("{char}") { '-' } else { char })
  }

  "{name} {ending}"
}

expect file_name("O.S. 5/2010", "heading.rtf") == "O.S. 5-2010 heading.rtf"
