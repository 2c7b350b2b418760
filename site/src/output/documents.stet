// The two documents that leave the page: the heading, and the note for the judge.
import ../review/review { Point, Review }
import ../rules/memo { Entry, Memo }
import ./rtf { Paragraph }

pub fn heading_paragraphs(memo: Memo) -> List<Paragraph> {
  var paragraphs = top(memo, memo.title)
  for block in memo.blocks {
    if block.side == :second {
      paragraphs.push(Paragraph { text: "Versus", alignment: :center })
    }

    paragraphs += block.entries.flat_map(entry => entry_paragraphs(entry))
    paragraphs.push(Paragraph { bold: "... {block.title}", alignment: :right })
  }

  paragraphs
}

fn top(memo: Memo, title: Str) -> List<Paragraph> {
  paragraphs: List<Paragraph> = [
    Paragraph { bold: memo.court },
    Paragraph { text: memo.case_number },
    Paragraph { bold: title.upper_ascii() },
    Paragraph { text: memo.as_on },
  ]
  paragraphs.filter(it => it != Paragraph {}).map(it => Paragraph { ..it, alignment: :center })
}

fn entry_paragraphs(entry: Entry) -> List<Paragraph> {
  depth = entry.line.number.branch.size
  party = Paragraph {
    bold: "{entry.line.number.label()}. ",
    text: entry.wording(),
    depth,
    is_struck: entry.line.standing() == :struck_out,
  }

  [party]
    + entry.remarks.map(remark => Paragraph { text: "({remark})", depth: depth + 1, is_red: true })
}

pub fn note_paragraphs(memo: Memo, review: Review) -> List<Paragraph> {
  var paragraphs = top(memo, "References for the judge's attention")
  if review.caution is some(text) { paragraphs.push(Paragraph { text, is_red: true }) }
  paragraphs.push(Paragraph { text: review.tally() })
  for at, point in review.points { paragraphs += point_paragraphs(at + 1, point) }
  if not review.loose_ends.is_empty() {
    paragraphs.push(Paragraph { bold: "Outstanding in the case" })
  }

  paragraphs + review.loose_ends.map(text => Paragraph { text, depth: 1 })
}

fn point_paragraphs(position: Int, point: Point) -> List<Paragraph> {
  place = if point.whereabouts().is_empty() { "" } else { " ({point.whereabouts().lower_ascii()})" }
  var details = point.reasons
  if point.remainder is some(remainder) { details.push("Those who remain: {remainder}.") }
  [Paragraph { bold: "{position}. “{point.quote}”", text: place }]
    + details.map(text => Paragraph { text, depth: 1 })
}

pub fn plain_text(paragraphs: [Paragraph]) -> Text {
  paragraphs.map(it => "{"    ".repeat(it.depth)}{it.bold}{it.text}\n").join("")
}

// Case numbers often have slashes, which a file's name can't.
pub fn file_name(case_number: Str, ending: Str) -> Text {
  var name = ""
  for char in case_number.chars {
    name.push_char(if `/\:*?"<>|`.contains("{char}") { '-' } else { char })
  }

  "{name} {ending}"
}

expect file_name("O.S. 5/2010", "heading.rtf") == "O.S. 5-2010 heading.rtf"
