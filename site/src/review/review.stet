// The check of a whole draft: what needs attention, and how to mark the text.
import time { Date }
import unicode
import ../reading/references { references_in }
import ../rules/case { Case }
import ../rules/check { Finding, Verdict, check }
import ../rules/english { capitalized, dotted, listed }
import ../rules/heading { Line, is_gone, lines_on }
import ../rules/number { Number }
import ./advice { is_about, loose_ends, reasons, remainder }
import ./showing {
  are_pieces_of, are_points_of, covers, explains, gone_party_is_shown, is_marked,
  is_marked_as_doubtful, is_worst_at, quotes,
}

// A reference that needs attention. `paragraph` is the draft's own number for where it stands, and
// `times` counts the general references to one side, which are listed only once.
pub data Point {
  finding: Finding,
  quote: Text,
  paragraph: Int?,
  reasons: List<Text>,
  remainder: Text?,
  times: Int = 1,
}

// A stretch of the draft, with the worst verdict of the references that it's in.
pub data Piece { start: Size, text: Text, verdict: Verdict? }

// `caution` is there if the date leaves out some of the case's orders.
pub data Review {
  caution: Text?,
  findings: List<Finding>,
  points: List<Point>,
  pieces: List<Piece>,
  loose_ends: List<Text>,
}

pub fn review(case: Case, date: Date, draft: Str) -> Review {
  claim result.findings.map(finding => finding.reference) == references_in(draft, case)
  claim result.findings == check(case.register, date, references_in(draft, case))

  // Every finding that isn't clear reaches the points, and every finding is marked in the draft.
  claim are_points_of(result.points, result.findings, case)
  claim every point in result.points { quotes(point, draft) }
  claim are_pieces_of(result.pieces, result.findings, draft)

  // The harm to prevent: a reference includes someone who's gone, and part of it is left unmarked
  // or marked as in order, or no point names them.
  claim every finding in result.findings {
    every party: Number {
      if finding.reference.includes(party) and is_gone(case.register, party, date) {
        is_marked_as_doubtful(finding.reference, result.pieces, draft)
          and any point in result.points {
            any reason in point.reasons { is_about(reason, case, party) }
          }
      }
    }
  } by {
    gone_party_is_shown(result, finding, party, case, date, draft)
  }

  lines = lines_on(case.register, date)
  findings = check(case.register, date, references_in(draft, case))
  Review {
    caution: caution(case, date),
    points: points(findings, draft, case, lines),
    pieces: pieces(findings, draft),
    loose_ends: loose_ends(case, lines, date),
    findings,
  }
}

fn caution(case: Case, date: Date) -> Text? {
  later = case.register.orders[1..].count(order => not order.is_cancelled and order.date > date)
  if later == 0 { return none }
  "This is checked as on {dotted(date)}, which leaves out {later.with_noun("later order", "later orders")}."
}

pub fn Review.count(self, verdict: Verdict) -> Int {
  @findings.count(it => it.verdict() == verdict)
}

// As in "9 references checked: 4 need attention, 1 means a whole side and 4 are in order."
pub fn Review.tally(self) -> Text {
  if @findings.is_empty() {
    return "No reference to a party was found. Only English is read."
  }

  parts = Verdict.all.filter(verdict => @count(verdict) > 0).map(verdict => match verdict {
    :flagged => @count(verdict).with_noun("needs attention", "need attention")
    :queried => @count(verdict).with_noun("means a whole side", "mean a whole side")
    :clear => @count(verdict).with_noun("is in order", "are in order")
  })

  "{@findings.size.with_noun("reference", "references")} checked: {listed(parts)}."
}

// The flagged ones come first, and each kind is in the order of the draft.
fn points(findings: [Finding], draft: Str, case: Case, lines: [Line]) -> List<Point> {
  claim are_points_of(result, findings, case)
  claim every point in result { quotes(point, draft) }

  var found = List<Point>()
  for finding in findings {
    if finding.verdict() == :clear { continue }
    if found.find_where(point => is_repeat(finding, point.finding)) is some(at) {
      found[at].times += 1
    } else {
      found.push(point_for(finding, draft, case, lines))
    }
  }

  found.sorted_by(point => Int(point.finding.verdict()))
}

fn is_repeat(one: Finding, other: Finding) -> Bool {
  one.verdict() == :queried
    and other.verdict() == :queried
    and one.reference.spans == other.reference.spans
}

fn point_for(finding: Finding, draft: Str, case: Case, lines: [Line]) -> Point {
  claim result.finding == finding
    and result.times == 1
    and explains(result, case)
    and quotes(result, draft)

  reference = finding.reference
  quote = unicode.words(draft[reference.start..reference.end]).join(" ")

  // The capital of "Defendants 2 to 5" is kept, but that of "D2" or "No. 2" says nothing about the
  // sentence.
  has_capital = quote.size > 1
    and quote[0] is 'A'..='Z'
    and quote[1] is 'a'..='z'
    and not quote.starts_with("No")
  Point {
    finding,
    paragraph: paragraph_at(draft, reference.start),
    reasons: reasons(finding, case, lines),
    remainder: remainder(finding, case).map(it => if has_capital { capitalized(it) } else { it }),
    quote,
  }
}

// The number of the nearest line above that begins as "3. " or "3) " does.
fn paragraph_at(draft: Str, position: Size) -> Int? {
  for line in reverse draft[..position].lines() {
    (opening, some(_)) = line.trim_start().replace("\t", " ").cut(' ') else continue
    figure = opening.strip_suffix(".") else (opening.strip_suffix(")") else continue)
    if figure.size <= 3 and figure.parse_digits(10) is some(number) { return number }
  }

  none
}

fn pieces(findings: [Finding], draft: Str) -> List<Piece> {
  claim are_pieces_of(result, findings, draft)

  var edges: List<Size> = [0, draft.size]
  for finding in findings { edges += [finding.reference.start, finding.reference.end] }
  edges.sort()

  // No reference begins or ends inside a piece, so a piece's first byte speaks for all of it.
  prove every it in findings {
    edges.has(it.reference.start) and edges.has(it.reference.end)
  }

  var found = List<Piece>()
  for at in 1..edges.size {
    invariant covers(found, draft, edges[at - 1])
    invariant found.sum(piece => piece.text.size) == edges[at - 1]
    invariant every piece in found { is_marked(piece, findings) }

    (start, end) = (edges[at - 1], edges[at])
    if start == end { continue }
    found.push(Piece { start, text: draft[start..end], verdict: worst_at(findings, start) })
  }

  found
}

fn worst_at(findings: [Finding], position: Size) -> Verdict? {
  claim is_worst_at(result, findings, position)

  var worst: Verdict? = none
  for finding in findings {
    if not (finding.reference.start <= position < finding.reference.end) { continue }
    if Int(finding.verdict()) <= Int(worst else :clear) { worst = finding.verdict() }
  }

  worst
}

// As in "Paragraph 5, and 2 more times".
pub fn Point.whereabouts(self) -> Text {
  place = @paragraph.map(number => "Paragraph {number}")
  if @times == 1 { return place else "" }
  if place is some(first) {
    "{first}, and {(@times - 1).with_noun("more time", "more times")}"
  } else {
    "{@times} times"
  }
}
