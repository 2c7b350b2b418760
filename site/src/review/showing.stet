// What it means for a review to show all of its findings, in the words of its claims. None of this
// is run.
import time { Date }
import unicode
import ../rules/case { Case }
import ../rules/check { Finding, Verdict }
import ../rules/heading { is_gone }
import ../rules/number { Number }
import ../rules/reference { Reference }
import ./advice { is_about }
import ./review { Piece, Point, Review }

// Whether every finding that isn't clear is among the points, and nothing else is. Each flagged one
// has a point of its own, and a queried one may share that of another which is about the same side.
pub spec fn are_points_of(points: [Point], findings: [Finding], case: Case) -> Bool {
  (every finding in findings {
    finding.verdict() == :clear or any point in points { stands_for(point.finding, finding) }
  })
    and (every point in points {
      findings.has(point.finding) and point.finding.verdict() != :clear and explains(point, case)
    })
    and points.sum(point => point.times) == findings.count(finding => finding.verdict() != :clear)
}

spec fn stands_for(listed: Finding, finding: Finding) -> Bool {
  listed == finding
    or (listed.verdict() == :queried
      and finding.verdict() == :queried
      and listed.reference.spans == finding.reference.spans)
}

// Whether it has a sentence for each concern, and one that names each party who's gone.
pub spec fn explains(point: Point, case: Case) -> Bool {
  point.reasons.size == point.finding.gone.size + point.finding.concerns.size
    and every i, line in point.finding.gone { is_about(point.reasons[i], case, line.number) }
}

pub spec fn quotes(point: Point, draft: Str) -> Bool {
  reference = point.finding.reference
  reference.start <= reference.end <= draft.size
    and is_utf8(draft.bytes[reference.start..reference.end])
    and point.quote == unicode.words(draft[reference.start..reference.end]).join(" ")
}

// Whether the pieces are the whole draft, in order, and each has the worst verdict of the
// references that any of it lies in.
pub spec fn are_pieces_of(pieces: [Piece], findings: [Finding], draft: Str) -> Bool {
  covers(pieces, draft, draft.size) and every piece in pieces { is_marked(piece, findings) }
}

pub spec fn covers(pieces: [Piece], draft: Str, end: Int) -> Bool {
  0 <= end <= draft.size
    and pieces.flat_map(piece => piece.text.bytes) == draft.bytes[..end]
    and (every i, piece in pieces { piece.start == pieces[..i].sum(earlier => earlier.text.size) })
    and every at in 0..end {
      any piece in pieces { piece.start <= at < piece.start + piece.text.size }
    }
}

pub spec fn is_marked(piece: Piece, findings: [Finding]) -> Bool {
  every at in piece.start..piece.start + piece.text.size {
    is_worst_at(piece.verdict, findings, at)
  }
}

pub spec fn is_worst_at(verdict: Verdict?, findings: [Finding], at: Int) -> Bool {
  (every finding in findings {
    if finding.reference.start <= at < finding.reference.end {
      verdict is some(shown) and Int(shown) <= Int(finding.verdict())
    }
  })
    and (verdict is none or any finding in findings {
      finding.reference.start <= at < finding.reference.end and verdict == finding.verdict()
    })
}

// Whether all of the reference is under a mark, and none of it under the mark for "in order".
pub spec fn is_marked_as_doubtful(reference: Reference, pieces: [Piece], draft: Str) -> Bool {
  every at in reference.start..min(reference.end, draft.size) {
    any piece in pieces {
      piece.start <= at < piece.start + piece.text.size
        and piece.verdict is some(:flagged | :queried)
    }
  }
}

pub proof fn gone_party_is_shown(
  checked: Review,
  finding: Finding,
  party: Number,
  case: Case,
  date: Date,
  draft: Str,
) {
  require checked.findings.has(finding)
  require every it in checked.findings {
    if it.reference.includes(party) and is_gone(case.register, party, date) {
      it.gone.any(line => line.number == party)
    }
  }

  require are_points_of(checked.points, checked.findings, case)
  require are_pieces_of(checked.pieces, checked.findings, draft)

  claim if finding.reference.includes(party) and is_gone(case.register, party, date) {
    is_marked_as_doubtful(finding.reference, checked.pieces, draft)
      and any point in checked.points {
        any reason in point.reasons { is_about(reason, case, party) }
      }
  }

  if finding.reference.includes(party) and is_gone(case.register, party, date) {
    prove every point in checked.points {
      if point.finding.reference.spans == finding.reference.spans {
        any reason in point.reasons { is_about(reason, case, party) }
      }
    }
  }
}
