// How a test checks a draft. `reviewed` gives the whole answer, and the rest are parts of that in a
// form that's short to write out. All are for the example suit as on `today`, unless told
// otherwise.
import ../rules/case { Case }
import ../rules/check { Concern }
import ../rules/example { example_case }
import ../rules/fixtures { day, today }
import ./review { Point, Review, review }

pub fn reviewed(draft: Str, case: Case = example_case(), date: Str = today) -> Review {
  review(case, day(date), draft)
}

// Each reference's words, with the gone parties that it reports, as in "D3 to D6: 4 5".
pub fn reported(draft: Str) -> List<Text> {
  reviewed(draft).findings.map(finding => {
    gone = finding.gone.map(line => line.number.label()).join(" ")
    quote = draft[finding.reference.start..finding.reference.end]
    "{quote}: {if finding.verdict() == :clear { "in order" } else { gone }}"
  })
}

// Each point, as far as the number in each of its sentences, and then those who remain.
pub fn points(draft: Str, case: Case = example_case()) -> List<Text> {
  reviewed(draft, case: case).points.map(point => {
    about = point.reasons.map(reason => copy reason.cut(',').0).join(", ")
    if point.remainder is some(rest) { "{about}; remain: {rest}" } else { about }
  })
}

// Whom each reference covers, and anything else that's wrong with it.
pub fn covered(draft: Str, case: Case = example_case()) -> List<(List<Text>, List<Concern>)> {
  reviewed(draft, case: case).findings
    .map(finding => (finding.covered.map(line => line.number.label()), finding.concerns))
}

pub fn only_point(draft: Str, case: Case = example_case(), date: Str = today) -> Point {
  [only] = reviewed(draft, case: case, date: date).points else panic("not one point")
  only
}

// The numbers of the defendants who are outstanding.
pub fn outstanding(case: Case, date: Str = today) -> List<Text> {
  loose_ends = reviewed("", case: case, date: date).loose_ends
  loose_ends.map(it => copy it.cut(',').0.replace("Defendant ", ""))
}
