// One reference that needs attention, with everyone whom it includes.
import icons { Icon }
import ../review/review { Point }
import ../rules/case { Proceeding }
import ./copying { copy_text }
import ./sentence { Sentence }

pub view PointCard(point: Point, titles: Proceeding, on.find) {
  live spans = point.finding.reference.spans

  <article class="point" data-verdict={point.finding.verdict().name}>
    <header>
      <h3>
        <button class="plain" aria-label="Find “{point.quote}” in the draft" on.click={on.find()}>
          <Sentence text="“{point.quote}”"/>
        </button>
      </h3>
      <small>{point.whereabouts()}</small>
    </header>
    if point.finding.covered.size > 1 {
      <ul class="covered" aria-label="Parties included">
        for line in point.finding.covered key line.number {
          <li data-standing={line.standing().name} data-tip={line.person.name}>
            // A representative may be on the other side, where the bare number is someone else's.
            if @spans.any(span => span.from.side == line.number.side) {
              {line.number.label()}
            } else {
              {titles.cite(line.number)}
            }
          </li>
        }
      </ul>
    }
    <ul class="reasons">
      for i, reason in point.reasons key i { <li><Sentence text={reason}/></li> }
    </ul>
    if point.remainder is some(remainder) {
      <footer>
        <p>"Those who remain: " <b><Sentence text={remainder}/></b></p>
        <button
          class="small"
          aria-label="Copy those who remain in “{point.quote}”"
          on.click={await copy_text(remainder, "those who remain", "Select the words instead.")}
        >
          <Icon name={icons.clipboard}/>"Copy"
        </button>
      </footer>
    }
  </article>
}
