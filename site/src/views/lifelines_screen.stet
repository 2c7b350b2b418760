// A chart of who was on record when, with heirs branching from the one they replace.
import ../calendar
import ../rules/case { Case }
import ../rules/english { capitalized, dotted, listed }
import ../rules/heading { Line, Standing, lines_on }
import ../rules/lifelines { Lifeline, Mark, Phase, Stretch, lifelines }
import ../rules/number { Side }
import ./scale { Scale }

table phase_label(phase: Phase) -> Str {
  :adult         => "On record"
  :minor         => "A minor"
  :unrepresented => "Deceased, with no heirs on record"
}

table mark_label(mark: Mark) -> Str {
  :deceased   => "Succeeded"
  :closed     => "Closed without heirs"
  :struck_out => "Struck out"
}

pub view LifelinesScreen(case: Case) {
  live scale = Scale { from: case.register.filed_on(), to: calendar.today }
  live current = lines_on(case.register, calendar.as_on)
  live all = lifelines(case.register, calendar.today)

  <section class="lifelines">
    <header class="bar"><h2>"Who was on record when"</h2></header>
    <p role="status">"On {dotted(calendar.as_on)}: {census(@current)}."</p>
    <div class="chart">
      <div class="rows">
        <Axis scale={@scale}/>
        for side in Side.all {
          <h3>"{capitalized(case.proceeding.title(side))}s"</h3>
          <Rows
            lifelines={@all.filter(it => it.line.number.side == side)}
            scale={@scale}
            current={@current}
          />
        }
      </div>
    </div>
    <p class="legend">
      for phase in Phase.all {
        <span><i class="swatch {phase.name}"></i>{phase_label(phase)}</span>
      }
      for mark in Mark.all {
        <span><i class="end {mark.name}"></i>{mark_label(mark)}</span>
      }
    </p>
  </section>
}

fn census(lines: [Line]) -> Text {
  listed(Standing.all.map(standing => {
    "{lines.count(line => line.standing() == standing)} {standing.name.replace("_", " ")}"
  }))
}

// The years, and the line that marks the page's date.
view Axis(scale: Scale) {
  <div class="axis" aria-hidden="true">
    for year in scale.years() key year {
      <span class="year" style.left="{scale.percent(year)}%">{year.year}</span>
    }
    <span class="cursor" style.left="{scale.percent(calendar.as_on)}%"></span>
  </div>
}

// `current` is the heading on the page's date, and whoever isn't on record in it is faded.
view Rows(lifelines: List<Lifeline>, scale: Scale, current: List<Line>) {
  <ol>
    for at, lifeline in lifelines key lifeline.line.number {
      line = lifeline.line
      above = lifelines.find_where(it => it.line.number == line.number.predecessor())
      <li class.faded={not current.any(it => it.number == line.number and not it.is_gone())}>
        <span class="name" style.padding-inline-start="{line.number.branch.size * 12}px">
          <b>{line.number.label()}</b> " {line.person.name}"
        </span>
        <div class="track">
          if above is some(row) {
            <i
              class="branch"
              style.left="{scale.percent(line.arrival.date)}%"
              style.height="{(at - row) * 100}%"
            ></i>
          }
          for i, stretch in lifeline.stretches key i {
            <Bar stretch={stretch} name={line.person.name} scale={scale}/>
          }
          if lifeline.ending is some(ending) {
            <i class="end {ending.mark.name}" style.left="{scale.percent(ending.date)}%"></i>
          }
        </div>
      </li>
    }
  </ol>
}

view Bar(stretch: Stretch, name: Str, scale: Scale) {
  words = "{phase_label(stretch.phase)}, from {dotted(stretch.from)} to {dotted(stretch.to)}"

  <button
    class="plain stretch {stretch.phase.name}"
    style.left="{scale.percent(stretch.from)}%"
    style.width="{scale.percent(stretch.to) - scale.percent(stretch.from)}%"
    aria-label="{name}: {words}"
    data-tip={words}
    on.click={calendar.go_to(stretch.from)}
  ></button>
}
