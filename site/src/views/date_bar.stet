// Chooses the date that everything below it is as on.
import icons { Icon }
import time { Date }
import widgets/toasts
import ../calendar
import ../forms/dates { read_date }
import ../rules/english { dotted }
import ../rules/register { Register }
import ./scale { Scale }

pub view DateBar(register: Register) {
  live dates = register.dates()
  live previous = @dates.last_where(date => date < calendar.as_on)
  live next = @dates.first_where(date => date > calendar.as_on)

  <section class="date-bar" aria-label="Date">
    <div class="controls">
      <label for="as-on">"As on"</label>
      <input
        id="as-on"
        inputmode="decimal"
        autocomplete="off"
        value={dotted(calendar.as_on)}
        on.change={go_to_typed(value)}
      />
      <Step to={@previous} aria-label="Previous order"><Icon name={icons.chevron_left}/></Step>
      <Step to={@next} aria-label="Next order"><Icon name={icons.chevron_right}/></Step>
      <button disabled={calendar.as_on == calendar.today} on.click={calendar.go_to_today()}>
        "Today"
      </button>
    </div>
    <Timeline from={register.filed_on()} dates={@dates}/>
  </section>
}

fn go_to_typed(typed: Str) {
  if read_date(typed) is some(date) {
    calendar.go_to(date)
  } else {
    toasts.show("Enter the date as day, month and year, such as 25.01.2004.", kind: :warning)
  }
}

view Step(to: Date?, children: view(), ...button) {
  <button
    class="icon"
    disabled={to is none}
    on.click={if to is some(date) { calendar.go_to(date) }}
    ...
  >
    children()
  </button>
}

view Timeline(from: Date, dates: List<Date>) {
  live scale = Scale { from, to: calendar.today }

  <div class="timeline">
    <div class="ticks">
      for date in dates key date {
        <button
          class="plain tick"
          class.passed={date <= calendar.as_on}
          style.left="{@scale.percent(date)}%"
          tabindex="-1"
          aria-label="Go to {dotted(date)}"
          data-tip={dotted(date)}
          on.click={calendar.go_to(date)}
        ></button>
      }
    </div>
    <input
      type="range"
      aria-label="Timeline"
      aria-valuetext={dotted(calendar.as_on)}
      min="0"
      max={@scale.days()}
      value={@scale.offset(calendar.as_on)}
      on.input={if from.plus_days(value) is some(date) { calendar.go_to(date) }}
    />
    <div class="ends" aria-hidden="true">
      <span>"Filed {dotted(from)}"</span><span>"Today"</span>
    </div>
  </div>
}
