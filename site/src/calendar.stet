// Today's date, and the date that the page is looking at.
import locale
import time { Date }

pub var today = local_today()

// This is none while the page follows today's date.
var chosen: Date? = none

pub live as_on = @chosen else @today

// A court's computer may have the page open for days.
task follow_the_clock {
  loop {
    await sleep(1m)
    @today = local_today()
  }
}

fn local_today() -> Date {
  now = Clock.now()
  locale.local_date(now) else time.date(now)
}

pub fn go_to(date: Date) {
  @chosen = if date == @today { none } else { date }
}

pub fn go_to_today() { @chosen = none }
