// Places dates along a line, for the timeline and the lifelines.
import time { Date }

const most_years_marked = 8

pub data Scale { from: Date, to: Date }

// It's at least 1, so that a case filed today can be drawn.
pub fn Scale.days(self) -> Int { max(1, time.days_between(@from, @to)) }

pub fn Scale.offset(self, date: Date) -> Int { time.days_between(@from, date).clamp(0, @days()) }

pub fn Scale.percent(self, date: Date) -> F64 { F64(@offset(date)) * 100.0 / F64(@days()) }

// The first days of some evenly spaced round years.
pub fn Scale.years(self) -> List<Date> {
  count = @to.year - @from.year
  step = [1, 2, 5, 10, 20].first_where(it => count <= it * most_years_marked) else 500
  var found = List<Date>()
  for year in @from.year + 1..=@to.year {
    if year % step == 0 { found.push(Date { year, month: 1, day: 1 }) }
  }

  found
}

test "a case of 29 years is marked every five" {
  scale = Scale {
    from: Date { year: 1998, month: 4, day: 20 },
    to: Date { year: 2027, month: 3, day: 1 },
  }

  expect scale.years().map(date => Int(date.year)) == [2000, 2005, 2010, 2015, 2020, 2025]
  expect scale.percent(Date { year: 2012, month: 9, day: 24 }) == 50.0
}
