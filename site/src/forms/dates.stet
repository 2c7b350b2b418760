// Dates are typed with the day first, as they stand on an order. The browser's own date field puts
// the month first on a computer that's set to American English, which would swap 10.06 for 06.10.
import time { Date }
import ./people { Problem }

// The year needs all four figures, since a case may be older than the century.
pub fn read_date(typed: Str) -> Date? {
  [day, month, year] =
    typed.replace(".", " ").replace("/", " ").replace("-", " ").words().list() else return none
  if year.size != 4 { return none }
  Date.of(try year.to_int(), try month.to_int(), try day.to_int())
}

// `what` is as in "the date of the order".
pub fn past_date(typed: Str, what: Str, today: Date) -> Date {
  date = read_date(typed)
    else fail Problem { text: "Enter {what} as day, month and year, such as 25.01.2004." }
  if date > today {
    fail Problem { text: "That can't be {what}, since it's after today." }
  }

  date
}

expect read_date(each("10.06.2004", " 10/6/2004 ", "10-06-2004", "10 6 2004"))
  == Date.of(2004, 6, 10)

expect read_date(each("", "10.06.04", "31.06.2004", "06.25.2004", "2004-06-10", "10.06.2004.1"))
  is none
