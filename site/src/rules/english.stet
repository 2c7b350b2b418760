// Small pieces of wording that the page's documents share.
import time { Date }

// Indian courts write the day first, as in 09.01.2027.
pub fn dotted(date: Date) -> Text {
  "{date.day.zero_pad(2)}.{date.month.zero_pad(2)}.{date.year.zero_pad(4)}"
}

pub fn capitalized(text: Str) -> Text {
  claim result.bytes.equals_no_case_ascii(text)

  if text.is_empty() or text[0] is not 'a'..='z' { return text }
  text[..1].upper_ascii() + text[1..]
}

// As in "2, 3 and 5".
pub fn listed(items: [Text]) -> Text {
  if items.size < 2 { return items.join("") }
  "{items[..items.size - 1].join(", ")} and {items[items.size - 1]}"
}

expect capitalized("plaintiff 2") == "Plaintiff 2" and capitalized("राम") == "राम"
expect listed([]) == "" and listed(["2"]) == "2" and listed(["2", "3", "5"]) == "2, 3 and 5"
