// Where a line on the screen mustn't break. "2(b)" at the end of one reads as the wrong party.

pub data Run { text: Text, is_number: Bool }

const figures = ascii_set("0123456789")
const letters = ascii_set_where(c => c is 'a'..='z' | 'A'..='Z')
const labels = ascii_set_where(c => c is 'a'..='z' | 'A'..='Z' | '0'..='9')
const closers: [Str; 6] = [",", ".", ";", ":", ")", "”"]

// The text, cut before and after each heir's number. A number takes the initial and punctuation
// that touch it, or they could be left on a line by themselves.
pub fn runs(text: Str) -> List<Run> {
  var found = List<Run>(), done: Size = 0, at: Size = 0
  while at < text.size {
    end = number_end(text, at) else {
      at = max(at + 1, text.bytes.skip(at, labels))
      continue
    }

    start = if text.bytes[done..at].ends_with("“") { at - "“".size } else { at }
    if done < start {
      found.push(Run { text: text[done..start], is_number: false })
    }

    found.push(Run { text: text[start..end], is_number: true })
    (done, at) = (end, end)
  }

  if done < text.size { found.push(Run { text: text[done..], is_number: false }) }
  found
}

// Where the heir's number ends, if one begins at `start`.
fn number_end(text: [u8], start: Size) -> Size? {
  var end = try place_end(text, try stem_end(text, start))
  while place_end(text, end) is some(next) { end = next }
  while closers.first_where(it => text[end..].starts_with(it)) is some(closer) {
    end += closer.size
  }

  end
}

// The same for its "2" or "D2", or the "(b)" of "2(a) to (b)(ii)".
fn stem_end(text: [u8], start: Size) -> Size? {
  if text[start] == '(' { return place_end(text, start) }
  serial = text.skip(start, letters)
  if figures.has(try text.get(serial)) { text.skip(serial, labels) } else { none }
}

// The same for one "(b)". A point quotes the draft, which may write " (b)", "-B" or "/2" instead.
fn place_end(text: [u8], start: Size) -> Size? {
  opener = try ["(", " (", "-", "/"].first_where(it => text[start..].starts_with(it))
  from = start + opener.size
  end = text.skip(from, labels)

  // A dash that leads to a figure is a range's.
  if end == from or (opener == "-" and text[from..end].find_in(figures) is not none) { return none }
  if not opener.ends_with("(") { return end }
  if text.get(end) == ')' { end + 1 } else { none }
}
