// Tells a pasted person's name from the particulars that follow it.
import ../reading/names { description_at }
import ../reading/places { is_heir_label }
import ../reading/tokens { Tokens }
import ./people { tidy }

// Word processors end lines in several ways.
const breaks: [Str; 7] = ["\n", "\r", "\u{b}", "\u{c}", "\u{85}", "\u{2028}", "\u{2029}"]

// What's written between the tabs and the ends of lines. None of them is empty.
pub fn cells_of(written: Str) -> List<Text> {
  cells = with_breaks_as(written, "\t").split('\t').list().map(cell => tidy(cell))
  cells.filter(cell => not cell.is_empty())
}

pub fn with_breaks_as(written: Str, replacement: Str) -> Text {
  var replaced: Text = written
  for mark in breaks { replaced = replaced.replace(mark, replacement) }
  replaced
}

// The name ends with its line or column, at a comma, or at "s/o", "son of" and the like.
pub fn split_name(written: Str) -> (Text, Text) {
  cells = cells_of(written)
  if cells.is_empty() { return ("", "") }
  name_cell = cells.find_where(cell => not is_label(cell)) else 0
  cell_end = cells[..name_cell + 1].join(" ").size

  entry = cells.join(" ")
  end = min(cell_end, min(mark_start(entry), description_start(entry)))
  rest = entry[end..].trim()
  (tidy(entry[..end]), tidy(rest.strip_prefix(",") else rest))
}

fn mark_start(entry: Str) -> Size {
  lower = entry.lower_ascii()
  [",", " s/o", " d/o", " w/o", " r/o"].filter_map(mark => lower.bytes.find_bytes(mark)).min()
    else entry.size
}

// The bracket of "(aged 45)" goes with its words. They may run on into the next cell.
fn description_start(entry: Str) -> Size {
  tokens = Tokens(entry)
  at = description_at(tokens) else return entry.size
  tokens.all[if tokens.text(at - 1) == "(" { at - 1 } else { at }].start
}

// A bullet, or a number such as "3." or "(a)" that was left in the text, is no name by itself.
fn is_label(cell: Str) -> Bool {
  tokens = Tokens(cell)
  words = tokens.all.filter(token => token.shape == :word)
  is_closed = cell.ends_with(")") or (cell.ends_with(".") and not tokens.is_capitalized(0))
  words.is_empty() or (is_closed and words.all(word => is_heir_label(word.text)))
}

test "a bullet or a doubtful number doesn't take the place of the name" {
  label = each("•", "3", "3.", "2(a)", "2-A.", "(A)", "iv.", "१)")
  expect split_name("{label}\tGita\t40") == ("{label} Gita", "40")
}

test "only whole words end a name, and only once it has begun" {
  name = each("Ram & Son Offset", "Ram Aged Aboutt", "Age 60 Club", "2(a). Widow of Ram", "Old Age")
  expect split_name(name) == (name, "")
  expect split_name("Widow of Ram Lal aged 60") == ("Widow of Ram Lal", "aged 60")
}

expect split_name("3M\tPune") == ("3M", "Pune")
expect split_name("Gita\n, widow") == ("Gita", "widow")
