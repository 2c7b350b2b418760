// Tells a pasted person's name from the particulars that follow it.
import ../reading/labels { is_heir_label }
import ../reading/tokens { Tokens }
import ./people { tidy }

// Word processors end lines in several ways.
const breaks: [Str; 7] = ["\n", "\r", "\u{b}", "\u{c}", "\u{85}", "\u{2028}", "\u{2029}"]

// What's written between the tabs and the ends of lines. None of them is empty.
pub fn cells_of(written: Str) -> List<Text> {
  var tabbed: Text = written
  for mark in breaks { tabbed = tabbed.replace(mark, "\t") }
  tabbed.split('\t').list().map(cell => tidy(cell)).filter(cell => not cell.is_empty())
}

// The name ends with its line or column, at a comma, or at "s/o" and the like.
pub fn split_name(written: Str) -> (Text, Text) {
  cells = cells_of(written)
  if cells.is_empty() { return ("", "") }
  name_cell = cells.find_where(cell => not is_label(cell)) else 0
  cell_end = cells[..name_cell + 1].join(" ").size

  entry = cells.join(" ")
  lower = entry.lower_ascii()
  marks = [",", " s/o", " d/o", " w/o", " r/o"].filter_map(mark => lower.bytes.find_bytes(mark))
  end = min(cell_end, marks.min() else cell_end)
  rest = entry[end..].trim()
  (tidy(entry[..end]), tidy(rest.strip_prefix(",") else rest))
}

// A bullet, or a number such as "3." or "(a)" that was left in the text, is no name by itself.
fn is_label(cell: Str) -> Bool {
  tokens = Tokens(cell)
  words = tokens.all.filter(token => token.shape == :word)
  is_closed = cell.ends_with(")") or (cell.ends_with(".") and not tokens.is_capitalized(0))
  words.is_empty() or (is_closed and words.all(word => is_heir_label(word.text)))
}

test "a bullet or a doubtful number doesn't take the place of the name" {
  label = each("•", "3", "3.", "2(a)", "2-A.", "(A)", "iv.", "१)")
  expect split_name("{label}\tGita\t40") == ("{label} Gita", "40")
}

expect split_name("3M\tPune") == ("3M", "Pune")
expect split_name("Gita\n, widow") == ("Gita", "widow")
