// No claim says what a view draws, so these read back a deeper case and a longer draft than the
// example's, from the screen, the clipboard and the file for Word.
import json
import test_tabs { BrowserTab, css, open_tab }
import ../rules/drawn_cases { Drawn, long_line }
import ../steps { check_draft, marked, open_backup_file }

with test_tabs

fn open_case(drawn: Drawn) -> BrowserTab {
  tab = open_tab("/")
  open_backup_file(tab, "\{\"case\":{json.encode(drawn.case)}}".bytes)
  tab
}

test "five generations of heirs are on the page, in the copy and in the file" {
  drawn = long_line()
  tab = open_case(drawn)
  expect tab.texts(css(".paper .label")) == drawn.members.map(it => "{it.label()}.")
  expect tab.texts(css(".paper .who")) == drawn.members.map(it => it.name)
  expect marked(tab, "deceased") == ["2.", "2(a).", "2(a)(i).", "2(a)(i)(1).", "2(a)(i)(1)(a)."]
  expect tab.texts(css(".paper .remark")) == List.filled_by(
    5,
    i => "Since deceased; legal representatives substituted by order dated 15.06.{2001 + i}",
  )

  tab.click("Copy the heading")
  tab.click("Download the heading for Word")
  (copied, file) = (tab.copied() else "", tab.downloads()[0].text())
  for member in drawn.members {
    expect copied.contains("{member.label()}. {member.name}\n")
    expect file.contains("\{\\b {member.label()}. }{member.name}\\par")
  }
}

test "each of 120 points is marked, listed and in the note" {
  tab = open_case(long_line())
  tab.click("Check a draft")
  quotes = List.filled_by(120, i => "defendants 2(a)(i)(1) to {3 + i % 10}")
  tab.paste(
    "Draft order",
    List.filled_by(120, i => "{i + 1}. P1 shall serve {quotes[i]}.").join("\n"),
  )
  expect tab.is_visible("240 references checked: 120 need attention and 120 are in order.")
  expect tab.texts(css(".marked [data-verdict=flagged]")) == quotes
  expect tab.count(css(".marked [data-verdict=clear]")) == 120
  expect tab.texts(css(".point h3")) == quotes.map(quote => "“{quote}”")
  expect tab.texts(css(".point small")) == List.filled_by(120, i => "Paragraph {i + 1}")
  reasons: List<Text> = [
    "Defendant 2(a)(i)(1), Indu Lal, has died, and was succeeded by 2(a)(i)(1)(a) and 2(a)(i)(1)(b).",
    "Defendant 2(a)(i)(1)(a), Asha Naik, has died, and was succeeded by 2(a)(i)(1)(a)(i) and 2(a)(i)(1)(a)(ii).",
  ]
  expect tab.texts(css(".reasons li")) == quotes.flat_map(_ => reasons)

  tab.click("Make the note")
  tab.click("Copy the note")
  note = tab.texts(css("dialog .note p"))
  expect note == (tab.copied() else "").lines().map(line => copy line.trim())
  expect note.filter(line => line.contains("“"))
    == List.filled_by(120, i => "{i + 1}. “{quotes[i]}” (paragraph {i + 1})")
  expect note.filter(line => line.starts_with("Defendant")) == quotes.flat_map(_ => reasons)
}

test "a point has a sentence for each of a whole line of the dead" {
  tab = open_case(long_line())
  check_draft(tab, "Defendants one to twelve shall pay.")
  expect tab.texts(css(".reasons li")).map(it => copy it.cut(',').0) == [
    "Defendant 2",
    "Defendant 2(a)",
    "Defendant 2(a)(i)",
    "Defendant 2(a)(i)(1)",
    "Defendant 2(a)(i)(1)(a)",
  ]
  expect tab.texts(css(".covered li")) == long_line().members[2..].map(it => it.label())
}
