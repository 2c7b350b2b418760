import test_tabs { BrowserTab, css, open_tab }
import ../steps { begin_order, check_draft, close_yusuf, correct, look_at, start_case }

with test_tabs

fn open_draft() -> BrowserTab {
  tab = open_tab("/")
  tab.click("Check a draft")
  tab
}

fn marks(tab: BrowserTab, verdict: Str) -> List<Text> {
  tab.texts(css(".marked [data-verdict={verdict}]"))
}

test "the example draft is marked, counted and listed" {
  tab = open_draft()
  expect marks(tab, "flagged") == ["4th defendant", "Yusuf Shaikh", "Defendants two to five", "D7"]
  expect marks(tab, "queried") == ["defendants"]
  expect marks(tab, "clear")
    == ["Plaintiff No. 2", "Defendants 1 and 3", "Plaintiff Nos. 1(a) and (b)", "D6"]
  expect tab.is_visible(
    "9 references checked: 4 need attention, 1 means a whole side and 4 are in order."
  )
  expect tab.texts(css("[role=tab] .badge")) == ["4"]
  expect tab.texts(css(".point small"))
    == ["Paragraph 2", "Paragraph 2", "Paragraph 3", "Paragraph 4", "Paragraph 5"]
}

test "general references to one side share a point, which counts them" {
  tab = open_draft()
  tab.type(
    "Draft order",
    "1. The defendants shall reply.\n2. The defendants shall pay.\n3. Call the defendants.",
  )
  expect tab.is_visible("3 references checked: 3 mean a whole side.")
  expect tab.texts(css(".point small")) == ["Paragraph 1, and 2 more times"]
  tab.click("Make the note")
  expect tab.texts(css("dialog .note p")).has("1. “defendants” (paragraph 1, and 2 more times)")
  tab.click("Download the note for Word")
  expect tab.downloads()[0].name == "Regular Civil Suit No. 214 of 1998 note 01.03.2027.rtf"

  tab.click("Close")
  tab.type(
    "Draft order",
    "The defendants shall reply.\nThe defendants shall pay.\nCall the defendants.",
  )
  expect tab.texts(css(".point small")) == ["3 times"]
}

test "a quantity isn't marked, after an heir's letter or after a title" {
  tab = open_draft()
  tab.type(
    "Draft order",
    "Give defendants 2A to C 15 days' time, and the plaintiffs two more weeks.",
  )
  expect tab.is_visible("2 references checked: 1 needs attention and 1 means a whole side.")
  expect tab.texts(css(".marked [data-verdict]")) == ["defendants 2A to C", "plaintiffs"]
}

test "someone gone from the middle of a range is flagged" {
  tab = open_draft()
  tab.type("Draft order", "Costs against defendants three to six.")
  expect tab.texts(css(".covered li")) == ["3", "4", "5", "6"]
  expect tab.texts(css(".covered [data-standing=on_record]")) == ["3", "6"]
  expect tab.texts(css(".reasons li")) == [
    "Defendant 4, The Tahsildar, was struck out by order dated 19.11.2008.",
    "Defendant 5, Yusuf Shaikh, died on 27.01.2024, and no legal representative is on record.",
  ]
}

test "an earlier date changes the check, and the page warns of it" {
  tab = open_draft()
  tab.type("Draft order", "Costs against defendants three to six.")
  look_at(tab, "18.11.2008")
  expect tab.is_visible("1 reference checked: 1 is in order.")
  expect tab.is_visible("This is checked as on 18.11.2008, which leaves out 5 later orders.")
}

test "a new order is checked against the draft at once" {
  tab = open_tab("/")
  begin_order(tab, "Record a death", "01.01.2026", "D3")
  tab.click("Save order")
  tab.click("Check a draft")
  expect marks(tab, "flagged")[0] == "Defendants 1 and 3"
  expect tab.texts(css("[role=tab] .badge")) == ["5"]
}

test "a petition's points have its own titles" {
  tab = open_tab("/")
  correct(tab, "Case filed, 20.04.1998")
  tab.type("Kind of case", "Petition")
  tab.click("Save case")
  close_yusuf(tab)
  check_draft(tab, "R3 to R6 shall pay.")
  expect tab.texts(css(".reasons li, .point footer p")) == [
    "Respondent 4, The Tahsildar, was struck out by order dated 19.11.2008.",
    "Respondent 5, Yusuf Shaikh, died on 27.01.2024, and their part in the petition abated by order dated 01.02.2025.",
    "Those who remain: respondents 3 and 6",
  ]

  tab.type("Draft order", "Defendant No.5 shall pay.")
  expect tab.texts(css(".reasons li"))
    == ["This case has petitioners and respondents, so that number couldn't be checked."]
}

test "a cleared draft can be put back" {
  tab = open_draft()
  tab.type("Draft order", "“Defendants 3 to 6” shall pay.")
  tab.click("Clear")
  expect tab.value("Draft order") == "" and tab.count(css(".point")) == 0
  tab.click("Put it back")
  expect tab.value("Draft order") == "“Defendants 3 to 6” shall pay."
}

test "putting a cleared draft back doesn't erase a new one" {
  tab = open_draft()
  tab.click("Clear")
  expect tab.is_visible("Paste a draft order, and each reference to a party will be checked.")
  tab.type("Draft order", "Adjourned.")
  tab.click("Put it back")
  expect tab.value("Draft order") == "Adjourned."
  expect tab.is_visible("No reference to a party was found. Only English is read.")
}

test "a reference's card leads to the draft" {
  tab = open_draft()
  tab.click("Find “D7” in the draft")
  expect tab.is_focused("Draft order")
}

test "each case keeps its own draft" {
  tab = open_tab("/")
  start_case(tab)
  tab.click("Check a draft")
  expect tab.value("Draft order") == ""
  tab.type("Draft order", "Notice to D3.")
  tab.reload()
  tab.click("Check a draft")
  expect tab.texts(css(".reasons li")) == ["There is no defendant 3 in this case."]
}

test "deleting a case erases its draft, and no other" {
  tab = open_tab("/")
  start_case(tab)
  check_draft(tab, "Notice to D3.")
  tab.click("Cases")
  tab.click("Delete Regular Civil Suit No. 214 of 1998")
  tab.click("Delete")
  expect tab.stored(:local, "drafts") == `{"by_case":[[2,"Notice to D3."]]}`
}

test "those who remain are copied, and the draft stays as the judge worded it" {
  tab = open_draft()
  draft = "Issue notice to the LRs of defendant No.2."
  tab.type("Draft order", draft)
  expect marks(tab, "flagged") == ["defendant No.2"]
  expect tab.texts(css(".point footer button")) == ["Copy"]
  tab.click("Copy those who remain in “defendant No.2”")
  expect tab.copied() == "defendants 2(a), 2(b)(i), 2(b)(ii) and 2(c)"
  expect tab.is_visible("Copied those who remain.")
  expect tab.value("Draft order") == draft
}

test "nobody is said to remain of “and another”, on the page or in the note" {
  tab = open_draft()
  tab.type(
    "Draft order",
    "Defendant No.1 and another are set ex parte. Defendant Nos.3 to 6 shall pay.",
  )
  expect tab.is_visible("2 references checked: 2 need attention.")
  expect marks(tab, "flagged") == ["Defendant No.1 and another", "Defendant Nos.3 to 6"]
  expect tab.texts(css(".point footer p")) == ["Those who remain: Defendants 3 and 6"]
  tab.click("Make the note")
  note = tab.texts(css("dialog .note p"))
  expect note.filter(line => line.contains("“") or line.contains("Those who remain")) == [
    "1. “Defendant No.1 and another”",
    "2. “Defendant Nos.3 to 6”",
    "Those who remain: Defendants 3 and 6.",
  ]
}
