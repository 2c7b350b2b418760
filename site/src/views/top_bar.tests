// Undo and Redo say what they did.
import test_tabs { BrowserTab, open_tab, wait }
import ../steps { begin_order, cancel, cancel_and_delete, correct, marked, messages }

with test_tabs

const striking = "Party struck out, 19.11.2008"

// Presses a button once the earlier messages have gone, and gives what's then said.
fn said_on(tab: BrowserTab, button: Str) -> List<Text> {
  wait(1m)
  tab.click(button)
  messages(tab)
}

test "Undo after clearing a draft says which order it took out, and leaves the draft alone" {
  tab = open_tab("/")
  begin_order(tab, "Record a death", "01.02.2025", "D3")
  tab.click("Save order")
  tab.click("Check a draft")
  tab.click("Clear")
  tab.click("Undo")
  expect tab.is_visible("“Death recorded”, 01.02.2025, was undone. Redo brings it back.")
  expect tab.value("Draft order") == "" and tab.is_visible("Put it back")

  expect said_on(tab, "Redo") == ["“Death recorded”, 01.02.2025, was redone."]
  expect tab.value("Draft order") == ""
  tab.type("Draft order", "Defendant 3 shall pay.")
  expect tab.is_visible("1 reference checked: 1 needs attention.")
}

test "undoing a cancellation names the order, on Lifelines too" {
  tab = open_tab("/")
  cancel(tab, striking)
  tab.click("Lifelines")
  expect said_on(tab, "Undo") == [
    "The cancelling of “Party struck out”, 19.11.2008, was undone. Redo brings the change back.",
  ]
  tab.click("Heading and orders")
  expect marked(tab, "struck_out") == ["4."]
}

test "so does undoing a deletion" {
  tab = open_tab("/")
  cancel_and_delete(tab, striking)
  expect said_on(tab, "Undo")
    == ["The deletion of “Party struck out”, 19.11.2008, was undone. Redo brings the change back."]
  expect said_on(tab, "Redo") == ["The deletion of “Party struck out”, 19.11.2008, was redone."]
}

test "a correction of an order's date is told by both dates" {
  tab = open_tab("/")
  correct(tab, striking)
  tab.type("Date of the order", "20.11.2008")
  tab.click("Save order")
  expect said_on(tab, "Undo") == [
    "The correction of “Party struck out”, 19.11.2008, to 20.11.2008 was undone. Redo brings the change back.",
  ]
}

test "a correction of the case's number is the filing's" {
  tab = open_tab("/")
  correct(tab, "Case filed, 20.04.1998")
  tab.type("Case number", "R.C.S. 214/1998")
  tab.click("Save case")
  expect said_on(tab, "Undo")
    == ["The correction of “Case filed”, 20.04.1998, was undone. Redo brings the change back."]
}
