// Deleting a cancelled order, from the page.
import test_tabs { BrowserTab, css, open_tab }
import ../steps {
  add_defendant, ask_to_delete, begin_order, cancel, cancel_and_delete, check_draft, close_yusuf,
  correct, defendants, marked, outstanding, problem, restore, start_case,
}

with test_tabs

const slip = "Death recorded, 01.02.2025"

fn listed(tab: BrowserTab) -> List<Text> { tab.texts(css(".order")) }

fn heading(tab: BrowserTab) -> List<Text> { tab.texts(css(".paper li")) }

// What Cases says of the last case, as in "8 orders".
fn counted(tab: BrowserTab) -> Text {
  tab.click("Cases")
  said = tab.texts(css(".choice small")).last() else panic("no case")
  tab.click("Close")
  said.cut_text(" · ").1 else panic("no count")
}

fn menu(tab: BrowserTab, order: Str) -> List<Text> {
  tab.click("Change: {order}")
  items = tab.texts(css("[role=menuitem]"))
  tab.press("escape")
  items
}

// The tally, and each point's sentences.
fn checked(tab: BrowserTab, draft: Str) -> List<Text> {
  check_draft(tab, draft)
  said = tab.texts(css(".tally, .reasons li, .point footer p"))
  tab.click("Heading and orders")
  said
}

fn record_death(tab: BrowserTab, date: Str, party: Str, note: Str = "") {
  begin_order(tab, "Record a death", date, party)
  tab.type("Note (optional)", note)
  tab.click("Save order")
}

test "only a cancelled order can be deleted, and only after a yes" {
  tab = open_tab("/")
  at_start = listed(tab)
  record_death(tab, "01.02.2025", "D3", note: "Wrong party")
  expect menu(tab, slip) == ["Correct…", "Cancel this order"]
  expect menu(tab, "Case filed, 20.04.1998") == ["Correct…"]
  cancel(tab, slip)
  expect menu(tab, slip) == ["Correct…", "Restore", "Delete…"] and counted(tab) == "9 orders"

  with_slip = listed(tab)
  ask_to_delete(tab, slip)
  expect tab.texts(css("dialog p")) == ["Death recorded, 01.02.2025 Defendant 3, Kamala Deshmukh"]
  tab.click("Keep it")
  ask_to_delete(tab, slip)
  tab.press("escape")
  expect listed(tab) == with_slip and tab.count(css(".cancelled")) == 1

  ask_to_delete(tab, slip)
  tab.click("Delete")
  expect tab.is_focused(css(".orders"))
  expect listed(tab) == at_start and counted(tab) == "8 orders"
  expect checked(tab, "Defendant 3 shall pay.") == ["1 reference checked: 1 is in order."]
}

test "only Undo brings a deleted order back, and no later backup has it" {
  tab = open_tab("/")
  at_start = listed(tab)
  record_death(tab, "01.02.2025", "D3", note: "Wrong party")
  cancel_and_delete(tab, slip)
  tab.click("Undo")
  expect tab.texts(css(".cancelled .note")) == ["Wrong party"]
  tab.click("Redo")
  expect listed(tab) == at_start and tab.count(css("dialog")) == 0
  tab.reload()
  expect listed(tab) == at_start

  tab.click("Cases")
  tab.click("Back up Regular Civil Suit No. 214 of 1998")
  backup = tab.downloads()[0].text()
  expect backup.contains("On counsel's memo") and not backup.contains("Wrong party")
  tab.add_file("case.json", "application/json", backup.bytes)
  tab.type(css("input[type=file]"), "case.json")
  expect listed(tab) == at_start and counted(tab) == "8 orders"
}

test "deleting an old striking out changes neither the heading nor the check" {
  tab = open_tab("/")
  cancel(tab, "Party struck out, 19.11.2008")
  before = (heading(tab), checked(tab, "Defendants 3 to 6 shall pay."))
  ask_to_delete(tab, "Party struck out, 19.11.2008")
  tab.click("Delete")
  expect counted(tab) == "7 orders"
  expect (heading(tab), checked(tab, "Defendants 3 to 6 shall pay.")) == before
  expect before.0.size == 15 and before.0.has("4. The Tahsildar, Devgaon taluka")
  expect before.1[1..] == [
    "Defendant 5, Yusuf Shaikh, died on 27.01.2024, and no legal representative is on record.",
    "Those who remain: Defendants 3, 4 and 6",
  ]
}

test "one day's orders keep their sequence, and the right one is corrected afterwards" {
  tab = open_tab("/")
  begin_order(tab, "Strike out", "01.02.2022", "D1")
  tab.click("Save order")
  for name in ["Gita Bai", "Rekha Patil"] {
    begin_order(tab, "Appoint a guardian", "01.02.2022", "Aarav")
    tab.type("Guardian's name", name)
    tab.click("Save order")
  }

  cancel_and_delete(tab, "Party struck out, 01.02.2022")
  of_aarav = ", as guardian ad litem of defendant 2(b)(ii), Aarav Patil"
  aarav = "Aarav Patil, son, r/o Wadgaon, minor, through guardian ad litem "
  expect tab.texts(css(".summary"))[8..10] == ["Gita Bai{of_aarav}", "Rekha Patil{of_aarav}"]
  expect tab.is_visible("{aarav}Rekha Patil")

  tab.click(css(".order:nth-child(10) [aria-haspopup]"))
  tab.click("Correct…")
  tab.type("Guardian's name", "Sunita Patil")
  tab.click("Save order")
  expect tab.texts(css(".summary"))[8..10] == ["Gita Bai{of_aarav}", "Sunita Patil{of_aarav}"]
  expect tab.is_visible("{aarav}Sunita Patil")
}

test "deleting a cancelled closing leaves the one that took its place" {
  tab = open_tab("/")
  close_yusuf(tab)
  cancel(tab, "Closed without heirs, 01.02.2025")
  begin_order(tab, "Close without heirs", "01.02.2025", "Yusuf")
  tab.click("Substitution dispensed with")
  tab.click("Save order")
  tab.click(css(".cancelled [aria-haspopup]"))
  tab.click("Delete…")
  tab.click("Delete")
  expect tab.texts(css("[data-kind=closing] .summary"))
    == ["Defendant 5, Yusuf Shaikh: substitution dispensed with"]
  expect heading(tab)[13].ends_with("Substitution dispensed with by order dated 01.02.2025")
  expect outstanding(tab) == ["Defendant 2(b)(ii)"]
}

test "a deleted addition's number is never given again" {
  tab = open_tab("/")
  add_defendant(tab, "01.01.2026", 7, "Gopal Naik")
  cancel(tab, "Party added, 01.01.2026")
  ask_to_delete(tab, "Party added, 01.01.2026")
  expect tab.has_text(css("dialog"), "The numbers that it gave won't be given to anyone else.")
  tab.click("Delete")
  tab.reload()
  add_defendant(tab, "02.01.2026", 8, "Hari Naik")
  expect defendants(tab)[10..] == ["6.", "8."]
  expect checked(tab, "Defendants 6 to 8 shall pay.")[1..]
    == ["There is no defendant 7 in this case."]
}

test "deleting a case's only order doesn't free its list to be retyped" {
  tab = open_tab("/")
  start_case(tab)
  add_defendant(tab, "01.01.2026", 3, "Gopal Naik")
  cancel_and_delete(tab, "Party added, 01.01.2026")
  expect counted(tab) == "0 orders"
  correct(tab, "Case filed, 01.02.2010")
  tab.type("Name of defendant 1", "Devi")
  tab.click("Another defendant")
  expect tab.is_visible("Remove defendant 4") and not tab.is_visible("Remove defendant 1")
  tab.type("Name of defendant 4", "Hari")
  tab.click("Save case")
  tab.click("Change the name")
  expect defendants(tab) == ["1.", "2.", "4."]
}

const yusuf_died = "Death recorded, 11.03.2024"

const changed =
  "This case has been changed in another tab, so nothing was deleted. Check the list and try again."

test "an order that another tab has restored isn't deleted" {
  (one, other) = (open_tab("/"), open_tab("/"))
  at_start = listed(one)
  cancel(one, yusuf_died)
  ask_to_delete(one, yusuf_died)
  restore(other, yusuf_died)
  one.click("Delete")
  expect one.is_visible("That order has been restored in another tab, so it wasn't deleted.")
  for tab in [one, other] {
    expect listed(tab) == at_start and marked(tab, "deceased").has("5.")
  }
}

test "nor is one that another tab has corrected, though a new order is no obstacle" {
  (one, other) = (open_tab("/"), open_tab("/"))
  cancel(one, yusuf_died)
  ask_to_delete(one, yusuf_died)
  correct(other, yusuf_died)
  other.type("Note (optional)", "Recalled")
  other.click("Save order")
  one.click("Delete")
  expect one.is_visible(changed) and one.texts(css(".cancelled .note")) == ["Recalled"]

  ask_to_delete(one, yusuf_died)
  add_defendant(other, "01.01.2026", 7, "Gopal Naik")
  one.click("Delete")
  expect one.count(css(".cancelled")) == 0 and defendants(one).last() == "7."
}

test "two tabs that say yes to one order don't delete its twin as well" {
  (one, other) = (open_tab("/"), open_tab("/"))
  for _ in 0..2 {
    record_death(one, "01.02.2025", "D3")
    one.click(css(".order:last-child [aria-haspopup]"))
    one.click("Cancel this order")
  }

  for tab in [one, other] {
    tab.click(css(".order:nth-child(10) [aria-haspopup]"))
    tab.click("Delete…")
  }

  for tab in [other, one] { tab.click("Delete") }
  expect one.is_visible(changed) and one.count(css(".cancelled")) == 1
}

test "a correction doesn't land on another order after a deletion in another tab" {
  (one, other) = (open_tab("/"), open_tab("/"))
  record_death(one, "01.01.2025", "D1")
  cancel(one, "Death recorded, 01.01.2025")
  record_death(one, "01.02.2025", "D3")
  record_death(one, "01.03.2025", "P2")
  last_two = copy listed(one)[10..]
  correct(one, slip)
  one.type("Note (optional)", "I.A. No. 30")
  ask_to_delete(other, "Death recorded, 01.01.2025")
  other.click("Delete")
  one.click("Save order")
  expect problem(one) == "This case has been changed in another tab. Close this form and try again."
  expect listed(other)[9..] == last_two
}

test "an open menu doesn't pass to another order after a deletion in another tab" {
  (one, other) = (open_tab("/"), open_tab("/"))
  one.click("Change: Minor declared major, 06.02.2012")
  expect one.is_visible("Cancel this order")
  cancel_and_delete(other, "Party struck out, 19.11.2008")
  expect not one.is_visible("Cancel this order")
}
