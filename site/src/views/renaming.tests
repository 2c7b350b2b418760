// A correction that changes a party's name asks first, in either form.
import test_tabs { BrowserTab, css, open_tab }
import ../steps { correct, problem, question, start_case }

with test_tabs

const warning = "Earlier headings will change too. A different person needs a new number."

// The names in the heading that are beside these defendants' numbers.
fn names(tab: BrowserTab, labels: [Str]) -> List<Text> {
  lines = tab.texts(css(".side-second li"))
  labels.filter_map(
    label => lines
      .filter_map(it => it.strip_prefix("{label}. "))
      .first()
      .map(it => copy it.cut(',').0)
  )
}

test "a correction of the filing asks once about every name that it changes" {
  tab = open_tab("/")
  correct(tab, "Case filed, 20.04.1998")
  tab.type("Name of defendant 2", "Ganesh More")
  tab.type("Name of defendant 4", "The Collector")
  tab.click("Save case")
  expect question(tab) == [
    "Defendant 2 will change from “Ramrao Patil” to “Ganesh More”. Defendant 4 will change from “The Tahsildar” to “The Collector”. {warning}",
  ]

  tab.click("Go back")
  expect tab.value("Name of defendant 2") == "Ganesh More"
  expect tab.value("Name of defendant 4") == "The Collector"
  expect names(tab, ["2", "4"]) == ["Ramrao Patil", "The Tahsildar"]
  expect names(open_tab("/"), ["2", "4"]) == ["Ramrao Patil", "The Tahsildar"]

  tab.click("Save case")
  tab.click("Change the names")
  expect tab.count(css("dialog")) == 0
    and names(tab, ["2", "4"]) == ["Ganesh More", "The Collector"]
  tab.click("Undo")
  expect names(tab, ["2", "4"]) == ["Ramrao Patil", "The Tahsildar"] and tab.is_disabled("Undo")
}

test "so does a correction of an order, and going back saves no part of it" {
  tab = open_tab("/")
  correct(tab, "Heirs substituted, 10.06.2004")
  tab.type("Name of heir 2(a)", "Parvatibai Patil")
  tab.type("Note (optional)", "I.A. No. 8")
  tab.click("Save order")
  expect question(tab)
    == ["Defendant 2(a) will change from “Parvati Patil” to “Parvatibai Patil”. {warning}"]

  tab.press("escape")
  expect tab.value("Name of heir 2(a)") == "Parvatibai Patil" and question(tab).is_empty()
  expect tab.count(css(".toast")) == 0 and not tab.texts(css(".order .note")).has("I.A. No. 8")

  tab.click("Save order")
  tab.click("Change the name")
  expect names(tab, ["2(a)"]) == ["Parvatibai Patil"]
    and tab.texts(css(".order .note")).has("I.A. No. 8")
}

test "other corrections don't ask" {
  tab = open_tab("/")
  correct(tab, "Heirs substituted, 10.06.2004")
  tab.type("Particulars of heir 2(a)", "widow, r/o Devgaon")
  tab.click("Save order")
  expect tab.count(css("dialog")) == 0 and tab.is_visible("Parvati Patil, widow, r/o Devgaon")

  start_case(tab)
  correct(tab, "Case filed, 01.02.2010")
  tab.type("Name of defendant 1", "Ganesh More")
  tab.click("Save case")
  expect tab.count(css("dialog")) == 0
  expect tab.texts(css(".side-second .who")) == ["Ganesh More", "Chandan"]
}

test "a correction that's refused doesn't ask" {
  tab = open_tab("/")
  correct(tab, "Case filed, 20.04.1998")
  tab.type("Name of defendant 2", "Ganesh More")
  tab.type("Date of filing", "01.01.2002")
  tab.click("Save case")
  expect question(tab).is_empty() and problem(tab).starts_with("The case can't have been filed")

  tab.type("Date of filing", "01.01.1998")
  tab.click("Save case")
  tab.click("Go back")
  expect problem(tab) == ""
}

test "a yes doesn't cover a name that another tab has changed since the question" {
  (one, other) = (open_tab("/"), open_tab("/"))
  for (tab, name) in [(one, "Ganesh More"), (other, "Parvatibai Patil")] {
    correct(tab, "Heirs substituted, 10.06.2004")
    tab.type("Name of heir 2(a)", name)
    tab.click("Save order")
  }

  other.click("Change the name")
  one.click("Change the name")
  expect problem(one).starts_with("This case has been changed in another tab.")
  expect names(one, ["2(a)"]) == ["Parvatibai Patil"]
}
