// A date of death that differs from another order's is only saved after a yes.
import test_tabs { BrowserTab, css, open_tab }
import ../steps {
  begin_order, cancel, cancel_and_delete, correct, defendants, problem, question, restore,
}

with test_tabs

const died_on = "Date of death (optional)"
const death = "Death recorded, 11.03.2024"
const substitution = "Heirs substituted, 01.02.2025"

// The first remark on defendant 5.
fn remark(tab: BrowserTab) -> Text {
  line = tab.texts(css(".side-second li")).first_where(it => it.starts_with("5. ")) else ""
  line.cut_text("Wadgaon ").1 else ""
}

fn substitute_salma(tab: BrowserTab, date: Str) {
  begin_order(tab, "Substitute heirs", "01.02.2025", "Yusuf")
  tab.type(died_on, date)
  tab.type("Name of heir 5(a)", "Salma Shaikh")
  tab.click("Save order")
}

fn close_as_abated(tab: BrowserTab, date: Str) {
  begin_order(tab, "Close without heirs", "01.02.2025", "Yusuf")
  tab.type(died_on, date)
  tab.click("Abated")
  tab.click("Save order")
}

fn redate(tab: BrowserTab, order: Str, date: Str) {
  correct(tab, order)
  tab.type(died_on, date)
  tab.click("Save order")
}

test "a second date of death is asked about, and going back saves nothing" {
  tab = open_tab("/")
  substitute_salma(tab, "27.01.2014")
  expect question(tab) == [
    "Defendant 5, Yusuf Shaikh This order gives 27.01.2014. The order dated 11.03.2024 gives 27.01.2024. A heading takes the date of death from the latest order.",
  ]

  tab.click("Go back")
  expect tab.value(died_on) == "27.01.2014" and tab.value("Name of heir 5(a)") == "Salma Shaikh"
  expect problem(tab) == "" and tab.is_disabled("Undo")
  other = open_tab("/")
  other.click("Cases")
  expect other.texts(css(".choice small"))[0].ends_with("8 orders")

  tab.type(died_on, each("27.01.2024", ""))
  tab.click("Save order")
  expect tab.count(css("dialog")) == 0 and defendants(tab).has("5(a).")
}

test "a correction asks too, but only while it changes that date" {
  tab = open_tab("/")
  substitute_salma(tab, "27.01.2024")
  redate(tab, substitution, "27.01.2014")
  tab.click("Save this date")
  expect remark(tab).starts_with("Died on 27.01.2014")

  correct(tab, substitution)
  tab.type("Note (optional)", "I.A. No. 40")
  tab.click("Save order")
  expect tab.count(css("dialog")) == 0 and tab.is_visible("I.A. No. 40")
}

test "so does a closing, unless the other order has been cancelled" {
  (tab, is_cancelled) = (open_tab("/"), each(false, true))
  if is_cancelled { cancel(tab, death) }
  close_as_abated(tab, "01.01.2020")
  expect question(tab).is_empty() == is_cancelled
}

test "restoring, Undo and Redo don't ask" {
  tab = open_tab("/")
  cancel(tab, death)
  close_as_abated(tab, "01.01.2020")
  restore(tab, death)
  tab.click("Undo")
  tab.click("Redo")
  expect tab.count(css("dialog")) == 0 and tab.count(css(".cancelled")) == 0
}

test "nor does deleting an earlier order, which moves the others up" {
  tab = open_tab("/")
  close_as_abated(tab, "01.01.2020")
  tab.click("Save this date")
  cancel_and_delete(tab, "Party struck out, 19.11.2008")
  expect tab.count(css("dialog")) == 0 and tab.count(css(".cancelled")) == 0
}

test "a correction of both a date of death and a name needs a yes to each" {
  tab = open_tab("/")
  substitute_salma(tab, "")
  correct(tab, substitution)
  tab.type(died_on, "27.01.2014")
  tab.type("Name of heir 5(a)", "Salma Khan")
  for answer in ["Go back", "Change the name"] {
    expect remark(tab).starts_with("Died on 27.01.2024")
    tab.click("Save order")
    tab.click("Save this date")
    tab.click(answer)
  }

  expect remark(tab).starts_with("Died on 27.01.2014") and tab.is_visible("Salma Khan")
}

test "one Undo takes back both of those" {
  tab = open_tab("/")
  substitute_salma(tab, "")
  correct(tab, substitution)
  tab.type(died_on, "27.01.2014")
  tab.type("Name of heir 5(a)", "Salima Shaikh")
  for button in ["Save order", "Save this date", "Change the name", "Undo"] { tab.click(button) }
  expect remark(tab).starts_with("Died on 27.01.2024") and tab.is_visible("Salma Shaikh")
  expect tab.is_visible(
    "The correction of “Heirs substituted”, 01.02.2025, was undone. Redo brings the change back."
  )
}

test "if another tab disputes the date while the name is being asked about, both are asked afresh" {
  (one, other) = (open_tab("/"), open_tab("/"))
  substitute_salma(one, "")
  correct(one, substitution)
  one.type(died_on, "27.01.2024")
  one.type("Name of heir 5(a)", "Salma Khan")
  one.click("Save order")
  redate(other, death, "28.01.2024")
  for answer in ["Change the name", "Save this date", "Change the name"] {
    expect not other.is_visible("Salma Khan")
    one.click(answer)
  }

  expect one.count(css("dialog")) == 0 and other.is_visible("Salma Khan")
}

test "a yes doesn't cover a date that another tab has changed since the question" {
  (one, other) = (open_tab("/"), open_tab("/"))
  substitute_salma(one, "27.01.2014")
  redate(other, death, "28.01.2024")
  one.click("Save this date")
  expect problem(one).starts_with("This case has been changed in another tab.")
  expect not defendants(one).has("5(a).")
}

// Every way to type a date of death beside another order that may have one.
type Way = substituting | closing | correcting_later | correcting_earlier | correcting_cancelled

test "however a date of death is typed, it's saved unasked just if no order in force gives another" {
  set_time_limit(120s)
  (way, typed) = (each(Way.all), each("27.01.2024", "27.01.2014", "28.01.2024", ""))
  tab = open_tab("/")
  if way is not :substituting | :closing { substitute_salma(tab, "27.01.2024") }
  if way == :correcting_cancelled { cancel(tab, substitution) }
  before = remark(tab)
  match way {
    :substituting => substitute_salma(tab, typed)
    :closing => close_as_abated(tab, typed)
    :correcting_later | :correcting_cancelled => redate(tab, substitution, typed)
    :correcting_earlier => redate(tab, death, typed)
  }

  if typed is "27.01.2024" | "" {
    expect tab.count(css("dialog")) == 0
    return
  }

  other = if way == :correcting_earlier { "01.02.2025" } else { "11.03.2024" }
  expect question(tab).join("").contains("{typed}. The order dated {other} gives 27.01.2024.")
  expect remark(tab) == before
}
