import test_tabs { BrowserTab, css, open_tab }
import ../steps {
  add_defendant, begin_order, check_draft, correct, defendants, problem, start_case,
}

with test_tabs

const example = "Regular Civil Suit No. 214 of 1998"

test "a new case opens with its own heading, and is the one open after a reload" {
  tab = open_tab("/")
  start_case(tab)
  tab.reload()
  expect tab.texts(css(".paper h2")) == ["Memo of parties"]
  expect tab.texts(css(".paper .who")) == ["Asha", "Bhim", "Chandan"]
  expect tab.texts(css(".paper .title")) == ["… Plaintiff", "… Defendants"]
  tab.click("Cases")
  expect tab.is_visible("Asha v. Bhim · 0 orders")
  tab.click("Open {example}")
  expect defendants(tab).size == 11
}

test "a half-filled case says what's missing, in its own titles" {
  tab = open_tab("/")
  tab.click("New case")
  tab.click("Save case")
  expect problem(tab) == "Enter the case number."
  tab.type("Case number", "R.A. 9/2020")
  tab.type("Date of filing", "01.01.2020")
  tab.type("Kind of case", "Appeal")
  tab.type("Name of appellant 1", "Asha")
  tab.click("Save case")
  expect problem(tab) == "Enter at least one respondent."
}

test "the original list can be retyped until the first order, and not after" {
  tab = open_tab("/")
  start_case(tab)
  correct(tab, "Case filed, 01.02.2010")
  tab.click("Remove defendant 1")
  tab.click("Save case")
  expect tab.texts(css(".side-second li")) == ["1. Chandan"]

  add_defendant(tab, "01.01.2011", 2, "Devi")
  correct(tab, "Case filed, 01.02.2010")
  tab.click("Another defendant")
  expect tab.is_visible("Remove defendant 3") and not tab.is_visible("Remove defendant 1")
  tab.type("Name of defendant 1", "Chandan Lal")
  tab.type("Name of defendant 3", "Bhim")
  tab.click("Save case")
  tab.click("Change the name")
  expect tab.texts(css(".side-second .who")) == ["Chandan Lal", "Devi", "Bhim"]
}

test "the filing can't be moved to after an order" {
  tab = open_tab("/")
  correct(tab, "Case filed, 20.04.1998")
  tab.type("Date of filing", "01.01.2002")
  tab.click("Save case")
  expect problem(tab) == "The case can't have been filed after its order dated 16.07.2001."
}

test "retyping the list can't erase an order that another tab has just recorded" {
  one = open_tab("/")
  start_case(one)
  correct(one, "Case filed, 01.02.2010")
  other = open_tab("/")
  add_defendant(other, "01.01.2011", 3, "Devi")
  one.click("Save case")
  expect problem(one).starts_with("This case has been changed in another tab.")
}

test "each tab keeps to its own case, and Undo stays with one case" {
  (one, other) = (open_tab("/"), open_tab("/"))
  add_defendant(one, "01.01.2026", 7, "Gopal")
  start_case(one)
  expect one.is_disabled("Undo")
  expect defendants(one).size == 2 and defendants(other).size == 12
}

test "deleting the last case leaves a way to begin" {
  tab = open_tab("/")
  tab.click("Cases")
  tab.click("Delete {example}")
  tab.click("Delete")
  tab.reload()
  expect tab.is_visible("There are no cases in this browser.")
  tab.click("Add the example")
  expect defendants(tab).size == 11
}

test "saved cases that can't be read are reported" {
  tab = open_tab("/")
  tab.store(:unsent, "cases", "\{")
  expect tab.has_text(css("[role=alert]"), "couldn't be read")
}

test "a list can be pasted, and a missed party put in its place" {
  tab = open_tab("/")
  tab.click("New case")
  tab.type("Case number", "O.S. 5/2010")
  tab.type("Date of filing", "1.2.2010")
  tab.type("Name of plaintiff 1", "Asha")
  tab.paste("Name of defendant 1", "1. Bhim s/o Gopal\n2. Devi, widow")
  tab.click("Insert a line above defendant 2")
  tab.type("Name of defendant 2", "Chandan")
  tab.click("Save case")
  expect tab.texts(css(".side-second li")) == ["1. Bhim, s/o Gopal", "2. Chandan", "3. Devi, widow"]
}

fn new_case() -> BrowserTab {
  tab = open_tab("/")
  tab.click("New case")
  tab
}

// What the form has for each defendant.
fn typed_defendants(tab: BrowserTab) -> List<Text> {
  List.filled_by(tab.count(css(".person[aria-label^=Defendant]")), at => {
    "{tab.value("Name of defendant {at + 1}")}|{tab.value("Particulars of defendant {at + 1}")}"
  })
}

test "a pasted list is refused if anyone would get another number" {
  tab = new_case()
  tab.type("Name of plaintiff 1", "Asha")
  tab.paste("Name of defendant 1", "1. Bhim Rao\n2. Chandan Lal\n4. Devi Bai")
  expect typed_defendants(tab) == ["|"]
  expect problem(tab) == "Nothing was pasted. At “4. Devi Bai”, the number 3 was expected."

  tab.paste("Name of defendant 1", "1. Bhim Rao\n2. Chandan Lal\n2(a). Gita\n3. Devi Bai")
  expect typed_defendants(tab) == ["|"]
  expect problem(tab)
    == "Nothing was pasted. “2(a). Gita” has an heir's number, and heirs are entered by an order."

  tab.paste("Name of defendant 1", "1. Bhim Rao\n2. Chandan Lal\n3. Devi Bai")
  expect typed_defendants(tab) == ["Bhim Rao|", "Chandan Lal|", "Devi Bai|"]
  expect problem(tab) == "" and tab.value("Name of plaintiff 1") == "Asha"
}

test "a refused paste hides what saving said, until a paste is taken" {
  tab = new_case()
  tab.click("Save case")
  expect problem(tab) == "Enter the case number."
  tab.paste("Name of defendant 1", "1. Bhim\n3. Devi")
  expect problem(tab) == "Nothing was pasted. At “3. Devi”, the number 2 was expected."
  tab.paste("Name of defendant 1", "1. Bhim\n2. Devi")
  expect problem(tab) == "Enter the case number."

  // Saving again has the last word.
  tab.paste("Name of plaintiff 1", "2. Asha")
  tab.click("Save case")
  expect problem(tab) == "Enter the case number."
}

test "a list from a table has a tab after each number" {
  tab = new_case()
  tab.paste("Name of defendant 1", "1\tBhim Rao\nr/o Wadgaon\n2\tChandan Lal\nr/o Devgaon")
  expect typed_defendants(tab) == ["Bhim Rao|r/o Wadgaon", "Chandan Lal|r/o Devgaon"]
}

test "a refused paste leaves a name that was typed, and an address isn't refused" {
  tab = new_case()
  tab.type("Name of defendant 1", "Bhim")
  tab.paste("Name of defendant 1", "4. Devi Bai")
  expect problem(tab) == "Nothing was pasted. At “4. Devi Bai”, the number 1 was expected."
  tab.paste("Particulars of defendant 1", "12. Temple Road")
  expect problem(tab) == "" and typed_defendants(tab) == ["Bhim|12. Temple Road"]
}

// Fills in the rest of a new case, and saves it.
fn save_case(tab: BrowserTab) {
  tab.type("Case number", "O.S. 5/2010")
  tab.type("Date of filing", "1.2.2010")
  tab.type("Name of plaintiff 1", "Asha")
  tab.click("Save case")
}

test "a pasted name ends with its line, so a draft finds the dead man" {
  tab = new_case()
  tab.paste(
    "Name of defendant 1",
    "1. Bhim Rao\nAge 45 years, Occ. Agriculture,\nR/o Wadgaon\n2. Chandan Lal\nDevgaon",
  )
  expect typed_defendants(tab)
    == ["Bhim Rao|Age 45 years, Occ. Agriculture, R/o Wadgaon", "Chandan Lal|Devgaon"]

  save_case(tab)
  begin_order(tab, "Record a death", "01.01.2026", "D1")
  tab.click("Save order")
  check_draft(tab, "Bhim Rao shall hand over possession.")
  expect tab.is_visible("1 reference checked: 1 needs attention.")
  expect tab.texts(css(".reasons li"))
    == ["Defendant 1, Bhim Rao, has died, and no legal representative is on record."]
}

test "a pasted name ends at a tab, and may be on the line after its number" {
  tab = new_case()
  tab.paste("Name of defendant 1", "1\tBhim Rao\t45\tWadgaon\n2.\nChandan Lal\nDevgaon")
  expect typed_defendants(tab) == ["Bhim Rao|45 Wadgaon", "Chandan Lal|Devgaon"]
}

test "one row of a table is split too, unless it's pasted into the particulars" {
  tab = new_case()
  tab.paste("Name of defendant 1", "Bhim Rao\t45\tWadgaon\n")
  tab.click("Another defendant")
  tab.paste("Particulars of defendant 2", "Farmer\tDevgaon")
  expect typed_defendants(tab) == ["Bhim Rao|45 Wadgaon", "|Farmer\tDevgaon"]
}

test "a name that's typed with a father or an age is kept, and found by the part before them" {
  tab = new_case()
  typed: List<Text> = ["Bhim Rao Son of Ram Rao", "Chandan Lal Age: 40", "Devi Bai"]
  for at, name in typed {
    if at > 0 { tab.click("Another defendant") }
    tab.type("Name of defendant {at + 1}", name)
  }

  save_case(tab)
  for party in ["D1", "D2"] {
    begin_order(tab, "Strike out", "01.01.2026", party)
    tab.click("Save order")
  }

  expect tab.texts(css(".side-second .who")) == typed
  check_draft(tab, "Bhim Rao, Chandan Lal and Devi Bai are absent.")
  expect tab.is_visible("3 references checked: 2 need attention and 1 is in order.")
  expect tab.texts(css(".marked [data-verdict=flagged]")) == ["Bhim Rao", "Chandan Lal"]
  expect tab.texts(css(".marked [data-verdict=clear]")) == ["Devi Bai"]
}

test "the browser asks before a reload loses a half-typed form, and only then" {
  (opener, field) =
    each(("New case", "Name of defendant 1"), ("Record an order", "Note (optional)"))
  tab = open_tab("/")
  tab.click(opener)
  tab.reload()
  start_case(tab)
  tab.reload()
  expect tab.browser_messages().is_empty()

  tab.click(opener)
  tab.type(field, "Bhim Rao")
  tab.reload()
  expect tab.browser_messages() == ["Leave site?"]
}
