import test_tabs { css, open_tab }
import ../steps {
  add_defendant, begin_order, cancel, correct, defendants, marked, problem, restore,
}

with test_tabs

const bank_added = "Party added, 16.07.2001"
const ramrao_replaced = "Heirs substituted, 10.06.2004"

test "a correction changes a name and adds a forgotten heir, and moves no number" {
  tab = open_tab("/")
  correct(tab, ramrao_replaced)
  expect tab.is_disabled("Party") and not tab.is_visible("Remove heir 2(a)")
  tab.type("Name of heir 2(a)", "Parvatibai Patil")
  tab.click("Another heir")
  expect tab.is_visible("Remove heir 2(d)")
  tab.type("Name of heir 2(d)", "Usha More")
  tab.click("Save order")
  tab.click("Change the name")
  expect defendants(tab)[1..8]
    == ["2.", "2(a).", "2(b).", "2(b)(i).", "2(b)(ii).", "2(c).", "2(d)."]
  expect tab.is_visible("Parvatibai Patil, widow, r/o Wadgaon")
}

test "an order can't be moved to after one that depends on it" {
  tab = open_tab("/")
  correct(tab, ramrao_replaced)
  tab.type("Date of the order", "01.01.2005")
  tab.click("Save order")
  expect problem(tab)
    == "That conflicts with the order dated 02.08.2004, when defendant 2(c), Anil Patil, would not be on record."
}

test "a cancelled order leaves the heading but keeps its number" {
  tab = open_tab("/")
  cancel(tab, bank_added)
  add_defendant(tab, "01.01.2026", 7, "Gopal Naik")
  expect defendants(tab)[9..] == ["5.", "7."]
  restore(tab, bank_added)
  expect defendants(tab)[9..] == ["5.", "6.", "7."]
}

test "an order that others depend on can't be cancelled" {
  tab = open_tab("/")
  cancel(tab, ramrao_replaced)
  expect tab.has_text(css(".toast"), "That conflicts with the order dated 02.08.2004")
  expect defendants(tab).has("2(a).")
}

test "an order can be begun from a party's line" {
  tab = open_tab("/")
  expect not tab.is_visible("Order about defendant 4")
  tab.click("Order about defendant 5")
  expect tab.texts(css("[role=menuitem]"))
    == ["Substitute heirs…", "Strike out…", "Close without heirs…"]
  tab.click("Substitute heirs…")
  tab.type("Date of the order", "03.06.2024")
  tab.type("Name of heir 5(a)", "Salma Shaikh")
  tab.click("Save order")
  expect tab.is_visible(
    "Died on 27.01.2024; legal representatives substituted by order dated 03.06.2024"
  )
}

test "Undo takes back an entry, and Redo makes it again" {
  tab = open_tab("/")
  expect tab.is_disabled("Undo")
  begin_order(tab, "Strike out", "01.01.2026", "D1")
  tab.click("Save order")
  tab.click("Undo")
  expect marked(tab, "struck_out") == ["4."]
  tab.click("Redo")
  expect marked(tab, "struck_out") == ["1.", "4."]
}

test "Undo can't erase what another tab has entered" {
  (one, other) = (open_tab("/"), open_tab("/"))
  add_defendant(one, "01.01.2026", 7, "Gopal Naik")
  expect one.is_enabled("Undo")
  add_defendant(other, "02.01.2026", 8, "Hari Naik")
  expect one.is_disabled("Undo")
}
