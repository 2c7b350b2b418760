import test_tabs { css, open_tab }
import ../steps {
  begin_order, cancel, check_draft, correct, defendants, outstanding, pick_representative, problem,
  represent_parvati,
}

with test_tabs

const parvati_represented =
  "Represented by defendants 2(b)(i) and 2(c), already on record, by order dated 01.02.2025"

test "representatives are in the heading and the list of orders" {
  tab = open_tab("/")
  represent_parvati(tab)
  expect tab.count(css(".paper .label")) == 15 and tab.is_visible(parvati_represented)
  expect tab.texts(css(".order .summary")).last()
    == "Defendant 2(a), Parvati Patil, by defendant 2(b)(i), Rekha Patil and defendant 2(c), Anil Patil, already on record"
  expect outstanding(tab) == ["Defendant 2(b)(ii)", "Defendant 5"]

  cancel(tab, "Heirs substituted, 01.02.2025")
  expect not tab.has_text(css(".paper"), "01.02.2025")
}

test "the form says whose name a new heir has, and saves a namesake" {
  tab = open_tab("/")
  begin_order(tab, "Substitute heirs", "01.02.2025", "Kamala")
  tab.type("Name of heir 3(a)", "Sachin Deshmukh")
  pick_representative(tab, "Shankar")
  pick_representative(tab, "P2")
  expect tab.count(css(".namesakes")) == 0
  tab.click("Another heir")
  tab.type("Name of heir 3(b)", "Shankar Patil")
  expect tab.has_text(css(".namesakes"), "Defendant 1 already has the name Shankar Patil.")
  tab.click("Save order")
  expect defendants(tab)[7..10] == ["3.", "3(a).", "3(b)."]
  expect tab.texts(css(".order .summary")).last()
    == "Defendant 3, Kamala Deshmukh, by 3(a) Sachin Deshmukh and 3(b) Shankar Patil, and by plaintiff 2, Mahadev Patil and defendant 1, Shankar Patil, already on record"

  check_draft(tab, "Defendants 3 to 4 shall pay.")
  expect tab.texts(css(".covered li")) == ["plaintiff 2", "1", "3", "3(a)", "3(b)", "4"]
  expect tab.texts(css(".point footer b")) == ["Plaintiff 2 and defendants 1, 3(a) and 3(b)"]
}

test "a correction adds a representative, and one Undo takes that back" {
  tab = open_tab("/")
  represent_parvati(tab)
  for (date, party) in [("01.06.2025", "Rekha"), ("01.08.2025", "Anil")] {
    begin_order(tab, "Strike out", date, party)
    tab.click("Save order")
  }

  expect outstanding(tab).has("Defendant 2(a)")
  correct(tab, "Heirs substituted, 01.02.2025")
  pick_representative(tab, "Shankar")
  tab.click("Save order")
  expect not outstanding(tab).has("Defendant 2(a)")
  expect tab.is_visible(parvati_represented.replace("2(b)(i)", "1, 2(b)(i)"))
  tab.click("Undo")
  expect outstanding(tab).has("Defendant 2(a)") and tab.is_visible(parvati_represented)
}

test "a representative whom another tab strikes out meanwhile is refused, and can be removed" {
  (one, other) = (open_tab("/"), open_tab("/"))
  begin_order(one, "Substitute heirs", "01.02.2025", "Parvati")
  pick_representative(one, "Shankar")
  pick_representative(one, "Anil")
  begin_order(other, "Strike out", "15.01.2025", "Anil")
  other.click("Save order")
  one.click("Save order")
  expect problem(one).starts_with("On 01.02.2025, defendant 2(c), Anil Patil, was already struck")
  one.press_in("Parties already on record", "backspace")
  one.click("Save order")
  expect other.is_visible(
    "Represented by defendant 1, already on record, by order dated 01.02.2025"
  )
}

test "a name that's typed but not picked isn't dropped in silence" {
  tab = open_tab("/")
  begin_order(tab, "Substitute heirs", "01.02.2025", "Kamala")
  tab.type("Parties already on record", "Anil")
  tab.type("Name of heir 3(a)", "Sachin Deshmukh")
  tab.click("Save order")
  expect problem(tab) == "Choose “Anil” from the list of parties already on record, or delete it."

  match each(0, 1, 2) {
    0 => tab.type("Parties already on record", "")
    1 => pick_representative(tab, "Anil P")
    else => for kind in ["Record a death", "Substitute heirs"] { tab.click(kind) }
  }

  expect tab.value("Parties already on record") == ""
  tab.click("Save order")
  expect defendants(tab).has("3(a).")
}

test "the form can be filled in by keyboard alone, and fits a phone" {
  tab = open_tab("/")
  tab.resize(360, 740)
  tab.press_in("Record an order", "enter")
  fields = [
    ("Date of the order", "01.02.2025"),
    ("Party", "Parvati"),
    ("Date of death (optional)", "10.01.2025"),
    ("Parties already on record", "Anil"),
    ("Parties already on record", "Rekha"),
    ("Save order", ""),
  ]
  for (field, text) in fields {
    for _ in 0..8 {
      if not tab.is_focused(field) { tab.press("tab") }
    }

    expect tab.is_focused(field) and not tab.overflows_horizontally(css("dialog"))
    if not text.is_empty() { tab.type(field, text) }
    if not field.starts_with("Date") { tab.press("enter") }
  }

  expect tab.is_visible(parvati_represented) and not tab.overflows_horizontally(css("html"))
}
