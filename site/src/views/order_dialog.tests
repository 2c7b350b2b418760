import test_tabs { css, open_tab }
import ../steps {
  add_defendant, begin_order, correct, defendants, look_at, marked, outstanding, problem,
}

with test_tabs

test "heirs are numbered beneath the deceased, and are still there after a reload" {
  tab = open_tab("/")
  begin_order(tab, "Substitute heirs", "03.02.2026", "kamala")
  tab.type("Date of death (optional)", "25.12.2025")
  tab.type("Name of heir 3(a)", "Nitin Deshmukh")
  tab.click("Another heir")
  expect tab.is_focused("Name of heir 3(b)")
  tab.type("Name of heir 3(b)", "Isha Deshmukh")
  tab.click("Heir 3(b) is a minor")
  tab.type("Guardian ad litem of heir 3(b)", "Nitin Deshmukh")
  tab.click("Save order")
  tab.reload()

  expect defendants(tab)[7..] == ["3.", "3(a).", "3(b).", "4.", "5.", "6."]
  expect tab.is_visible("Isha Deshmukh, minor, through guardian ad litem Nitin Deshmukh")
  expect tab.is_visible(
    "Died on 25.12.2025; legal representatives substituted by order dated 03.02.2026"
  )
}

test "a number isn't reused after the last defendant is struck out" {
  tab = open_tab("/")
  begin_order(tab, "Strike out", "01.01.2026", "D6")
  tab.click("Save order")
  add_defendant(tab, "02.01.2026", 7, "Gopal Naik")
  expect marked(tab, "struck_out") == ["4.", "6."] and defendants(tab).last() == "7."
}

test "a plaintiff can be added, and a guardian appointed" {
  tab = open_tab("/")
  begin_order(tab, "Add a party", "01.01.2026", "")
  tab.type("Added as", "Plaintiff")
  tab.type("Name of plaintiff 3", "Leela Patil")
  tab.click("Save order")
  begin_order(tab, "Appoint a guardian", "02.01.2026", "aarav")
  tab.type("Guardian's name", "Rekha Patil")
  tab.click("Save order")
  expect tab.texts(css(".side-first .label")).last() == "3."
  expect tab.is_visible(
    "Aarav Patil, son, r/o Wadgaon, minor, through guardian ad litem Rekha Patil"
  )
}

test "a minor who's declared major is no longer called one, or outstanding" {
  tab = open_tab("/")
  begin_order(tab, "Declare major", "01.02.2026", "Aarav")
  tab.click("Save order")
  expect tab.texts(css(".side-second li"))[5]
    == "2(b)(ii). Aarav Patil, son, r/o Wadgaon Declared major by order dated 01.02.2026"
  expect outstanding(tab) == ["Defendant 5"]
}

test "a refused order keeps what was typed, and changes nothing" {
  tab = open_tab("/")
  begin_order(tab, "Strike out", "01.01.2003", "D2")
  tab.click("Save order")
  expect problem(tab).starts_with("That conflicts with the order dated 10.06.2004")
  expect tab.value("Party") == "Defendant 2, Ramrao Patil" and marked(tab, "struck_out") == ["4."]
}

test "typing over a chosen party unchooses them" {
  tab = open_tab("/")
  begin_order(tab, "Strike out", "01.01.2026", "D1")
  tab.type("Party", "somebody else")
  tab.click("Save order")
  expect problem(tab) == "Choose the party from the list."
}

test "heirs typed before the kind of order was changed aren't saved" {
  tab = open_tab("/")
  begin_order(tab, "Substitute heirs", "01.01.2026", "D3")
  tab.type("Name of heir 3(a)", "Nitin Deshmukh")
  tab.click("Record a death")
  tab.click("Save order")
  expect marked(tab, "deceased").has("3.") and not defendants(tab).has("3(a).")
}

test "Escape asks before it loses a half-filled form" {
  tab = open_tab("/")
  tab.click("Record an order")
  tab.press("escape")
  expect not tab.is_visible("Save order")
  begin_order(tab, "Add a party", "01.01.2026", "")
  tab.press("escape")
  tab.click("Keep typing")
  expect tab.value("Date of the order") == "01.01.2026"
  tab.click("Close")
  tab.click("Discard")
  expect not tab.is_visible("Save order") and defendants(tab).last() == "6."
}

test "the page moves to today if the new order is later than the heading on the screen" {
  tab = open_tab("/")
  look_at(tab, "01.01.2000")
  add_defendant(tab, "02.01.2026", 7, "Gopal Naik")
  expect tab.is_visible("As on 01.03.2027")
}

test "two tabs that each add a defendant give them different numbers" {
  (one, other) = (open_tab("/"), open_tab("/"))
  begin_order(one, "Add a party", "01.01.2026", "")
  one.type("Name of defendant 7", "Gopal Naik")
  add_defendant(other, "02.01.2026", 7, "Hari Naik")
  expect one.value("Name of defendant 8") == "Gopal Naik"
  one.click("Save order")
  expect other.texts(css(".side-second .who"))[11..] == ["Hari Naik", "Gopal Naik"]
}

test "a list that's pasted into an order takes the next free numbers, whatever its own are" {
  tab = open_tab("/")
  begin_order(tab, "Add a party", "01.01.2026", "")
  tab.paste("Name of defendant 7", "1\tGopal\nr/o Wadgaon\n3. Hari")
  tab.click("Save order")
  expect tab.texts(css(".side-second li"))[11..] == [
    "7. Gopal, r/o Wadgaon Added by order dated 01.01.2026",
    "8. Hari Added by order dated 01.01.2026",
  ]
}

test "one row of a table can be pasted into an order" {
  tab = open_tab("/")
  begin_order(tab, "Add a party", "01.01.2026", "")
  tab.paste("Name of defendant 7", each("Gopal Naik\t45\tWadgaon", "1\tGopal Naik\t45\tWadgaon"))
  expect tab.value("Name of defendant 7") == "Gopal Naik"
  expect tab.value("Particulars of defendant 7") == "45 Wadgaon"
}

test "a pasted name ends before “widow of” or an age, but not at its very start" {
  tab = open_tab("/")
  begin_order(tab, "Add a party", "01.01.2026", "")
  tab.paste(
    "Name of defendant 7",
    "Gita Bai widow of Bhim Rao\nMohan Rao AGED about 20\nShanti Old Age Home, Pune\nWidow of Ram Lal",
  )
  rows = List.filled_by(tab.count(css(".person")), at => {
    "{tab.value("Name of defendant {at + 7}")}|{tab.value("Particulars of defendant {at + 7}")}"
  })

  expect rows == [
    "Gita Bai|widow of Bhim Rao",
    "Mohan Rao|AGED about 20",
    "Shanti Old Age Home|Pune",
    "Widow of Ram Lal|",
  ]
}

test "a pasted name ends with its line, though the rest of its row was filled in first" {
  tab = open_tab("/")
  begin_order(tab, "Add a party", "01.01.2026", "")
  tab.click("Defendant 7 is a minor")
  tab.type("Particulars of defendant 7", "student,")
  tab.paste("Name of defendant 7", each("Gopal Naik\nWadgaon", "1.\tGopal Naik\tWadgaon"))
  expect tab.value("Name of defendant 7") == "Gopal Naik"
  expect tab.value("Particulars of defendant 7") == "student, Wadgaon"
  expect tab.is_checked("Defendant 7 is a minor") and tab.count(css(".person")) == 1
}

test "a death is closed on a ground, which a correction can change" {
  tab = open_tab("/")
  begin_order(tab, "Close without heirs", "01.02.2025", "Kamala")
  tab.type("Date of death (optional)", "10.01.2025")
  tab.click("Abated")
  tab.click("Save order")
  expect tab.is_visible("Died on 10.01.2025; death recorded by order dated 01.02.2025")
  expect tab.is_visible("Abated by order dated 01.02.2025")
  expect marked(tab, "deceased").has("3.") and not outstanding(tab).has("Defendant 3")

  correct(tab, "Closed without heirs, 01.02.2025")
  expect tab.is_checked("Abated") and tab.value("Date of death (optional)") == "10.01.2025"
  tab.click("Substitution dispensed with")
  tab.click("Save order")
  expect tab.is_visible("Substitution dispensed with by order dated 01.02.2025")
  expect tab.texts(css(".order .summary")).last()
    == "Defendant 3, Kamala Deshmukh: substitution dispensed with"
  tab.click("Undo")
  expect tab.texts(css(".order .summary")).last() == "Defendant 3, Kamala Deshmukh: abated"
}
