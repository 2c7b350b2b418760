import test_tabs { css, open_tab, wait }
import ./steps { begin_order, check_draft, defendants, look_at, marked, pick_party, start_case }

with test_tabs

test "the page opens on the example's heading as it stands today" {
  tab = open_tab("/")
  expect tab.is_visible("As on 01.03.2027")
  expect defendants(tab)
    == ["1.", "2.", "2(a).", "2(b).", "2(b)(i).", "2(b)(ii).", "2(c).", "3.", "4.", "5.", "6."]
  expect marked(tab, "deceased") == ["1.", "2.", "2(b).", "5."]
  expect marked(tab, "struck_out") == ["4."]
}

test "the example in README.md runs as shown" {
  tab = open_tab("/")
  tab.click("Record an order")
  expect tab.is_checked("Substitute heirs")
  tab.type("Date of the order", "01.02.2025")
  pick_party(tab, "Kamala")
  tab.type("Name of heir 3(a)", "Nitin Deshmukh")
  tab.click("Save order")
  expect tab.texts(css(".side-second li"))[7..9] == [
    "3. Kamala Deshmukh, w/o Baburao Deshmukh, r/o Nimbhore Since deceased; legal representatives substituted by order dated 01.02.2025",
    "3(a). Nitin Deshmukh",
  ]

  check_draft(tab, "Defendants 1 and 3 shall pay.")
  expect tab.texts(css(".point h3, .reasons li, .point footer p")) == [
    "“Defendants 1 and 3”",
    "Defendant 3, Kamala Deshmukh, has died, and was succeeded by 3(a).",
    "Those who remain: Defendants 1 and 3(a)",
  ]
}

test "a heading has only the orders made by its date" {
  tab = open_tab("/")
  look_at(tab, "09.06.2004")
  expect defendants(tab) == ["1.", "2.", "3.", "4.", "5.", "6."]
  expect tab.texts(css(".remark")) == ["Added by order dated 16.07.2001"]
  tab.click("Next order")
  expect tab.is_visible("As on 10.06.2004") and marked(tab, "deceased") == ["2."]
  tab.click("Go to 20.04.1998")
  expect defendants(tab).size == 5 and tab.is_disabled("Previous order")
  tab.type("Timeline", "1183")
  expect tab.is_visible("As on 16.07.2001") and defendants(tab).size == 6
  tab.click("Today")
  expect tab.is_visible("As on 01.03.2027") and tab.is_disabled("Next order")
}

test "a page that's left open overnight moves to the new day" {
  tab = open_tab("/")
  wait(24h)
  expect tab.is_visible("As on 02.03.2027")
}

test "the orders are listed by date, and those after the heading's date are set apart" {
  tab = open_tab("/")
  expect tab.texts(css(".summary"))[..5] == [
    "2 plaintiffs against 5 defendants",
    "Defendant 6, Devgaon Farmers' Co-operative Bank",
    "Defendant 2, Ramrao Patil, by 2(a) Parvati Patil, 2(b) Vijay Patil and 2(c) Anil Patil",
    "Parvati Patil, as guardian ad litem of defendant 2(c), Anil Patil",
    "Defendant 4, The Tahsildar",
  ]
  expect tab.count(css(".divider")) == 0
  tab.click("Heading as on 14.09.2015")
  expect tab.is_visible("After 14.09.2015, so not in this heading")
  expect tab.texts(css(".divider + .order .link")) == ["04.10.2021"]
  expect tab.texts(css(".later b")) == ["Heirs substituted", "Death recorded"]
}

test "there's no heading before the filing" {
  tab = open_tab("/")
  look_at(tab, "19.04.1998")
  expect tab.is_visible("There's no heading before the case was filed, on 20.04.1998.")
  expect defendants(tab).is_empty()
}

test "a date that can't be read is put back, with a word of help" {
  tab = open_tab("/")
  look_at(tab, "06/25/2004")
  expect tab.value("As on") == "01.03.2027"
  expect tab.is_visible("Enter the date as day, month and year, such as 25.01.2004.")
}

test "what's outstanding follows the date" {
  tab = open_tab("/")
  look_at(tab, "01.08.2004")
  expect tab.texts(css(".loose-ends p"))
    == ["Defendant 2(c), Anil Patil, is a minor with no guardian ad litem on record."]
  tab.click("Next order")
  expect tab.count(css(".loose-ends")) == 0
}

test "a minor whose guardian has died is outstanding, and stays in the heading as before" {
  tab = open_tab("/")
  begin_order(tab, "Appoint a guardian", "01.02.2022", "Aarav")
  tab.type("Guardian's name", "Rekha Patil")
  tab.click("Save order")
  before = tab.texts(css(".side-second li")).filter(it => it.starts_with("2(b)(ii)."))
  expect before.size == 1 and tab.count(css(".loose-ends p")) == 1

  begin_order(tab, "Record a death", "01.02.2025", "Rekha")
  tab.click("Save order")
  expect tab.texts(css(".side-second li")).has(before[0])
  expect tab.texts(css(".loose-ends p")) == [
    "Defendant 2(b)(i), Rekha Patil, has died, and no legal representative is on record.",
    "Defendant 2(b)(ii), Aarav Patil, is a minor whose guardian ad litem, defendant 2(b)(i), Rekha Patil, has died.",
    "Defendant 5, Yusuf Shaikh, died on 27.01.2024, and no legal representative is on record.",
  ]
}

test "only the example is called one" {
  tab = open_tab("/")
  expect tab.is_visible("Example")
  start_case(tab)
  expect not tab.is_visible("Example")
}

test "every screen fits a phone" {
  tab = open_tab("/")
  tab.resize(360, 740)
  for screen in ["Lifelines", "Check a draft", "Heading and orders"] {
    tab.click(screen)
    expect not tab.overflows_horizontally(css("html"))
  }

  tab.click("Record an order")
  expect not tab.overflows_horizontally(css("dialog"))
}

test "clicking and typing at random never breaks the page" {
  set_time_limit(120s)
  tab = open_tab("/")
  tab.click(each("Heading and orders", "Check a draft", "Record an order", "New case"))
  tab.run_random_steps(60)
}
