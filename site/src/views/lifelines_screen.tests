import test_tabs { css, open_tab }
import ../steps { begin_order, close_yusuf, look_at, represent_parvati }

with test_tabs

const vijay = "Vijay Patil: On record, from 10.06.2004 to 04.10.2021"

test "the chart counts and fades the parties as on the page's date" {
  tab = open_tab("/")
  tab.click("Lifelines")
  expect tab.is_visible("On 01.03.2027: 10 on record, 4 deceased and 1 struck out.")
  tab.click(vijay)
  expect tab.is_visible("On 10.06.2004: 10 on record, 1 deceased and 0 struck out.")
  expect tab.texts(css(".faded .name b")) == ["1(a)", "1(b)", "2", "2(b)(i)", "2(b)(ii)"]
}

test "a bar and the cursor are drawn at their dates" {
  tab = open_tab("/")
  tab.click("Lifelines")
  look_at(tab, "24.09.2012")
  (axis, bar) = (tab.bounding_box(css(".axis")), tab.bounding_box(vijay))

  // Of the case's 10,542 days, Vijay joined on the 2,243rd and was on record for 6,325.
  expect (bar.x - axis.x - axis.width * 2243.0 / 10542.0).abs() < 1.0
  expect (bar.width - axis.width * 6325.0 / 10542.0).abs() < 1.0
  expect (tab.bounding_box(css(".cursor")).x + 1.0 - axis.x - axis.width / 2.0).abs() < 1.0
}

test "a dead party isn't charted as succeeded while their only heir stands struck out" {
  tab = open_tab("/")
  begin_order(tab, "Substitute heirs", "01.02.2025", "D5")
  tab.type("Name of heir 5(a)", "Salma Shaikh")
  tab.click("Save order")
  tab.click("Lifelines")
  expect tab.count(css(".track .end.deceased")) == 4

  tab.click("Heading and orders")
  begin_order(tab, "Strike out", "01.06.2025", "Salma")
  tab.click("Save order")
  tab.click("Lifelines")
  expect tab.count(css(".track .end.deceased")) == 3
  expect tab.is_visible(
    "Yusuf Shaikh: Deceased, with no heirs on record, from 01.06.2025 to 01.03.2027"
  )
}

test "a represented party is charted as succeeded, and a closed death has a mark of its own" {
  tab = open_tab("/")
  represent_parvati(tab)
  close_yusuf(tab)
  tab.click("Lifelines")
  expect tab.texts(css("li:has(.end.deceased) b")) == ["1", "2", "2(a)", "2(b)"]
  expect tab.texts(css("li:has(.end.closed) b")) == ["5"]
  expect tab.texts(css(".legend span:has(.end.closed)")) == ["Closed without heirs"]
}
