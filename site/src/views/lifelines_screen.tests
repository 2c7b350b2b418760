import test_tabs { css, open_tab }
import ../steps { look_at }

with test_tabs

const vijay = "Vijay Patil: On record, from 10.06.2004 to 04.10.2021"

test "the chart counts and fades the parties as on the page's date" {
  tab = open_tab("/")
  tab.click("Lifelines")
  expect tab.is_visible("On 01.03.2027: 10 on record, 4 deceased and 1 struck out.")
  tab.click(vijay)
  expect tab.is_visible("On 10.06.2004: 10 on record, 1 deceased and 0 struck out.")
  expect tab.texts(css(".faded .name b")) == ["1(a)", "1(b)", "2", "2(b)(i)", "2(b)(ii)"]
}

test "a bar and the cursor are drawn at their dates" {
  tab = open_tab("/")
  tab.click("Lifelines")
  look_at(tab, "24.09.2012")
  (axis, bar) = (tab.bounding_box(css(".axis")), tab.bounding_box(vijay))

  // Of the case's 10,542 days, Vijay joined on the 2,243rd and was on record for 6,325.
  expect (bar.x - axis.x - axis.width * 2243.0 / 10542.0).abs() < 1.0
  expect (bar.width - axis.width * 6325.0 / 10542.0).abs() < 1.0
  expect (tab.bounding_box(css(".cursor")).x + 1.0 - axis.x - axis.width / 2.0).abs() < 1.0
}
