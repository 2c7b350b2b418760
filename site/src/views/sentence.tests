import test_tabs { BrowserTab, css, open_tab }
import ../steps { check_draft, represent_parvati }

with test_tabs

// These are the numbers in `within`, and none takes a second line at any width.
fn expect_unbroken(tab: BrowserTab, within: Str, numbers: [Text]) {
  expect tab.texts(css("{within} .number")) == numbers
  for width in 360..=1280 by 40 {
    tab.resize(width, 800)
    expect tab.bounding_boxes(css("{within} .number")).all(box => box.height < 30.0)
    expect not tab.overflows_horizontally(css("html"))
  }
}

fn checking(draft: Str) -> BrowserTab {
  tab = open_tab("/")
  check_draft(tab, draft)
  tab
}

test "no line of a point breaks inside a number" {
  set_time_limit(120s)
  expect_unbroken(checking("Defendant 2 shall pay. So shall D2(b)(ii)."), ".point", [
    "2(a),", "2(b)", "2(c).", "2(b),", "2(b)(i)", "2(b)(ii).", "2(b)(ii),",
    "2(a),", "2(b)(i),", "2(b)(ii)", "2(c)", "“D2(b)(ii)”", "2(b)(ii),",
  ])
}

test "nor does one of Outstanding, or of a remark" {
  set_time_limit(120s)
  tab = open_tab("/")
  represent_parvati(tab)
  expect_unbroken(tab, ".loose-ends", ["2(b)(ii),"])
  expect_unbroken(tab, ".remark", ["2(b)(i)", "2(c),", "2(a)", "2(a)"])
}

test "a number that's wider than the line breaks, and the page still fits" {
  tab = checking("Notice to defendant 2{"(a)(i)(1)".repeat(10)}.")
  tab.resize(360, 740)
  expect tab.bounding_boxes(css(".point .number")).all(box => box.height > 30.0)
  expect not tab.overflows_horizontally(css("html"))
}

test "the note keeps its numbers whole too, and is copied as plain words" {
  tab = checking("Defendant 2 shall pay.")
  tab.click("Make the note")
  expect tab.texts(css(".note .number")).count(it => it.starts_with("2(b)(i")) == 6
  tab.click("Copy the note")
  expect tab.copied() == """
    IN THE COURT OF THE CIVIL JUDGE, SENIOR DIVISION, DEVGAON
    Regular Civil Suit No. 214 of 1998
    REFERENCES FOR THE JUDGE'S ATTENTION
    As on 01.03.2027
    1 reference checked: 1 needs attention.
    1. “Defendant 2”
        Defendant 2, Ramrao Patil, died on 21.03.2004, and was succeeded by 2(a), 2(b) and 2(c).
        Defendant 2(b), Vijay Patil, died on 08.05.2021, and was succeeded by 2(b)(i) and 2(b)(ii).
        Defendant 2(b)(ii), Aarav Patil, is a minor with no guardian ad litem on record.
        Those who remain: Defendants 2(a), 2(b)(i), 2(b)(ii) and 2(c).
    Outstanding in the case
        Defendant 2(b)(ii), Aarav Patil, is a minor with no guardian ad litem on record.
        Defendant 5, Yusuf Shaikh, died on 27.01.2024, and no legal representative is on record.

    """
}
