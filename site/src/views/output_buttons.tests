import test_tabs { css, open_tab }
import ../steps { check_draft, close_yusuf, look_at, represent_parvati, start_case }

with test_tabs

test "the heading is copied as it stands on the chosen date" {
  tab = open_tab("/")
  look_at(tab, "01.01.2002")
  tab.click("Copy the heading")
  copied = tab.copied() else ""
  expect copied.contains(
    "As on 01.01.2002\n1. Savitribai Jadhav, w/o Ganpat Jadhav, r/o Devgaon\n2. "
  )
  expect copied.ends_with(
    "through its manager\n    (Added by order dated 16.07.2001)\n... Defendants\n"
  )
}

test "the heading is downloaded for Word" {
  tab = open_tab("/")
  start_case(tab)
  tab.click("Download the heading for Word")
  [file] = tab.downloads() else panic("not one download")
  expect file.name == "O.S. 5-2010 heading 01.03.2027.rtf"
  expect file.text().starts_with(`{\rtf1`) and file.text().contains(`{\b 2. }Chandan\par`)
}

test "the copied heading and the one for Word have the remarks on representatives and closings" {
  tab = open_tab("/")
  represent_parvati(tab)
  close_yusuf(tab)
  tab.click("Copy the heading")
  tab.click("Download the heading for Word")
  remarks = [
    "(Died on 10.01.2025; death recorded by order dated 01.02.2025)",
    "(Represented by defendants 2(b)(i) and 2(c), already on record, by order dated 01.02.2025)",
    "(Also legal representative of defendant 2(a) by order dated 01.02.2025)",
    "(Abated by order dated 01.02.2025)",
  ]
  for text in [tab.copied() else "", tab.downloads()[0].text()] {
    expect remarks.map(remark => text.split_text(remark).list().size - 1) == [1, 1, 2, 1]
  }
}

test "the note has each point, and what's outstanding in the case" {
  tab = open_tab("/")
  check_draft(tab, "1. Heard D1.\n2. Costs against defendants 3 and 4.")
  look_at(tab, "01.01.2022")
  tab.click("Make the note")
  tab.click("Copy the note")
  expect tab.copied() == """
    IN THE COURT OF THE CIVIL JUDGE, SENIOR DIVISION, DEVGAON
    Regular Civil Suit No. 214 of 1998
    REFERENCES FOR THE JUDGE'S ATTENTION
    As on 01.01.2022
    This is checked as on 01.01.2022, which leaves out 1 later order.
    2 references checked: 1 needs attention and 1 is in order.
    1. “defendants 3 and 4” (paragraph 2)
        Defendant 4, The Tahsildar, was struck out by order dated 19.11.2008.
        Those who remain: defendant 3.
    Outstanding in the case
        Defendant 2(b)(ii), Aarav Patil, is a minor with no guardian ad litem on record.

    """
  expect tab.texts(css("dialog .note p"))
    == (tab.copied() else "").lines().map(line => copy line.trim())
}

test "a printout has the heading and none of the controls" {
  tab = open_tab("/")
  controls = ["Record an order", "Check a draft", "Timeline", "New case", "Order about defendant 1"]
  expect controls.all(control => tab.is_visible(control))
  tab.set_printing(true)
  expect not controls.any(control => tab.is_visible(control))
  expect tab.is_visible("Amended memo of parties")
}

test "a printed heading is as wide as the sheet" {
  tab = open_tab("/")
  tab.resize(794, 1123)
  tab.set_printing(true)
  expect tab.bounding_box(css(".paper")).width == 794.0
}

test "whatever has a Print button is centered on any sheet, with lines of full length" {
  tab = open_tab("/")
  is_note = each(false, true)
  if is_note {
    tab.click("Check a draft")
    tab.click("Make the note")
  }

  tab.set_printing(true)

  // A5, A4, and A4 on its side, where a line needn't be any longer.
  for width in [559, 794, 1123] {
    tab.resize(width, 800)
    printed = tab.bounding_box(css(if is_note { "dialog .note" } else { ".paper" }))
    (left, right) = (printed.x, F64(width) - printed.x - printed.width)
    expect left == right and left >= 0.0 and printed.width >= F64(min(width, 794) - 64)
  }
}
