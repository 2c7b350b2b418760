import test_tabs { BrowserTab, css, open_tab, wait }
import ./rules/example { example_case }
import ./rules/fixtures { defendant }
import ./steps {
  add_defendant, ask_to_delete, cancel, cancel_and_delete, check_draft, close_yusuf, correct,
  defendants, messages, open_backup_file, outstanding, represent_parvati, start_case,
}

with test_tabs

// The example with a seventh defendant and a draft of its own.
fn downloaded() -> Text {
  tab = open_tab("/")
  add_defendant(tab, "01.01.2026", 7, "Gopal Naik")
  check_draft(tab, "Notice to D7.")
  tab.click("Cases")
  tab.click("Back up Regular Civil Suit No. 214 of 1998")
  tab.downloads()[0].text()
}

fn open_elsewhere(contents: Str) -> BrowserTab {
  tab = open_tab("/", browser: "another computer")
  open_backup_file(tab, contents.bytes)
  tab
}

test "a backup opens on another computer, beside the cases there" {
  tab = open_elsewhere(downloaded())
  expect defendants(tab).last() == "7."
  tab.click("Check a draft")
  expect tab.value("Draft order") == "Notice to D7."
  tab.click("Cases")
  expect tab.texts(css(".choice small")) == [
    "Savitribai Jadhav v. Shankar Patil · 8 orders",
    "Savitribai Jadhav v. Shankar Patil · 9 orders",
  ]
}

test "representatives and closings are the same after a reload, and from a backup" {
  tab = open_tab("/")
  represent_parvati(tab)
  close_yusuf(tab)
  heading = tab.texts(css(".paper li"))
  expect heading.count(line => line.contains("01.02.2025")) == 4
  tab.reload()
  tab.click("Cases")
  tab.click("Back up Regular Civil Suit No. 214 of 1998")
  for shown in [open_elsewhere(tab.downloads()[0].text()), open_tab("/"), tab] {
    expect shown.texts(css(".paper li")) == heading and outstanding(shown) == ["Defendant 2(b)(ii)"]
  }
}

test "a backup that has been edited to reuse a number is refused" {
  tab = open_elsewhere(downloaded().replace(`"serial":7`, `"serial":4`))
  expect tab.is_visible("“case.json” isn't a backup from this page, or it's damaged.")
  expect tab.count(css(".choice")) == 1
}

fn is_told_to_back_up(tab: BrowserTab) -> Bool {
  tab.texts(css("[role=alert]"))
    .any(it => it.contains("Download a backup") and it.contains("before you close the page"))
}

test "with storage full, an order isn't called saved, and a backup has it" {
  tab = open_tab("/")
  tab.set_storage_full(true)
  add_defendant(tab, "01.01.2026", 7, "Chandan Rao")
  expect not tab.has_text(css("body"), "Saved") and is_told_to_back_up(tab)
  tab.click("Download a backup")
  backup = json.decode<Backup>(tab.downloads()[0].text())
  expect backup.case.identify(defendant(7)) == "defendant 7, Chandan Rao"
}

test "with room in storage it's called saved, and any that failed before is stored with it" {
  tab = open_tab("/")
  tab.set_storage_full(each(true, false))
  add_defendant(tab, "01.01.2026", 7, "Chandan Rao")
  tab.set_storage_full(false)
  add_defendant(tab, "02.01.2026", 8, "Hari Rao")
  expect tab.is_visible("Saved the order dated 02.01.2026.") and not is_told_to_back_up(tab)
  tab.reload()
  expect defendants(tab)[11..] == ["7.", "8."]
}

test "with storage full, a deletion stays on the page, which says to back up" {
  tab = open_tab("/")
  cancel(tab, "Death recorded, 11.03.2024")
  tab.set_storage_full(true)
  ask_to_delete(tab, "Death recorded, 11.03.2024")
  tab.click("Delete")
  expect is_told_to_back_up(tab) and tab.count(css(".cancelled")) == 0
  tab.click("Download a backup")
  expect not tab.downloads()[0].text().contains("On counsel's memo")
}

type Change =
  | order
  | correction
  | cancellation
  | deletion
  | undo
  | filing
  | new_case
  | opened_backup
  | draft

fn make(tab: BrowserTab, change: Change) {
  match change {
    :order => add_defendant(tab, "02.01.2026", 8, "Hari Rao")
    :correction => {
      correct(tab, "Party added, 01.01.2026")
      tab.type("Note (optional)", "I.A. No. 40")
      tab.click("Save order")
    }
    :cancellation => cancel(tab, "Party added, 01.01.2026")
    :deletion => cancel_and_delete(tab, "Death recorded, 11.03.2024")
    :undo => tab.click("Undo")
    :filing => {
      correct(tab, "Case filed, 20.04.1998")
      tab.type("Case number", "R.C.S. 214/1998")
      tab.click("Save case")
    }
    :new_case => start_case(tab)
    :opened_backup => open_backup_file(tab, old_backup)
    :draft => check_draft(tab, "Notice to D7.")
  }
}

// The open case's orders and draft.
fn work(tab: BrowserTab) -> (List<Text>, Text) {
  tab.click("Heading and orders")
  orders = tab.texts(css(".case b, .order"))
  tab.click("Check a draft")
  (orders, tab.value("Draft order"))
}

test "after any change, the page says to back up just if a reload would lose it, and then promises nothing" {
  set_time_limit(120s)
  (change, is_full) = (each(Change.all), each(true, false))
  tab = open_tab("/")
  add_defendant(tab, "01.01.2026", 7, "Chandan Rao")
  wait(1m)
  tab.set_storage_full(is_full)
  make(tab, change)

  // Undo says what it did even then, which isn't to call it saved.
  undone = "“Party added”, 01.01.2026, was undone. Redo brings it back."
  expect messages(tab).has(undone) == (change == :undo)
  promises = messages(tab).count(said => said != undone)
  wait(1m)
  (is_warned, shown) = (is_told_to_back_up(tab), work(tab))
  tab.reload()
  is_lost = work(tab) != shown
  expect (is_warned, is_lost and promises > 0) == (is_lost, false)
}

// Cases are kept for decades. This file was saved before there were representatives or closings,
// and has every other kind of order.
const old_backup: [u8] = embed "golden/backup.json"

test "a backup that was made by an earlier version still opens as the same case" {
  backup = json.try_decode<Backup>(old_backup.utf8_lossy())
  expect backup == Backup { case: example_case(), draft: "Notice to D5." }
}
