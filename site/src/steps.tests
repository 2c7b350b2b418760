// Steps and questions that the page tests share. Their clock begins on 1 March 2027.
import test_tabs { BrowserTab, css }

pub fn defendants(tab: BrowserTab) -> List<Text> { tab.texts(css(".side-second .label")) }

// The numbers on both sides of those who are `deceased`, or `struck_out`.
pub fn marked(tab: BrowserTab, standing: Str) -> List<Text> {
  tab.texts(css(".paper [data-standing={standing}] .label"))
}

pub fn look_at(tab: BrowserTab, date: Str) {
  tab.type("As on", date)
  tab.press("enter")
}

pub fn pick_party(tab: BrowserTab, typed: Str) {
  tab.type("Party", typed)
  tab.press("enter")
}

// Opens the form for an order and begins to fill it. `party` is blank for an addition.
pub fn begin_order(tab: BrowserTab, kind: Str, date: Str, party: Str) {
  tab.click("Record an order")
  tab.click(kind)
  tab.type("Date of the order", date)
  if not party.is_empty() { pick_party(tab, party) }
}

pub fn add_defendant(tab: BrowserTab, date: Str, number: Int, name: Str) {
  begin_order(tab, "Add a party", date, "")
  tab.type("Name of defendant {number}", name)
  tab.click("Save order")
}

// Opens the form that corrects an order, given as in "Case filed, 20.04.1998".
pub fn correct(tab: BrowserTab, order: Str) {
  tab.click("Change: {order}")
  tab.click("Correct…")
}

// These take an order in the same way.
pub fn cancel(tab: BrowserTab, order: Str) {
  tab.click("Change: {order}")
  tab.click("Cancel this order")
}

pub fn restore(tab: BrowserTab, order: Str) {
  tab.click("Change: {order}")
  tab.click("Restore")
}

pub fn ask_to_delete(tab: BrowserTab, order: Str) {
  tab.click("Change: {order}")
  tab.click("Delete…")
}

pub fn cancel_and_delete(tab: BrowserTab, order: Str) {
  cancel(tab, order)
  ask_to_delete(tab, order)
  tab.click("Delete")
}

pub fn check_draft(tab: BrowserTab, draft: Str) {
  tab.click("Check a draft")
  tab.type("Draft order", draft)
}

pub fn open_backup_file(tab: BrowserTab, contents: [u8]) {
  tab.add_file("case.json", "application/json", contents)
  tab.click("Cases")
  tab.type(css("input[type=file]"), "case.json")
}

// Each toast's words, without its button to dismiss it.
pub fn messages(tab: BrowserTab) -> List<Text> {
  tab.texts(css(".toast")).map(said => copy said.trim_suffix(" ×"))
}

// The words of the question that's waiting for an answer, if there is one.
pub fn question(tab: BrowserTab) -> List<Text> { tab.texts(css("dialog.confirm p")) }

pub fn problem(tab: BrowserTab) -> Text { tab.texts(css("form [role=alert]")).join("") }

// Asha against Bhim and Chandan, filed in 2010.
pub fn start_case(tab: BrowserTab) {
  tab.click("New case")
  tab.type("Case number", "O.S. 5/2010")
  tab.type("Date of filing", "1.2.2010")
  tab.type("Name of plaintiff 1", "Asha")
  tab.type("Name of defendant 1", "Bhim")
  tab.click("Another defendant")
  tab.type("Name of defendant 2", "Chandan")
  tab.click("Save case")
}

pub fn pick_representative(tab: BrowserTab, typed: Str) {
  tab.type("Parties already on record", typed)
  tab.press("enter")
}

// Names 2(c) and 2(b)(i) for defendant 2(a) of the example.
pub fn represent_parvati(tab: BrowserTab) {
  begin_order(tab, "Substitute heirs", "01.02.2025", "Parvati")
  tab.type("Date of death (optional)", "10.01.2025")
  pick_representative(tab, "D2(c)")
  pick_representative(tab, "Rekha")
  tab.click("Save order")
}

pub fn close_yusuf(tab: BrowserTab) {
  begin_order(tab, "Close without heirs", "01.02.2025", "Yusuf")
  tab.click("Abated")
  tab.click("Save order")
}

// What's outstanding, as far as each one's number.
pub fn outstanding(tab: BrowserTab) -> List<Text> {
  tab.texts(css(".loose-ends p")).map(it => copy it.cut(',').0)
}
