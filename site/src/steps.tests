// Steps and questions that the page tests share. Their clock begins on 1 March 2027.
import test_tabs { BrowserTab, css }

pub fn defendants(tab: BrowserTab) -> List<Text> { tab.texts(css(".side-second .label")) }

// The numbers on both sides of those who are `deceased`, or `struck_out`.
pub fn marked(tab: BrowserTab, standing: Str) -> List<Text> {
  tab.texts(css(".paper [data-standing={standing}] .label"))
}

pub fn look_at(tab: BrowserTab, date: Str) {
  tab.type("As on", date)
  tab.press("enter")
}
