// Heirs who are pasted into an order with their numbers.
import test_tabs { BrowserTab, css, open_tab }
import ../steps { begin_order, check_draft, correct, pick_party, problem }

with test_tabs

fn heirs_form(party: Str) -> BrowserTab {
  tab = open_tab("/")
  begin_order(tab, "Substitute heirs", "01.03.2027", party)
  tab
}

// The number, name and particulars on each row of the form.
fn heirs(tab: BrowserTab) -> List<Text> {
  tab.texts(css(".person .label")).map(label => {
    "{label}|{tab.value("Name of heir {label}")}|{tab.value("Particulars of heir {label}")}"
  })
}

test "an heir's number is left out of the name, so a draft finds her" {
  tab = heirs_form("D3")
  tab.paste("Name of heir 3(a)", "3(a). Gita Bai, widow\n3(b). Mohan Rao, son")
  expect heirs(tab) == ["3(a)|Gita Bai|widow", "3(b)|Mohan Rao|son"]

  tab.click("Save order")
  expect tab.texts(css(".side-second li"))[8] == "3(a). Gita Bai, widow"
  check_draft(tab, "Gita Bai shall pay.")
  expect tab.is_visible("1 reference checked: 1 is in order.")
}

test "an address goes on with the heir above it" {
  tab = heirs_form("D3")
  tab.paste(
    "Name of heir 3(a)",
    "3(a). Gita Bai,\nw/o late Suresh, aged 60,\nr/o Wadgaon\n3(b). Mohan Rao,\ns/o late Suresh",
  )
  expect heirs(tab)
    == ["3(a)|Gita Bai|w/o late Suresh, aged 60, r/o Wadgaon", "3(b)|Mohan Rao|s/o late Suresh"]
}

test "the number may be whole, its last part or a plain figure" {
  tab = heirs_form("D3")
  tab.paste(
    "Name of heir 3(a)",
    each(
      "(a) Gita Bai\n(b) Mohan Rao",
      "a. Gita Bai\nb. Mohan Rao",
      "3/1. Gita Bai\n3/2. Mohan Rao",
      "3A\tGita Bai\n3B\tMohan Rao",
      "1. Gita Bai\n2. Mohan Rao",
    ),
  )
  expect heirs(tab) == ["3(a)|Gita Bai|", "3(b)|Mohan Rao|"]
}

test "a capital and a full stop is an initial" {
  tab = heirs_form("D3")
  tab.paste("Name of heir 3(a)", "A. Gita Bai\nB. Mohan Rao")
  expect heirs(tab) == ["3(a)|A. Gita Bai|", "3(b)|B. Mohan Rao|"]
}

test "a paste is refused if an heir would get another number" {
  (pasted, quoted, due) = each(
    ("3(a). Gita Bai\n3(c). Mohan Rao", "3(c). Mohan Rao", "3(b)"),
    ("5(a). Gita Bai", "5(a). Gita Bai", "3(a)"),
    ("3. Kamala Deshmukh, through LRs\n3(a). Gita Bai\n3(b). Mohan Rao", "3(a). Gita Bai", "3(b)"),
  )
  tab = heirs_form("D3")
  tab.paste("Name of heir 3(a)", pasted)
  expect problem(tab) == "Nothing was pasted. At “{quoted}”, the number {due} was due."
  expect heirs(tab) == ["3(a)||"]
}

test "the numbers go on from the heirs who are already on record" {
  tab = heirs_form("Vijay")
  tab.paste("Name of heir 2(b)(iii)", "(i) Neha Patil")
  expect problem(tab) == "Nothing was pasted. At “(i) Neha Patil”, the number 2(b)(iii) was due."
  expect heirs(tab) == ["2(b)(iii)||"]

  tab.paste("Name of heir 2(b)(iii)", "(iii) Neha Patil\n2(b)(iv) A. Rohan Patil")
  expect heirs(tab) == ["2(b)(iii)|Neha Patil|", "2(b)(iv)|A. Rohan Patil|"]
  expect problem(tab) == ""
}

test "the party has to be chosen before a number can be checked" {
  tab = heirs_form("")
  tab.paste("Name of heir on line 1", "3(a). Gita Bai")
  expect problem(tab)
    == "Nothing was pasted. Choose the party first, so that “3(a). Gita Bai” can be checked."
  expect tab.value("Name of heir on line 1") == ""

  pick_party(tab, "D3")
  expect problem(tab) == ""
  tab.paste("Name of heir 3(a)", "3(a). Gita Bai")
  expect heirs(tab) == ["3(a)|Gita Bai|"]
}

test "an heir can't be pasted into the form for adding parties" {
  tab = open_tab("/")
  begin_order(tab, "Add a party", "01.03.2027", "")
  tab.paste("Name of defendant 7", "3(a). Gita Bai")
  expect problem(tab)
    == "Nothing was pasted. “3(a). Gita Bai” has an heir's number, and heirs are entered by an order that substitutes them."
  expect tab.value("Name of defendant 7") == ""

  tab.click("Substitute heirs")
  expect problem(tab) == ""
}

test "a refused paste hides what saving said, and another kind of order clears both" {
  tab = open_tab("/")
  begin_order(tab, "Substitute heirs", "01.02.2025", "D3")
  tab.click("Save order")
  no_heir = "Enter at least one heir, or choose a party who's already on record."
  expect problem(tab) == no_heir
  tab.paste("Name of heir 3(a)", "3(b). Gita Bai")
  expect problem(tab) == "Nothing was pasted. At “3(b). Gita Bai”, the number 3(a) was due."
  tab.paste("Name of heir 3(a)", "3(a). Gita Bai")
  expect problem(tab) == no_heir

  tab.paste("Name of heir 3(a)", "3(b). Gita Bai")
  expect problem(tab).starts_with("Nothing was pasted.")
  tab.click("Record a death")
  expect problem(tab) == ""
}

test "a paste over a whole name is checked too, when an order is corrected" {
  tab = open_tab("/")
  correct(tab, "Heirs substituted, 10.06.2004")
  tab.press_in("Name of heir 2(b)", "ctrl+a")
  tab.paste("Name of heir 2(b)", "2(c). Vijayrao Patil")
  expect problem(tab) == "Nothing was pasted. At “2(c). Vijayrao Patil”, the number 2(b) was due."
  expect heirs(tab)[1] == "2(b)|Vijay Patil|son, r/o Wadgaon"

  tab.paste("Name of heir 2(b)", "2(b). Vijayrao Patil (aged 40)")
  expect heirs(tab)[1] == "2(b)|Vijayrao Patil|son, r/o Wadgaon (aged 40)"
}
