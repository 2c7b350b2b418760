import ../output/documents { heading_paragraphs, plain_text }
import ./drawn_cases { Drawn, Story, date_in, last_year, long_line }
import ./example { example_case }
import ./fixtures { day, defendant, plain_suit, plaintiff, substitute }

fn example_text(date: Str) -> Text {
  plain_text(heading_paragraphs(memo_on(example_case(), day(date))))
}

test "the example's heading after its last order" {
  expect example_text("2025-01-01") == """
    IN THE COURT OF THE CIVIL JUDGE, SENIOR DIVISION, DEVGAON
    Regular Civil Suit No. 214 of 1998
    AMENDED MEMO OF PARTIES
    As on 01.01.2025
    1. Savitribai Jadhav, w/o Ganpat Jadhav, r/o Devgaon
        (Died on 02.07.2015; legal representatives substituted by order dated 14.09.2015)
        1(a). Sunanda Kale, daughter, r/o Devgaon
        1(b). Prakash Jadhav, son, r/o Devgaon
    2. Mahadev Patil, s/o Tukaram Patil, r/o Wadgaon
    ... Plaintiffs
    Versus
    1. Shankar Patil, s/o Tukaram Patil, r/o Wadgaon
    2. Ramrao Patil, s/o Tukaram Patil, r/o Wadgaon
        (Died on 21.03.2004; legal representatives substituted by order dated 10.06.2004)
        2(a). Parvati Patil, widow, r/o Wadgaon
        2(b). Vijay Patil, son, r/o Wadgaon
            (Died on 08.05.2021; legal representatives substituted by order dated 04.10.2021)
            2(b)(i). Rekha Patil, widow, r/o Wadgaon
            2(b)(ii). Aarav Patil, son, r/o Wadgaon, minor
        2(c). Anil Patil, son, r/o Wadgaon
            (Declared major by order dated 06.02.2012)
    3. Kamala Deshmukh, w/o Baburao Deshmukh, r/o Nimbhore
    4. The Tahsildar, Devgaon taluka
        (Struck out by order dated 19.11.2008)
    5. Yusuf Shaikh, s/o Karim Shaikh, r/o Wadgaon
        (Died on 27.01.2024; death recorded by order dated 11.03.2024)
    6. Devgaon Farmers' Co-operative Bank, through its manager
        (Added by order dated 16.07.2001)
    ... Defendants

    """
}

test "a heading isn't called amended until an order amends it" {
  expect memo_on(example_case(), day("2001-07-15")).title == "Memo of parties"
  expect memo_on(example_case(), day("2001-07-16")).title == "Amended memo of parties"
}

test "a minor is shown with their guardian" {
  text = example_text("2005-01-01")
  expect text.contains(
    "Anil Patil, son, r/o Wadgaon, minor, through guardian ad litem Parvati Patil\n"
  )
  expect text.contains("(Guardian ad litem appointed by order dated 02.08.2004)")
}

test "an heir who comes later has a date of their own" {
  var register = plain_suit()
  substitute(edit register, "2001-01-01", defendant(1), ["G"])
  substitute(edit register, "2002-02-02", defendant(1), ["H"])
  case = Case { court: "", case_number: "", proceeding: :appeal, register }
  blocks = memo_on(case, day("2003-01-01")).blocks
  expect blocks.map(block => block.title) == ["Appellant", "Respondents"]
  expect blocks[1].entries[..3].map(entry => entry.remarks.join("|")) == [
    "Since deceased; legal representatives substituted by order dated 01.01.2001",
    "",
    "Brought on record by order dated 02.02.2002",
  ]
}

test "a minor plaintiff has a next friend" {
  var case = example_case()
  case.register.record(
    day("2016-01-01"),
    :guardianship(plaintiff(1, branch: [2]), "Sunanda"),
    "",
    [],
  )
  entry = memo_on(case, day("2016-01-01")).blocks[0].entries[2]
  expect entry.wording() == "Prakash Jadhav, son, r/o Devgaon, minor, through next friend Sunanda"
  expect entry.remarks == ["Next friend appointed by order dated 01.01.2016"]
}

// Each party's line of the heading that's copied, and whether a remark says that they're gone.
fn typed_lines(drawn: Drawn, year: Int) -> List<(Text, Bool)> {
  var found = List<(Text, Bool)>()
  for line in plain_text(heading_paragraphs(memo_on(drawn.case, date_in(year)))).lines() {
    if line.trim().starts_with("(Since deceased") or line.trim().starts_with("(Struck out") {
      found[found.size - 1].1 = true
    } else if line == "Versus" or line.trim()[0].is_digit() {
      found.push((line, false))
    }
  }

  found
}

fn expected_lines(drawn: Drawn, year: Int, side: Side) -> List<(Text, Bool)> {
  drawn.members.filter(it => it.side == side and it.is_listed(year)).map(it => {
    ("{"    ".repeat(it.path.size - 1)}{it.label()}. {it.name}", it.is_gone(year))
  })
}

fn expect_every_heading(drawn: Drawn) {
  for year in 0..=last_year {
    expect typed_lines(drawn, year)
      == expected_lines(drawn, year, :first)
        + [("Versus", false)]
        + expected_lines(drawn, year, :second)
  }
}

test "any case's heading agrees with a plain list of its people, on every date" (story: Story) {
  expect_every_heading(story.drawn())
}

test "five generations of heirs are all in the heading" { expect_every_heading(long_line()) }
