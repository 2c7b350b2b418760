// The parts of a generated list of the example's defendants, of whom 2, 4 and 5 are gone.
import ../review/checking { reviewed }
import ../rules/case { Case }
import ../rules/check { Finding }
import ../rules/example { example_case }

pub table Party | figure: Str | word: Str | ordinal: Str | is_gone: Bool {
  shankar       | "1"         | "one"     | "1st"        | false
  ramrao        | "2"         | "two"     | "second"     | true
  kamala        | "3"         | "three"   | "third"      | false
  tahsildar     | "4"         | "four"    | "4th"        | true
  yusuf         | "5"         | "five"    | "5th"        | true
  bank          | "6"         | "six"     | "sixth"      | false
}

// After a conjunction, a number is a party whatever word follows it.
pub table Link | text: Str         | is_conjunction: Bool {
  plain        | " and "           | true
  sign         | " & "             | true
  either       | " or "            | true
  neither      | " nor "           | true
  serial       | ", and "          | true
  clause       | "; and "          | true
  comma        | ", "              | false
  also         | ", so also "      | false
  together     | " together with " | false
  along        | " along with "    | false
  closed       | " alongwith "     | false
}

// Whether it takes in just these parties, and is in order just if none of them is gone.
pub fn is_about(finding: Finding, parties: [Party]) -> Bool {
  covered = finding.covered.filter(line => line.number.branch.is_empty())
  covered.all(line => line.number.side == :second)
    and covered.map(line => line.number.label())
      == Party.all.filter(party => parties.has(party)).map(party => "{party.figure}")
    and (finding.verdict() == :clear) == parties.all(party => not party.is_gone)
}

// Every way to go on from defendant 3, with `said` in place of what's said of her.
fn sequels(said: Str, link: Link, other: Party) -> List<(Text, List<Party>)> {
  linked = "{if link.text.starts_with(",") { said.trim_suffix(",") } else { said }}{link.text}"
  onwards: List<Party> = Party.all[2..]
  [
    ("Defendants 3{linked}{other.figure}", [:kamala, other]),
    ("Defendant No.3{linked}No.{other.figure}", [:kamala, other]),
    ("Defendants 1 and 3{linked}{other.word}", [:shankar, :kamala, other]),
    ("The 3rd{linked}{other.ordinal} defendants", [:kamala, other]),
    ("Defendants 3{said} to 6", onwards),
    ("Defendant No.3{said} to defendant No.6", onwards),
    ("D3{said} to D6", onwards),
    ("The 3rd defendant{said} to the 6th", onwards),
    ("The 3rd{said} to 6th defendants", onwards),
    ("Defendants 3{said} onwards", onwards),
    ("Defendants 3{said} and others", Party.all),
    ("Defendants 3{said} and ___", Party.all),
    ("Defendants 3{said}\n\nto 6", Party.all),
    ("Defendant 3{said}", [:kamala]),
  ]
}

// Whether the first reference takes in just these of the six, and the next sentence has its own.
fn is_read_as(words: Str, parties: [Party], case: Case) -> Bool {
  found = reviewed("{words} shall pay. Call D1 (in person).", case: case).findings
  six = found[0].covered.filter(line => line.number.serial <= 6)
  is_about(Finding { ..found[0], covered: six }, parties)
    and is_about(found[found.size - 1], [:shankar])
}

// Expects every kind of list to go on after `said`.
pub fn expect_read_past(said: Str, link: Link, other: Party, case: Case = example_case()) {
  for (words, parties) in sequels(said, link, other) {
    expect (words, is_read_as(words, parties, case)) == (words, true)
  }
}
