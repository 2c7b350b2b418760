import ../rules/example { example_case }
import ../rules/fixtures { day }
import ./case_form { CaseForm }

table Style | before: Str | after: Str {
  stop      | ""          | ". "
  tight     | ""          | "."
  bracket   | ""          | ") "
  enclosed  | "("         | ") "
  padded    | " 0"        | ".\t"
  tab       | ""          | "\t"
  indented  | "\t"        | "\t"
}

table Branch | text: Str {
  letter     | "(a)"
  spaced     | " (b)(ii)"
  closed     | "A"
  slash      | "/1"
}

table Address | text: Str {
  missing     | ""
  village     | "r/o Wadgaon"
  street      | "12 Temple Road"
  door        | "12/1, Temple Road"
  flat        | "2-B Temple Road"
  pin         | "411001."
}

// Most lines have the right number, or hardly any list would be accepted.
type Slip = Int where 0 <= it <= 40

data Written { style: Style, address: Address, slip: Slip, branch: Branch }

fn Written.serial(self, due: Int) -> Int {
  match @slip {
    37 => due - 1
    38 => due + 1
    39 => due + 1000
    else => due
  }
}

fn Written.is_heir(self) -> Bool { @slip == 40 }

fn Written.line(self, due: Int) -> Text {
  branch = if @is_heir() { @branch.text } else { "" }
  "{@style.before}{@serial(due)}{branch}{@style.after}Person {due}"
}

type Pasted = List<Written> where 1 <= it.size <= 5
type Typed = Int where 0 <= it <= 2

// The example has six defendants and its numbers are fixed, so anyone left out of it begins at 7.
fn form_with(typed: Typed, is_correction: Bool) -> CaseForm {
  var form = CaseForm.correcting(example_case())
  if not is_correction {
    form = CaseForm { ..form, second: [], original: none, first: [Row { id: 0, name: "Asha" }] }
  }

  for _ in 0..typed {
    form.second.push(Row { id: unused_id(form.second), name: "Typed" })
  }

  form.second.push(Row { id: unused_id(form.second) })
  form
}

test "whoever is pasted into the original list gets the number beside them, or nobody is" (
  list: Pasted,
  typed: Typed,
  is_correction: Bool,
) {
  var form = form_with(typed, is_correction), pasted = "", wrong = List<Text>()
  first = typed + if is_correction { 7 } else { 1 }
  for at, written in list {
    line = written.line(first + at)
    pasted.add("{line}\r\n{written.address.text}\r\n")
    if written.is_heir() or written.serial(first + at) != first + at { wrong.push(tidy(line)) }
  }

  form.second = with_pasted(form.second, form.second.size - 1, pasted) else {
    expect not wrong.is_empty()
    return
  }

  expect wrong.is_empty()
  saved = form.read(day("2027-03-01")).register.orders[0].newcomers
  for at, written in list {
    party = saved[saved.size - list.size + at]
    expect party.number.label() == "{first + at}"
    expect party.person.name.starts_with("Person {first + at}")
  }
}
