// The lines of a form on which people are entered, as they are while half typed.
import unicode
import ../rules/number { Number }
import ../rules/order { Name, Party, Person }

// A sentence that tells the typist what to put right.
pub data Problem { text: Text }

// `number` is there if the person already has one, and then the row can't be removed.
pub data Row {
  key id: Int,
  number: Number? = none,
  name: Text = "",
  particulars: Text = "",
  is_minor: Bool = false,
  guardian: Text = "",
}

pub fn rows_of(parties: [Party]) -> List<Row> {
  var rows = List<Row>()
  for id, party in parties {
    guardian = if party.person.capacity is :minor(name) { name } else { "" }
    rows.push(Row {
      id,
      number: party.number,
      name: party.person.name,
      particulars: party.person.particulars,
      is_minor: party.person.capacity != :adult,
      guardian,
    })
  }

  rows
}

pub fn unused_id(rows: [Row]) -> Int { (rows.map(row => row.id).max() else 0) + 1 }

// The number that each row has or will get, given the next one that's free.
pub fn row_numbers(rows: [Row], next: Number?) -> List<Number?> {
  var found = List<Number?>(), free = next
  for row in rows {
    if row.number is not none {
      found.push(row.number)
    } else {
      found.push(free)
      free = free?.following()
    }
  }

  found
}

pub fn labels(rows: [Row], next: Number?) -> List<Text> {
  row_numbers(rows, next).map(number => number?.label() else "")
}

// Those who have numbers, and those who are to get them.
pub data People { numbered: List<Party> = [], unnumbered: List<Person> = [] }

// Blank rows at the end are ignored. One in the middle is refused, since skipping it would give
// those below it other numbers than the form showed.
pub fn read_rows(rows: [Row], noun: Str) -> People {
  last = rows.find_last_where(row => not row.is_blank())
    else fail Problem { text: "Enter at least one {noun}." }
  var people = People {}
  for at, row in rows[..last + 1] {
    person = row.person()
      else fail Problem { text: "Enter the name of the {noun} on line {at + 1}." }
    if row.number is some(number) {
      people.numbered.push(Party { number, person })
    } else {
      people.unnumbered.push(person)
    }
  }

  people
}

pub fn Row.is_blank(self) -> Bool {
  @number is none and not @is_minor and tidy(@name).is_empty() and tidy(@particulars).is_empty()
}

fn Row.person(self) -> Person? {
  Person {
    name: try Name.of(tidy(@name)),
    particulars: tidy(@particulars),
    capacity: if @is_minor { :minor(tidy(@guardian)) } else { :adult },
  }
}

pub fn tidy(typed: Str) -> Text { unicode.words(typed).join(" ") }

test "a blank row is ignored at the end, and refused in the middle" {
  (blank, filled) = (Row { id: 1, name: "\u{a0}" }, Row { id: 2, name: " Ram  Lal " })
  expect read_rows([filled, blank], "heir").unnumbered == [Person { name: "Ram Lal" }]
  expect read_rows([blank, filled], "heir") fails Problem {
    text: "Enter the name of the heir on line 1.",
  }

  expect read_rows([blank], "heir") fails Problem { text: "Enter at least one heir." }
}
