// A made-up partition suit, which a first visit opens with.
import time { Date }
import ./case { Case }
import ./number { Number, Place, Side }
import ./order { Act, Capacity, Entrant, Person }
import ./register { Register }

pub const example_draft = """
  ORDER ON I.A. No. 31

  1. Plaintiff No. 2 applies for a commissioner to measure Gat No. 88. He relies on the village map, Ex. P1, and on the sale deed, Ex. D2.

  2. Defendants 1 and 3 have no objection. The 4th defendant has filed no reply, and Yusuf Shaikh claims to have bought two acres of the land.

  3. The application is allowed. Defendants two to five shall give the commissioner access to the land on 15 days' notice.

  4. Plaintiff Nos. 1(a) and (b) shall deposit Rs. 15,000 towards the commissioner's fee. Issue notice to D6 and D7.

  5. The defendants may file objections to the report within 30 days.
  """

pub fn example_case() -> Case {
  Case {
    court: "In the Court of the Civil Judge, Senior Division, Devgaon",
    case_number: "Regular Civil Suit No. 214 of 1998",
    proceeding: :suit,
    register: example_register() catch _ { panic("the example breaks the register's rules") },
  }
}

fn example_register() -> Register {
  var register = Register.file(on("1998-04-20"), [
    person(:first, "Savitribai Jadhav", "w/o Ganpat Jadhav, r/o Devgaon"),
    person(:first, "Mahadev Patil", "s/o Tukaram Patil, r/o Wadgaon"),
    person(:second, "Shankar Patil", "s/o Tukaram Patil, r/o Wadgaon"),
    person(:second, "Ramrao Patil", "s/o Tukaram Patil, r/o Wadgaon"),
    person(:second, "Kamala Deshmukh", "w/o Baburao Deshmukh, r/o Nimbhore"),
    person(:second, "The Tahsildar", "Devgaon taluka"),
    person(:second, "Yusuf Shaikh", "s/o Karim Shaikh, r/o Wadgaon"),
  ])

  register.record(on("2001-07-16"), :addition, "Mortgagee of Gat No. 88", [
    person(:second, "Devgaon Farmers' Co-operative Bank", "through its manager"),
  ])
  register.record(on("2004-06-10"), :substitution(defendant(2), on("2004-03-21")), "I.A. No. 7", [
    person(:second, "Parvati Patil", "widow, r/o Wadgaon"),
    person(:second, "Vijay Patil", "son, r/o Wadgaon"),
    person(:second, "Anil Patil", "son, r/o Wadgaon", capacity: :minor("")),
  ])
  register.record(on("2004-08-02"), :guardianship(defendant(2).heir(3), "Parvati Patil"), "", [])
  register.record(on("2008-11-19"), :striking_out(defendant(4)), "Not a necessary party", [])
  register.record(on("2012-02-06"), :majority(defendant(2).heir(3)), "", [])
  first_plaintiff = Number { side: :first, serial: 1 }
  register.record(
    on("2015-09-14"),
    :substitution(first_plaintiff, on("2015-07-02")),
    "I.A. No. 19",
    [
      person(:first, "Sunanda Kale", "daughter, r/o Devgaon"),
      person(:first, "Prakash Jadhav", "son, r/o Devgaon"),
    ],
  )
  register.record(
    on("2021-10-04"),
    :substitution(defendant(2).heir(2), on("2021-05-08")),
    "I.A. No. 26",
    [
      person(:second, "Rekha Patil", "widow, r/o Wadgaon"),
      person(:second, "Aarav Patil", "son, r/o Wadgaon", capacity: :minor("")),
    ],
  )
  register.record(on("2024-03-11"), :death(defendant(5), on("2024-01-27")), "On counsel's memo", [])
  register
}

fn on(date: Str) -> Date { Date.parse(date) else panic("the example has a bad date") }

fn defendant(serial: Place) -> Number { Number { side: :second, serial } }

fn person(side: Side, name: Str, particulars: Str, capacity: Capacity = :adult) -> Entrant {
  Entrant { side, person: Person { name, particulars, capacity } }
}
