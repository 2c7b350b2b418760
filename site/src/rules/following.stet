// A numbered reference to someone who has died takes in their representatives, as it does the heirs
// beneath their number.
import ./heading { Line }
import ./number { Number }
import ./reference { Reference }

// Whether the reference includes the party, or they're one of those `followed` or beneath one.
pub fn reaches(reference: Reference, followed: [Number], party: Number) -> Bool {
  reference.includes(party) or followed.any(it => party.is_within(it))
}

// The representatives whom a reference takes in, through any number of deaths. `lines` is the
// heading on the date.
pub fn follow(reference: Reference, lines: [Line]) -> List<Number> {
  claim are_followed(result, reference, lines)

  var followed = List<Number>()
  if reference.form != :numbered { return followed }

  // Each dead party is taken up once, as soon as the reference is known to reach them.
  var waiting = lines.filter(line => not line.representatives().is_empty())
  var reached = waiting.filter(line => reference.includes(line.number))
  waiting.retain(line => not reference.includes(line.number))
  while reached.pop() is some(line) {
    for party in line.representatives() {
      followed.push(party)
      reached += waiting.filter(other => other.number.is_within(party))
      waiting.retain(other => not other.number.is_within(party))
    }
  }

  followed
}

// Whether they're the representatives of everyone whom a numbered reference reaches, and nobody
// else. Each has to be reached through those before, so none can vouch for itself.
pub spec fn are_followed(followed: [Number], reference: Reference, lines: [Line]) -> Bool {
  if reference.form != :numbered { return followed.is_empty() }
  (every line in lines {
    if reaches(reference, followed, line.number) {
      every party in line.representatives() { followed.has(party) }
    }
  })
    and every i, party in followed {
      any line in lines {
        line.representatives().has(party) and reaches(reference, followed[..i], line.number)
      }
    }
}
