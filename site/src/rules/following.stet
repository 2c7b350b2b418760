// A numbered reference to someone who has died takes in their representatives, as it does the heirs
// beneath their number.
import ./heading { Line }
import ./number { Number }
import ./reference { Reference }

// Whether the reference includes the party, or they're one of those `followed` or beneath one.
pub fn reaches(reference: Reference, followed: [Number], party: Number) -> Bool {
  claim result == (reference.includes(party) or any it in followed { party.is_within(it) })

  reference.includes(party) or is_within_any(party, followed)
}

fn is_within_any(party: Number, numbers: [Number]) -> Bool {
  numbers.any(it => party.is_within(it))
}

// The representatives whom a reference takes in, through any number of deaths. `lines` is the
// heading on the date.
pub fn follow(reference: Reference, lines: [Line]) -> List<Number> {
  claim are_followed(result, reference, lines)

  var followed = List<Number>()
  if reference.form != :numbered { return followed }

  // Each dead party is taken up once, as soon as the reference is known to reach them.
  var waiting = lines.filter(line => line.history.any(step => not step.representatives.is_empty()))
  var reached = waiting.filter(line => reference.includes(line.number))
  waiting.retain(line => not reference.includes(line.number))
  while not reached.is_empty() {
    invariant every line in reached {
      lines.has(line) and reaches(reference, followed, line.number)
    }

    invariant every line in waiting {
      lines.has(line) and not reaches(reference, followed, line.number)
    }

    invariant every line in lines {
      reached.has(line)
        or waiting.has(line)
        or every party in line.representatives() { followed.has(party) }
    }

    // Nobody is followed whom the reference doesn't reach.
    invariant are_reached(followed, reference, lines)

    named = reached.flat_map(line => line.representatives())
    prove every line in reached {
      every party in line.representatives() { named.has(party) }
    }

    reached = waiting.filter(line => is_within_any(line.number, named))
    waiting.retain(line => not is_within_any(line.number, named))
    spec before = followed
    followed += named
    proof stay_reached(before, named, reference, lines)
  }

  followed
}

// Whether they're the representatives of everyone whom a numbered reference reaches, and nobody
// else.
pub spec fn are_followed(followed: [Number], reference: Reference, lines: [Line]) -> Bool {
  if reference.form != :numbered { return followed.is_empty() }
  are_reached(followed, reference, lines) and every line in lines {
    if reaches(reference, followed, line.number) {
      every party in line.representatives() { followed.has(party) }
    }
  }
}

// Each has to be reached through those before it, so that none can vouch for itself.
spec fn are_reached(followed: [Number], reference: Reference, lines: [Line]) -> Bool {
  every i, party in followed {
    any line in lines {
      line.representatives().has(party) and reaches(reference, followed[..i], line.number)
    }
  }
}

proof fn stay_reached(followed: [Number], named: [Number], reference: Reference, lines: [Line]) {
  require followed.size + named.size <= Size.max_items() and are_reached(followed, reference, lines)
  require every party in named {
    any line in lines {
      line.representatives().has(party) and reaches(reference, followed, line.number)
    }
  }

  claim are_reached(followed + named, reference, lines)
}

// The harm to prevent: someone being flagged just because they're a representative.
pub proof fn only_the_dead_are_followed(followed: [Number], reference: Reference, lines: [Line]) {
  require are_followed(followed, reference, lines)

  claim followed.is_empty()
    or any line in lines { reference.includes(line.number) and line.is_gone() }

  if not followed.is_empty() {
    prove any line in lines {
      line.representatives().has(followed[0]) and reaches(reference, followed[..0], line.number)
    }
  }
}
