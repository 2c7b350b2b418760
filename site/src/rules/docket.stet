// Puts a case's orders into words.
import ./case { Case }
import ./english { capitalized, listed }
import ./memo { ground_label, protector }
import ./number { Side }
import ./order { Kind, Order }
import ./original { Original }

pub data Item { original: Original, summary: Text }

pub table caption(kind: Kind) -> Str {
  :filing       => "Case filed"
  :addition     => "Party added"
  :substitution => "Heirs substituted"
  :death        => "Death recorded"
  :striking_out => "Party struck out"
  :guardianship => "Guardian appointed"
  :majority     => "Minor declared major"
  :closing      => "Closed without heirs"
}

// The orders by date, whichever was typed first.
pub fn docket(case: Case) -> List<Item> {
  var items = List<Item>()
  for at, order in case.register.orders {
    items.push(Item {
      original: Original(case.register, at),
      summary: capitalized(summary(case, order)),
    })
  }

  items.sorted_by(item => item.original.order.date)
}

fn summary(case: Case, order: Order) -> Text {
  match order.act {
    :filing => Side.all.map(side => head_count(case, order, side)).join(" against ")
    :addition => listed(order.numbers().map(number => case.identify(number)))
    :substitution(deceased, _) => {
      heirs = order.newcomers.map(heir => "{heir.number.label()} {heir.person.name}")
      named = order.representatives
        .sorted_by(number => number.sort_key())
        .map(number => case.identify(number))
      var parts: List<Text> = if heirs.is_empty() { [] } else { ["by {listed(heirs)}"] }
      if not named.is_empty() { parts.push("by {listed(named)}, already on record") }
      "{case.identify(deceased)}, {parts.join(", and ")}"
    }
    :guardianship(minor, guardian) =>
      "{guardian}, as {protector(minor.side)} of {case.identify(minor)}"
    :closing(party, _, ground) => "{case.identify(party)}: {ground_label(ground).lower_ascii()}"
    :death(party, _) | :striking_out(party) | :majority(party) => case.identify(party)
  }
}

fn head_count(case: Case, order: Order, side: Side) -> Text {
  title = case.proceeding.title(side)
  order.newcomers.count(party => party.number.side == side).with_noun(title, "{title}s")
}
