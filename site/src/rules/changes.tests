import ./drawn_cases { Pick, Story, date_in, last_year }
import ./fixtures { cancel, entrants, restore }

type Deed = entry | correction | cancelling | restoring | deletion

// Makes the change to the order at `at`, if the register allows it.
fn changed(before: Case, deed: Deed, at: Size) -> Case? {
  var case = copy before
  order = before.register.orders[at]
  if deed is :restoring | :deletion and not order.is_cancelled { return none }
  if deed == :cancelling and order.is_cancelled { return none }
  {
    match deed {
      :entry => case.register.record(date_in(last_year), :addition, "", entrants(:first, ["Uma"]))
      :correction => case.register.revise(at, Order { ..order, note: "{order.note}." }, [])
      :cancelling => cancel(edit case.register, at)
      :restoring => restore(edit case.register, at)
      :deletion => case.register.delete(at)
    }
  } catch _ {
    return none
  }

  case
}

test "whatever was done, and to whichever order, the messages name just that" (
  story: Story,
  steps: List<(Deed, Pick)>,
) {
  var case = story.drawn().case
  for (deed, pick) in steps {
    at = pick % case.register.orders.size
    after = changed(case, deed, at) else continue
    order = case.register.orders[at]
    subject = if deed == :entry {
      "“Party added”, 15.06.2021,"
    } else {
      "The {deed.name} of “{caption(order.kind())}”, 15.06.{order.date.year},"
    }

    expect undone(case, after).starts_with("{subject} was undone. Redo brings ")
    expect redone(case, after) == "{subject} was redone."
    case = after
  }
}
