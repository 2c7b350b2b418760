// The draft order of each case, and the check of the one that's open.
import storage
import ./calendar
import ./desk
import ./review/review { Review, review }
import ./rules/example { example_case, example_draft }

// Drafts are kept apart from the cases, so that typing doesn't rewrite every register.
live drafts = storage.slot("drafts", Map.of([example_draft], it => (desk.example_id, Text(it))))

pub live draft: Text = @drafts.value.get(desk.open_id) else ""
pub live checked: Review? = desk.case.map(case => review(case, calendar.as_on, @draft))

pub fn set_draft(text: Str) {
  id = desk.open_id
  @drafts.change(it => it[id] = text)
}

pub fn add_example() {
  desk.add(example_case())
  set_draft(example_draft)
}

pub fn remove_with_case(id: Int) {
  desk.remove(id)
  @drafts.change(it => it.retain((other, _) => other != id))
}
