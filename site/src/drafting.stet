// The draft order of each case, and the check of the one that's open.
import json { Json }
import storage
import ./calendar
import ./desk
import ./review/review { Review, review }
import ./rules/case { Case }
import ./rules/example { example_draft }

data Drafts { by_case: Map<Int, Text> }
Drafts is Json

// Drafts are kept apart from the cases, so that typing doesn't rewrite every register.
live drafts = storage.slot("drafts", first_drafts(), shows_notice: false)

pub live draft = draft_of(desk.open_id)
pub live is_unsaved = @drafts.has_failed
pub live checked: Review? = desk.case.map(case => review(case, calendar.as_on, @draft))

fn first_drafts() -> Drafts {
  var by_case = Map<Int, Text>()
  by_case[desk.example_id] = example_draft
  Drafts { by_case }
}

pub fn draft_of(id: Int) -> Text { @drafts.value.by_case.get(id) else "" }

pub fn set_draft(text: Str) {
  id = desk.open_id
  @drafts.change(it => it.by_case[id] = text)
}

pub fn add_with_draft(case: Case, text: Str) {
  desk.add(case)
  set_draft(text)
}

pub fn remove_with_case(id: Int) {
  desk.remove(id)
  @drafts.change(it => it.by_case.retain((other, _) => other != id))
}
