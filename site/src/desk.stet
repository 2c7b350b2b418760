// The case that's open, which is saved in the browser.
import json { Json }
import storage
import ./forms/people { Problem }
import ./rules/case { Case }
import ./rules/example { example_case }

data Shelf { case: Case }
Shelf is Json

live shelf = storage.slot("cases", Shelf { case: example_case() }, area: :unsent)

pub live case = @shelf.value.case

pub fn change(make_change: pure fn(edit Case) fails Problem) {
  @shelf.change(it => make_change(edit it.case))
}
