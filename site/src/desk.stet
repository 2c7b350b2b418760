// The case that's open, which is saved in the browser.
import json { Json }
import storage
import extra/undo
import ./forms/people { Problem }
import ./rules/case { Case }
import ./rules/example { example_case }

data Shelf { case: Case }
Shelf is Json

// Undo would erase what another tab has entered, so a change there ends the history.
live shelf = storage.slot(
  "cases",
  Shelf { case: example_case() },
  area: :unsent,
  on.outside_change: @history.clear(),
)

var history = undo.History<Case>.new(max_steps: 100)

pub live case = @shelf.value.case
pub live can_undo = @history.can_undo()
pub live can_redo = @history.can_redo()

pub fn change(make_change: pure fn(edit Case) fails Problem) {
  before = @shelf.change(it => {
    was = copy it.case
    make_change(edit it.case)
    was
  })

  if before != @case { @history.record(before) }
}

pub fn undo_change() {
  var restored = copy @case
  if @history.undo(edit restored) { @shelf.change(it => it.case = copy restored) }
}

pub fn redo_change() {
  var restored = copy @case
  if @history.redo(edit restored) { @shelf.change(it => it.case = copy restored) }
}
