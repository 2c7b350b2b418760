// The typist's cases, which are saved in the browser, and the one that's open.
import json { Json }
import storage
import extra/undo
import widgets/dialog
import widgets/toasts
import ./calendar
import ./forms/people { Problem }
import ./forms/questions { Confirmed, Question, amend }
import ./forms/refusals { changed_elsewhere }
import ./rules/case { Case }
import ./rules/changes { redone, undone }
import ./rules/example { example_case }

pub const example_id = 1

data Shelf { cases: Map<Int, Case>, next_id: Int }
Shelf is Json

// Undo would erase what another tab has entered, so a change there ends the history.
// UnsavedNotice reports a save that fails.
live shelf = storage.slot(
  "cases",
  first_shelf(),
  area: :unsent,
  shows_notice: false,
  on.outside_change: @history.clear(),
)

var history = undo.History<Case>.new(max_steps: 100)

// A tab begins with the case that was opened last, and then goes its own way.
live last_opened = storage.slot("last-opened", example_id)
pub var open_id = @last_opened.value

pub live cases = @shelf.value.cases
pub live case: Case? = @cases.get(@open_id)
pub live is_damaged = @shelf.is_unreadable
pub live is_unsaved = @shelf.has_failed
pub live can_undo = @history.can_undo()
pub live can_redo = @history.can_redo()

fn first_shelf() -> Shelf {
  Shelf { cases: Map.of([example_case()], it => (example_id, it)), next_id: example_id + 1 }
}

pub fn open(id: Int) {
  if id == @open_id { return }
  @open_id = id
  @last_opened.set(id)
  @history.clear()
  calendar.go_to_today()
}

pub fn add(added: Case) {
  open(@shelf.change(it => {
    it.cases[it.next_id] = added
    it.next_id += 1
    it.next_id - 1
  }))
}

pub fn remove(id: Int) {
  @shelf.change(it => it.cases.retain((other, _) => other != id))
  if id == @open_id { @history.clear() }
}

// Asks first if the change would give a party a second date of death, or put another name beside a
// number. It's false if the typist goes back from either question, and then nothing is saved.
pub fn change(make_change: pure fn(edit Case) fails Problem) -> Bool {
  var question = commit(make_change, Confirmed {}) else return true
  loop {
    var confirmed = Confirmed {}
    if question is :dates(asked) {
      if not await ask(question) { return false }
      confirmed.dates = asked.discrepancies
      question = commit(make_change, confirmed) else return true
    }

    if question is :names(asked) {
      if not await ask(question) { return false }
      confirmed.names = asked.renamings
      question = commit(make_change, confirmed) else return true
    }

    // Another tab has changed the case meanwhile. If that has raised the first question about
    // dates, the questions begin again.
    is_new = question is :dates(_) and confirmed.dates.is_empty()
    if not is_new { fail Problem { text: changed_elsewhere } }
  }
}

fn ask(question: Question) -> Bool {
  claim if result { dialog.confirm returned true }

  wording = question.wording()
  await dialog.confirm(
    wording.title,
    detail: wording.detail,
    accept: wording.yes,
    decline: "Go back",
    is_destructive: true,
  )
}

// Saves the change, or else gives the question that has to be answered first.
fn commit(make_change: pure fn(edit Case) fails Problem, confirmed: Confirmed) -> Question? {
  id = @open_id
  before = @shelf.change(it => {
    edit changing = it.cases.get(id) else fail Problem { text: changed_elsewhere }
    was = copy changing
    var amended = copy changing
    make_change(edit amended)
    amend(edit changing, amended, confirmed)
    was
  }) catch Question(question) {
    return question
  }

  if before != @case { @history.record(before) }
  none
}

// Long enough to read a change that wasn't expected.
const message_time = 10s

pub type Direction = undo | redo

// Takes one step through the history of the open case, and says what that did.
pub fn retrace(direction: Direction) {
  current = @case else return
  var restored = copy current
  message = match direction {
    :undo => if @history.undo(edit restored) { undone(restored, current) } else { return }
    :redo => if @history.redo(edit restored) { redone(current, restored) } else { return }
  }

  toasts.show(message, duration: message_time)
  put_back(restored)
}

fn put_back(restored: Case) {
  id = @open_id
  @shelf.change(it => it.cases[id] = restored)
}
