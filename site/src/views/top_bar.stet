// The page's name, and the commands for the whole case.
import icons { Icon }
import widgets/dialog
import ../desk
import ./case_list { CaseList }

pub view TopBar(on.new) {
  var is_choosing = false

  fn start_case() {
    @is_choosing = false
    on.new()
  }

  <header class="top-bar">
    <img src="/icon.svg" alt="" width="36" height="36"/>
    <hgroup>
      <h1>"Amended List of Parties"</h1>
      <p class="wide-only">
        "Stable numbers, a heading for any date, and a check on every reference"
      </p>
    </hgroup>
    <button
      class="ghost icon"
      aria-label="Undo"
      data-tip="Undo"
      disabled={not desk.can_undo}
      on.click={desk.retrace(:undo)}
    >
      <Icon name={icons.undo_2}/>
    </button>
    <button
      class="ghost icon"
      aria-label="Redo"
      data-tip="Redo"
      disabled={not desk.can_redo}
      on.click={desk.retrace(:redo)}
    >
      <Icon name={icons.redo_2}/>
    </button>
    <button on.click={@is_choosing = true}><Icon name={icons.folder_open}/>"Cases"</button>
    <button on.click={start_case()}><Icon name={icons.file_plus}/>"New case"</button>
  </header>
  if @is_choosing {
    <dialog.Dialog class="cases" aria-label="Your cases" on.close={@is_choosing = false}>
      <header class="bar">
        <h2>"Your cases"</h2>
        <button class="ghost icon" aria-label="Close" on.click={@is_choosing = false}>
          <Icon name={icons.x}/>
        </button>
      </header>
      <CaseList on.open={@is_choosing = false} on.new={start_case()}/>
    </dialog.Dialog>
  }
}
