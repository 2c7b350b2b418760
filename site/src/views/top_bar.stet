// The page's name, and the commands for the whole case.
import icons { Icon }
import ../desk

pub view TopBar() {
  <header class="top-bar">
    <img src="/icon.svg" alt="" width="36" height="36"/>
    <hgroup>
      <h1>"Amended List of Parties"</h1>
      <p class="wide-only">
        "Stable numbers, a heading for any date, and a check on every reference"
      </p>
    </hgroup>
    <button
      class="ghost icon"
      aria-label="Undo"
      data-tip="Undo"
      disabled={not desk.can_undo}
      on.click={desk.undo_change()}
    >
      <Icon name={icons.undo_2}/>
    </button>
    <button
      class="ghost icon"
      aria-label="Redo"
      data-tip="Redo"
      disabled={not desk.can_redo}
      on.click={desk.redo_change()}
    >
      <Icon name={icons.redo_2}/>
    </button>
  </header>
}
