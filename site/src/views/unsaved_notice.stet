// Stays in sight for as long as the page has changes that the browser wouldn't store.
import icons { Icon }
import ../backup { download_backup }
import ../desk
import ../drafting

pub view UnsavedNotice() {
  if desk.is_unsaved or drafting.is_unsaved {
    <div class="unsaved">
      <p role="alert">
        <b>"This browser couldn't store your latest changes. "</b>
        "Its storage may be full. Download a backup of each case that you've changed before you close the page."
      </p>
      if desk.case is some(case) {
        <button on.click={download_backup(desk.open_id, case)}>
          <Icon name={icons.download}/>"Download a backup"
        </button>
      }
    </div>
  }
}
