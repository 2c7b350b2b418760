// The frame that the page's forms share.
import router
import widgets/dialog

// A click outside does nothing, and Escape or a reload asks first if anything would be lost.
pub view FormDialog(
  title: Str,
  accept: Str,
  problem: Text?,
  is_changed: Bool,
  children: view(),
  on.save,
  on.close,
) {
  task guard_the_page {
    run while is_changed

    await router.ask_before_leaving("Discard what you've typed?")
  }

  action leave() {
    skip if running

    if is_changed {
      is_sure = await dialog.confirm(
        "Discard what you've typed?",
        accept: "Discard",
        decline: "Keep typing",
        is_destructive: true,
      )
      if not is_sure { return }
    }

    await on.close()
  }

  <dialog.AlertDialog class="form-dialog" aria-label={title} on.close={leave()}>
    <form on.submit={on.save()}>
      <h2>{title}</h2>
      children()
      <footer>
        if problem is some(text) { <p class="alert danger" role="alert">{text}</p> }
        <button type="button" on.click={leave()}>"Close"</button>
        <button class="primary">{accept}</button>
      </footer>
    </form>
  </dialog.AlertDialog>
}
