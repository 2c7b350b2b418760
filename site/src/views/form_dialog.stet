// The frame that the page's forms share.
import router
import widgets/dialog

// Why the form was last refused. It has room for one message, so a refused paste hides what saving
// said until a paste is taken.
pub data Refusals { of_saving: Text? = none, of_paste: Text? = none }

// A click outside does nothing, and Escape or a reload asks first if anything would be lost.
pub view FormDialog(
  title: Str,
  accept: Str,
  edit refusals: Refusals,
  is_changed: Bool,
  children: view(),
  on.save,
  on.close,
) {
  live problem: Text? = if @refusals.of_paste is none {
    @refusals.of_saving
  } else {
    @refusals.of_paste
  }

  task guard_the_page {
    run while is_changed

    await router.ask_before_leaving("Discard what you've typed?")
  }

  fn submit() {
    @refusals = Refusals {}
    on.save()
  }

  action leave() {
    skip if running

    if is_changed {
      is_sure = await dialog.confirm(
        "Discard what you've typed?",
        accept: "Discard",
        decline: "Keep typing",
        is_destructive: true,
      )
      if not is_sure { return }
    }

    await on.close()
  }

  <dialog.AlertDialog class="form-dialog" aria-label={title} on.close={leave()}>
    <form on.submit={submit()}>
      <h2>{title}</h2>
      children()
      <footer>
        if @problem is some(text) { <p class="alert danger" role="alert">{text}</p> }
        <button type="button" on.click={leave()}>"Close"</button>
        <button class="primary">{accept}</button>
      </footer>
    </form>
  </dialog.AlertDialog>
}
