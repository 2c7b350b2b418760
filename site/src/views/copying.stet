// Puts text on the clipboard, and says whether that worked.
import widgets/toasts

// `what` is as in "the heading", and `advice` says what to do if the browser refuses.
pub fn copy_text(text: Text, what: Text, advice: Text) {
  if await Clipboard.write(text) {
    toasts.show("Copied {what}.", kind: :success)
  } else {
    toasts.show("This browser wouldn't copy it. {advice}", kind: :error)
  }
}
