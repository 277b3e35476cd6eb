// Puts a report or a plan on the clipboard, and says whether that worked.
import widgets/toasts

pub action copy_out(what: Text, text: Text) {
  restart if running

  if await Clipboard.write(text) {
    toasts.show("The {what} is copied, ready to paste into a message.", kind: :success)
  } else {
    toasts.show("This browser wouldn’t copy the {what}.", kind: :error)
  }
}
