// Copies a link to the shell that's on the screen.
import browser
import widgets/toasts
import ../link { query_for }
import ./dialogs
import ./play

// The last link that the browser wouldn't copy, which a dialog shows to be copied by hand.
pub var uncopied = ""

pub action copy_link() {
  restart if running

  query = query_for(play.choice, play.game.marks, play.game.puzzle.givens)
  address = "{window.location.origin}{window.location.pathname}{query}"
  if await Clipboard.write(address) {
    toasts.show("Link copied.", kind: :success)
  } else {
    @uncopied = address
    dialogs.show(:uncopied_link)
  }
}
