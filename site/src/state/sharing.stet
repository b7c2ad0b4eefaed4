// Copies a link to the shell that's on the screen.
import browser
import widgets/toasts
import ../link { query_for }
import ./play

// The link that the browser wouldn't copy, while it's shown to be copied by hand.
pub var uncopied: Text? = none

pub fn put_away() { @uncopied = none }

pub action copy_link() {
  restart if running

  query = query_for(play.choice, play.game.marks, play.game.puzzle.givens)
  address = "{window.location.origin}{window.location.pathname}{query}"
  if await Clipboard.write(address) {
    toasts.show("Link copied.", kind: :success)
  } else {
    @uncopied = address
  }
}
