// Copies a link to the shell that's on the screen, and opens one that has marks.
import browser
import router
import widgets/dialog
import widgets/toasts
import ../link { plain_query, query_for, read_marks }
import ../rules/marks { keeps_all }
import ./dialogs
import ./play

// The last link that the browser wouldn't copy, which a dialog shows to be copied by hand.
pub var uncopied = ""

pub action copy_link() {
  restart if running

  query = query_for(play.choice, play.game.marks, play.game.puzzle.givens)
  address = "{window.location.origin}{window.location.pathname}{query}"
  if await Clipboard.write(address) {
    toasts.show("Link copied.", kind: :success)
  } else {
    @uncopied = address
    dialogs.show(:uncopied_link)
  }
}

// The marks in the address count only if it names the shell that's on the screen.
pub fn letters_in_address() -> Text? {
  if play.addressed() == play.choice { router.query("marks") } else { none }
}

// The address names the shell, so that it can be sent to a friend. It doesn't keep a link's marks,
// or a reload would undo later moves.
pub fn show_plain_address() { router.replace(plain_query(play.choice)) }

// A link's marks are one move, so that Undo brings back any that they replace.
pub fn open(letters: Str) {
  marks = read_marks(letters, play.game.puzzle.givens) else {
    toasts.show("The marks in that link don't fit this shell.", kind: :warning, duration: 0s)
    return
  }

  if not keeps_all(marks, play.game.marks) {
    if await ask_to_replace() { play.move(game => game.take_up(marks), cause: :link) }
  } else {
    // The move reads the save again, so it has the last word on whether the link only adds marks.
    play.move(game => if keeps_all(marks, game.marks) { game.take_up(marks) }, cause: :link)
  }
}

fn ask_to_replace() -> Bool {
  dialogs.show(:link_question)
  is_agreed = await dialog.confirm(
    "This link would replace your marks on this shell.",
    accept: "Use the link's",
    decline: "Keep mine",
    is_destructive: true,
  )

  dialogs.close(:link_question)
  is_agreed
}
