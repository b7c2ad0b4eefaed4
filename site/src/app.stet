// Windows in the Sun Shell. README.md says what's in each folder.
import icons { Icon }
import site
import widgets/dialog
import widgets/shortcuts
import widgets/toasts { ToastList }
import ./rules/game { Game }
import ./rules/marks { keeps }
import ./state/dialogs
import ./state/keys
import ./state/links
import ./state/play
import ./state/presses
import ./views/board { Board }
import ./views/clues { Clues }
import ./views/desk { Desk }
import ./views/dial { Dial, DialCaption }
import ./views/help { Help }
import ./views/logbook { Logbook }
import ./views/picker { Picker }
import ./views/share { CopyLink, UncopiedLink }
import ./views/sky { Sky }

const config = site.Config { base: "./" }

// No link takes away or changes a mark, unless the player has agreed.
claim before Game.take_up(shown, linked) {
  keeps(linked, shown.marks) or dialog.confirm returned true
}

// A link has to know of all the marks that it would replace, and it stays in the address until any
// question about them has been answered.
task arrive_at_shell {
  restart on play.choice

  if links.letters_in_address() is some(letters) {
    await play.save.gather_marks()
    await links.open(letters)
  } else {
    await play.save.set_damage_aside()
  }

  links.show_plain_address()
}

view Page() {
  var listener = shortcuts.Listener()

  <div
    class="app dark star-{play.system.star.name}"
    on.mount={presses.hold_back_clicks()}
    on.pointerdown={presses.press(event)}
    on.pointerup={presses.lift(event)}
    on.keydown={
      if @listener.press(event, keys.commands) is some(order) { keys.obey(order, event.repeat) }
    }
  >
    <header>
      <h1>"Windows in the Sun Shell"</h1>
      <Picker/>
      <button class="ghost logbook-button" aria-label="Logbook" on.click={dialogs.show(:logbook)}>
        <Icon name={icons.book_open}/><span>"Logbook"</span>
      </button>
      <button class="ghost help-button" aria-label="How to play" on.click={dialogs.show(:help)}>
        <Icon name={icons.circle_question_mark}/><span>"How to play"</span>
      </button>
    </header>
    <Clues/>
    <main class="stage">
      <Board lens={:globe} label="The shell"/>
      <Sky/>
      <CopyLink/>
      <Desk/>
    </main>
    <aside class="instruments">
      <figure>
        <Dial/>
        <DialCaption/>
      </figure>
      <figure>
        <Board lens={:map} label="A flat map of the far side"/>
        <figcaption>"The far side, seen through the shell"</figcaption>
      </figure>
    </aside>
    if dialogs.is_open(:help) { <Help/> }
    if dialogs.is_open(:logbook) { <Logbook/> }
    if dialogs.is_open(:uncopied_link) { <UncopiedLink/> }
    <dialog.ConfirmDialog/>
    <ToastList/>
  </div>
}
