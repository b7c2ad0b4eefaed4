// Windows in the Sun Shell. README.md says what's in each folder.
import icons { Icon }
import site
import widgets/dialog
import widgets/shortcuts
import widgets/toasts { ToastList }
import ./rules/game { Game }
import ./rules/marks { keeps }
import ./state/keys
import ./state/play
import ./state/presses
import ./state/sharing
import ./views/board { Board }
import ./views/clues { Clues }
import ./views/desk { Desk }
import ./views/dial { Dial, DialCaption }
import ./views/help { Help }
import ./views/logbook { Logbook }
import ./views/picker { Picker }
import ./views/share { CopyLink, UncopiedLink }
import ./views/sky { Sky }

const config = site.Config { base: "./" }

// No link takes away or changes a mark, unless the player has agreed.
claim before Game.take_up(shown, linked) {
  keeps(linked, shown.marks) or dialog.confirm returned true
}

view Page() {
  var listener = shortcuts.Listener()

  <div
    class="app dark star-{play.system.star.name}"
    on.mount={presses.hold_back_clicks()}
    on.pointerdown={presses.press(event)}
    on.pointerup={presses.lift(event)}
    on.keydown={
      if @listener.press(event, keys.commands) is some(order) { keys.obey(order, event.repeat) }
    }
  >
    <header>
      <h1>"Windows in the Sun Shell"</h1>
      <Picker/>
      <button class="ghost logbook-button" aria-label="Logbook" on.click={keys.show_logbook(true)}>
        <Icon name={icons.book_open}/><span>"Logbook"</span>
      </button>
      <button class="ghost help-button" aria-label="How to play" on.click={keys.show_help(true)}>
        <Icon name={icons.circle_question_mark}/><span>"How to play"</span>
      </button>
    </header>
    <Clues/>
    <main class="stage">
      <Board lens={:globe} label="The shell"/>
      <Sky/>
      <CopyLink/>
      <Desk/>
    </main>
    <aside class="instruments">
      <figure>
        <Dial/>
        <DialCaption/>
      </figure>
      <figure>
        <Board lens={:map} label="A flat map of the far side"/>
        <figcaption>"The far side, seen through the shell"</figcaption>
      </figure>
    </aside>
    if keys.is_help_open { <Help/> }
    if keys.is_logbook_open { <Logbook/> }
    if sharing.uncopied is some(address) { <UncopiedLink address={address}/> }
    <dialog.ConfirmDialog/>
    <ToastList/>
  </div>
}
