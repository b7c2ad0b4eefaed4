// The line of advice and the buttons under the globe.
import icons { Icon }
import ../advice
import ../state/play

pub view Desk() {
  <div class="desk">
    <div class="advice" role="status"><Advice/></div>
    <div class="buttons">
      <button class="ghost" disabled={not play.game.can_undo()} on.click={play.undo()}>
        <Icon name={icons.undo_2}/>"Undo"
      </button>
      <button class="ghost" disabled={not play.game.can_redo()} on.click={play.redo()}>
        <Icon name={icons.redo_2}/>"Redo"
      </button>
      <button
        class="ghost"
        disabled={play.game.marks == play.game.puzzle.givens}
        on.click={play.start_over()}
      >
        <Icon name={icons.eraser}/>"Start over"
      </button>
    </div>
  </div>
}

view Advice() {
  if play.is_solved {
    <p class="triumph">"Every planet has the daylight that it was promised."</p>
  } else if play.remark == :bolted {
    <p>"That panel is bolted in place. It came with the puzzle."</p>
  } else if advice.warning(play.game, play.chosen_band) is some(warning) {
    <p class="alarm">{warning}</p>
  } else {
    <p>{advice.progress(play.game)}</p>
  }
}
