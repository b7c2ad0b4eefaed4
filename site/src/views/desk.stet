// The line of advice and the buttons under the globe.
import icons { Icon }
import ../advice
import ../rules/hint { Hint }
import ../state/motion
import ../state/play
import ./strip { Strip }

pub view Desk() {
  <div class="desk">
    <div class="advice" role="status"><Advice/></div>
    <div class="buttons">
      <button class="ghost" disabled={not play.game.can_undo()} on.click={play.undo()}>
        <Icon name={icons.undo_2}/>"Undo"
      </button>
      <button class="ghost" disabled={not play.game.can_redo()} on.click={play.redo()}>
        <Icon name={icons.redo_2}/>"Redo"
      </button>
      <button
        class="ghost"
        disabled={play.game.marks == play.game.puzzle.givens}
        on.click={play.start_over()}
      >
        <Icon name={icons.eraser}/>"Start over"
      </button>
      <button
        class={if play.is_solved { "ghost" } else { "primary" }}
        disabled={play.is_solved}
        on.click={motion.press_hint()}
      >
        <Icon name={icons.lightbulb}/>
        match play.hint {
          none => "Hint"
          some(:mistake(_)) => "Clear it"
          some(:step(_)) => "Mark it"
        }
      </button>
    </div>
  </div>
}

view Advice() {
  if play.has_tried_bolted and not play.is_solved {
    <p>"That panel is bolted in place. It came with the puzzle."</p>
  }

  if play.is_solved {
    <div class="triumph">
      <div>
        <p>"Every planet has the daylight that it was promised."</p>
        <small class="verdict">
          if play.entry.is_solved { {play.entry.verdict()} } else { "From a link, so not counted" }
        </small>
      </div>
      if play.can_build_another {
        <button class="primary" on.click={play.build_another()}>
          "Build another"<Icon name={icons.arrow_right}/>
        </button>
      }
    </div>
  } else if play.hint is some(hint) {
    <Explanation hint={hint}/>
  } else if advice.warning(play.game, play.chosen_band) is some(warning) {
    <p class="alarm">{warning}</p>
  } else if play.has_started_over {
    <p>"Started over. Undo brings your marks back."</p>
  } else if not play.has_tried_bolted {
    <p>{advice.progress(play.game)}</p>
  }
}

view Explanation(hint: Hint) {
  <p class="hint">{advice.explain(play.game, hint)}</p>
  if hint.band() is some(band) {
    panels = play.game.puzzle.plan.bands[band].panels
    <div class="ways">
      for at, way in advice.ways_left(play.game, hint) key at {
        <Strip ring={way} pointed={panels.find(hint.panel())}/>
      }
    </div>
  }
}
