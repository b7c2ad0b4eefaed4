// The list of planets, with what each was promised and what it has so far.
import icons { Icon }
import ../planets { planet_of }
import ../rules/daylight { measure }
import ../rules/game { promise }
import ../rules/plan { Band }
import ../state/motion
import ../state/play
import ./key { Key }
import ./strip { Strip }

pub view Clues() {
  // A hint or a key may choose a planet that has been scrolled out of the list.
  task follow_choice {
    restart on play.chosen_band

    Window.scroll_into_view("clue-{play.chosen_band}")
  }

  <section class="clues" aria-label="Planets">
    <div class="legend" aria-hidden="true">
      <span>"So far / promised"</span>
      <span><Icon name={icons.sun}/>"Windows"</span>
      <span><Icon name={icons.moon}/>"Longest dark"</span>
    </div>
    <ul class="planets">
      for index, band in play.game.puzzle.plan.bands key index {
        <li><Clue index={index} band={band}/></li>
      }
    </ul>
    <footer>
      <Key class="colors"/>
      <p>
        "Give each planet its windows and its longest dark stretch, counted all the way around. "
        "Keep the solid panels joined in one shell."
      </p>
    </footer>
  </section>
}

view Clue(index: Size, band: Band) {
  live planet = planet_of(index)
  live so_far = measure(band.ring(play.game.marks))
  live state = promise(band, play.game.marks)
  live hovered_at = if play.hovered is some(panel) { band.panels.find(panel) } else { none }
  live label = "{@planet.label}: {@so_far.windows} of {band.clue.windows} windows, "
    + "longest dark {@so_far.longest_dark} of {band.clue.longest_dark}"
    + match @state {
      :pending => ""
      :kept => ", kept"
      :broken(_) => ", broken"
    }

  <button
    id="clue-{index}"
    class="plain clue"
    class.kept={@state is :kept}
    class.broken={@state is :broken(_)}
    class.crossed={@hovered_at is not none}
    style.--planet={@planet.color}
    aria-label={@label}
    aria-pressed={play.chosen_band == index}
    on.click={motion.show_band(index)}
  >
    <span class="orb">
      match @state {
        :pending => ""
        :kept => <Icon name={icons.check}/>
        :broken(_) => <Icon name={icons.x}/>
      }
    </span>
    <span class="name">{@planet.label}</span>
    <span class="tally" class.wrong={@state is :broken(:too_many_windows | :too_few_windows)}>
      <Icon name={icons.sun}/><span>"{@so_far.windows}/"<b>"{band.clue.windows}"</b></span>
    </span>
    <span class="tally" class.wrong={@state is :broken(:dark_too_long | :no_room_for_dark)}>
      <Icon name={icons.moon}/>
      <span>"{@so_far.longest_dark}/"<b>"{band.clue.longest_dark}"</b></span>
    </span>
    <Strip ring={band.ring(play.game.marks)} pointed={@hovered_at}/>
  </button>
}
