// Chooses a star, and one of its numbered puzzles.
import icons { Icon }
import ../choice { last_number }
import ../setter { Star }
import ../state/play

pub view Picker() {
  <div class="segmented" role="group" aria-label="Star">
    for star in Star.all {
      <button aria-pressed={play.choice.star == star} on.click={play.open_star(star)}>
        <i class="star-dot star-{star.name}"></i>{star.label}
      </button>
    }
  </div>
  <div class="stepper">
    <button
      class="ghost icon"
      aria-label="Previous shell"
      disabled={play.choice.number == 1}
      on.click={play.step(-1)}
    >
      <Icon name={icons.chevron_left}/>
    </button>
    <span class="current">
      <span>"Shell {play.choice.number}"</span>
      if play.entry.is_solved {
        <span class="tick" role="img" aria-label="Solved"><Icon name={icons.check}/></span>
      }
    </span>
    <button
      class="ghost icon"
      aria-label="Next shell"
      disabled={play.choice.number == last_number}
      on.click={play.step(1)}
    >
      <Icon name={icons.chevron_right}/>
    </button>
  </div>
}
