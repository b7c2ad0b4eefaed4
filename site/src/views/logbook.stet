// The shells that have been begun or solved, star by star.
import icons { Icon }
import widgets/dialog { Dialog }
import ../logbook { describe, heading, rows_of }
import ../progress { Choice }
import ../setter { Star }
import ../state/keys
import ../state/play

fn go_to(choice: Choice) {
  play.open(choice)
  keys.show_logbook(false)
}

pub view Logbook() {
  <Dialog class="logbook" aria-label="Logbook" on.close={keys.show_logbook(false)}>
    <header>
      <h2 tabindex="-1" autofocus>"Logbook"</h2>
      <button class="ghost icon" aria-label="Close" on.click={keys.show_logbook(false)}>
        <Icon name={icons.x}/>
      </button>
    </header>
    for star in Star.all { <Chapter star={star}/> }
  </Dialog>
}

view Chapter(star: Star) {
  live rows = rows_of(play.progress, star)

  <section class="star-{star.name}">
    <h3>{heading(star, @rows)}</h3>
    <ul>
      for row in @rows {
        choice = Choice { star, number: row.number }
        <li>
          <button
            class="plain shell-row"
            class.solved={row.standing is :solved(_)}
            aria-current={choice == play.choice}
            on.click={go_to(choice)}
          >
            <span>"Shell {row.number}"</span>
            " "
            <span class="standing">{describe(row.standing)}</span>
          </button>
        </li>
      }
    </ul>
  </section>
}
