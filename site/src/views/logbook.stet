// The shells that have been begun or solved, star by star.
import icons { Icon }
import widgets/dialog { Dialog }
import ../choice { Choice, last_number }
import ../logbook { describe, heading, read_number, rows_of }
import ../setter { Star }
import ../state/dialogs
import ../state/play

fn go_to(choice: Choice) {
  play.open(choice)
  dialogs.close(:logbook)
}

pub view Logbook() {
  <Dialog class="logbook" aria-label="Logbook" on.close={dialogs.close(:logbook)}>
    <header>
      <h2 tabindex="-1" autofocus>"Logbook"</h2>
      <button class="ghost icon" aria-label="Close" on.click={dialogs.close(:logbook)}>
        <Icon name={icons.x}/>
      </button>
    </header>
    <GoTo/>
    for star in Star.all { <Chapter star={star}/> }
  </Dialog>
}

view GoTo() {
  var typed = ""
  var is_refused = false

  fn submit() {
    number = read_number(@typed)
    @is_refused = number is none
    go_to(Choice { ..play.choice, number: number else return })
  }

  <form on.submit={submit()}>
    <label>
      "Go to shell"
      <input
        inputmode="numeric"
        enterkeyhint="go"
        autocomplete="off"
        placeholder="{play.choice.star.label} number"
        aria-invalid={@is_refused}
        value={edit @typed}
        on.input={@is_refused = false}
      />
    </label>
    <button>"Go"</button>
    if @is_refused {
      <p role="alert">"Enter a number from 1 to {last_number.with_commas()}."</p>
    }
  </form>
}

view Chapter(star: Star) {
  live rows = rows_of(play.save.progress, star)

  <section class="star-{star.name}">
    <h3>{heading(star, @rows)}</h3>
    <ul>
      for row in @rows {
        choice = Choice { star, number: row.number }
        <li>
          <button
            class="plain shell-row"
            class.solved={row.standing is :solved(_)}
            aria-current={choice == play.choice}
            on.click={go_to(choice)}
          >
            <span>"Shell {row.number}"</span>
            " "
            <span class="standing">{describe(row.standing)}</span>
          </button>
        </li>
      }
    </ul>
  </section>
}
