import widgets/dialog { Dialog }
import widgets/shortcuts
import ../rules/daylight { measure }
import ../rules/marks { parse }
import ../state/dialogs
import ../state/keys
import ./key { Key }
import ./strip { Strip }

const example = parse("##o###oo#oo##")

pub view Help() {
  <Dialog class="help" aria-label="How to play" on.close={dialogs.close(:help)}>
    <h2 tabindex="-1" autofocus>"How to play"</h2>
    <p>
      "We're closing our sun in a shell, and every planet has been promised its share of daylight. "
      "Decide which panels are solid, and which are left open as windows."
    </p>
    <Key class="colors"/>
    <ol>
      <li>
        "Each planet passes over a band of panels, which must have exactly its number of "
        <b>"windows"</b>"."
      </li>
      <li>
        "The band's "
        <b>"longest dark stretch"</b>
        " of solid panels must be exactly as promised too. "
        "A band is a ring, so a stretch can run off one end of its strip and on at the other."
        <figure>
          <Strip ring={example} pointed={none}/>
          <figcaption>
            "{measure(example).windows} windows, and a longest dark of {measure(example).longest_dark}"
          </figcaption>
        </figure>
      </li>
      <li>"All the solid panels must join up, edge to edge, into "<b>"one shell"</b>"."</li>
    </ol>
    <p>
      "Click a panel on the globe, the map or the ring to make it solid, and again to open it. "
      "A right click opens it at once. Bolted panels are given. "
      "There's one answer, and you never need to guess."
    </p>
    <details>
      <summary>"Keys"</summary>
      <p>"Tab goes around the ring, and Enter marks a panel."</p>
      <shortcuts.Sheet commands={keys.commands}/>
    </details>
    <footer>
      <button class="primary" on.click={dialogs.close(:help)}>"Back to the shell"</button>
    </footer>
  </Dialog>
}
