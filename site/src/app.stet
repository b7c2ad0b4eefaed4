import ./state/play
import ./views/board { Board }
import ./views/clues { Clues }
import ./views/desk { Desk }
import ./views/dial { Dial }
import ./views/picker { Picker }
import ./views/sky { Sky }

view Page() {
  <div class="app dark star-{play.system.star.name}">
    <header>
      <h1>"Windows in the Sun Shell"</h1>
      <Picker/>
    </header>
    <Clues/>
    <main class="stage">
      <Board lens={:globe} label="The shell"/>
      <Sky/>
      <Desk/>
    </main>
    <aside class="instruments">
      <figure>
        <Dial/>
        <figcaption>"The whole band. Dots are crossings."</figcaption>
      </figure>
      <figure>
        <Board lens={:map} label="A flat map of the far side"/>
        <figcaption>"The far side"</figcaption>
      </figure>
    </aside>
  </div>
}
