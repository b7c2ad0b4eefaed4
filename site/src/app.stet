import ./views/board { Board }

view Page() {
  <div class="app dark">
    <header><h1>"Windows in the Sun Shell"</h1></header>
    <main class="stage">
      <Board lens={:globe} label="The shell"/>
    </main>
    <aside class="instruments">
      <figure>
        <Board lens={:map} label="A flat map of the far side"/>
        <figcaption>"The far side"</figcaption>
      </figure>
    </aside>
  </div>
}
