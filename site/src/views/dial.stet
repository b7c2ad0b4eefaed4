// The chosen planet's band, laid out as the closed ring that it is. Its panels are buttons, so the
// whole puzzle can be played from the keyboard.
import math { tau }
import ../planets { names_of, planet_of }
import ../rules/daylight { longest_stretch }
import ../state/motion
import ../state/play

const inner_radius = 62.0
const outer_radius = 86.0

// A place on the dial, `laps` of the way clockwise from the top.
fn spot(laps: F64, radius: F64) -> (F64, F64) {
  (radius * (tau * laps).sin(), -radius * (tau * laps).cos())
}

// An SVG path that goes along the dial from one place to another. It starts with `command`.
fn arc(command: Str, from: F64, to: F64, radius: F64) -> Text {
  (start, end) = (spot(from, radius), spot(to, radius))
  flags = "{Int((to - from).abs() > 0.5)} {Int(to > from)}"
  "{command} {start.0} {start.1} A {radius} {radius} 0 {flags} {end.0} {end.1}"
}

fn wedge_outline(from: F64, to: F64) -> Text {
  "{arc("M", from, to, outer_radius)} {arc("L", to, from, inner_radius)} Z"
}

// The ways of picking out a panel of the ring. `play.hovered` won't do for the caption, since the
// globe sets it too, and it forgets the focus when the pointer leaves.
type Way = pointer | focus

// The panel that each way has picked out, with the latest last.
var picked: List<(Way, Size)> = []

fn pick(way: Way, panel: Size?) {
  play.hover(panel)
  @picked.retain(((other, _)) => other != way)
  if panel is some(at) { @picked.push((way, at)) }
}

pub view DialCaption() {
  live crossing: List<Size> = if @picked.last() is some((_, panel)) { crossings(panel) } else { [] }

  <figcaption class="caption">
    if @crossing.is_empty() {
      "The whole band. Dots are crossings."
    } else {
      "Crossed by {names_of(@crossing)}."
    }
  </figcaption>
}

pub view Dial() {
  live planet = planet_of(play.chosen_band)
  live band = play.game.puzzle.plan.bands[play.chosen_band]
  live share = 1.0 / F64(@band.panels.size)
  live dark = longest_stretch(@band.ring(play.game.marks))

  // A panel that leaves the ring is never told that the pointer or the focus has gone.
  task forget_lost_panels {
    restart on @band

    panels = @band.panels
    @picked.retain(((_, panel)) => panels.has(panel))
  }

  <svg
    class="dial"
    viewBox="-104 -104 208 208"
    role="group"
    aria-label="{@planet.label}'s band"
    style.--planet={@planet.color}
    on.contextmenu.prevent={}
  >
    for at, panel in @band.panels key panel {
      <Wedge panel={panel} number={at + 1} from={F64(at) * @share} to={F64(at + 1) * @share}/>
    }
    if @dark.length > 0 {
      (from, to) = (F64(@dark.start) + 0.15, F64(@dark.start + @dark.length) - 0.15)
      <path class="longest-dark" d={arc("M", from * @share, to * @share, inner_radius - 5.0)}/>
    }
    <text class="title" y="-14">{@planet.label}</text>
    <text y="7">
      <tspan>"{@band.clue.windows}"</tspan>
      if @band.clue.windows == 1 { " window" } else { " windows" }
    </text>
    <text y="24">"longest dark "<tspan>"{@band.clue.longest_dark}"</tspan></text>
  </svg>
}

// The other bands that pass over a panel.
fn crossings(panel: Size) -> List<Size> {
  play.game.puzzle.plan.bands_over(panel).filter(band => band != play.chosen_band)
}

view Wedge(panel: Size, number: Int, from: F64, to: F64) {
  live mark = play.game.marks[panel]
  live is_given = play.game.is_given(panel)
  live middle = (from + to) / 2.0
  live label = "Panel {number}, {@mark.name}"
    + (if @is_given { ", bolted" } else { "" })
    + crossings(panel).map(band => ", crossed by {planet_of(band).label}").join("")

  fn press(is_backward: Bool) {
    play.cycle(panel, is_backward)
    motion.show_panel(panel)
  }

  <g
    id="panel-{panel}"
    class="wedge mark-{@mark.name}"
    class.hovered={play.hovered == panel}
    class.hinted={play.hint?.panel() == panel}
    role="button"
    tabindex="0"
    aria-label={@label}
    aria-disabled={@is_given}
    on.click={press(event.shift)}
    on.contextmenu={press(true)}
    on.keydown={
      if event.key != "Enter" and event.key != " " { return }
      event.prevent_default()
      if not event.repeat { press(event.shift) }
    }
    on.pointerenter={pick(:pointer, panel)}
    on.pointerleave={pick(:pointer, none)}
    on.focus={pick(:focus, panel)}
    on.blur={pick(:focus, none)}
  >
    <path d={wedge_outline(from + 0.003, to - 0.003)}/>
    if @is_given {
      (x, y) = spot(@middle, (inner_radius + outer_radius) / 2.0)
      <circle class="bolt" cx={x} cy={y} r="2"/>
    }
    for order, band in crossings(panel) key band {
      (x, y) = spot(@middle, outer_radius + 5.0 + 5.0 * F64(order))
      <circle class="crossing" cx={x} cy={y} r="2.1" fill={planet_of(band).color}/>
    }
  </g>
}
