// A map of the message spreading out from the starter, which can be replayed call by call.
import icons { Icon }
import extra/zoomable { Zoomable }
import ../clock
import ../member { Id }
import ../outlook { Status }
import ../rings { Point }
import ../schedule { Call }
import ../state
import ../wording

const margin = 36.0
const least_radius = 186.0

live layout = rings.lay_out(state.current.tree)
live moments = outlook.moments(state.today)

pub view Spread() {
  // Where the replay has got to, or none to show how it all ends.
  var step: Int? = none
  live last_step = @moments.size - 1
  live shown_step = min(@step else @last_step, @last_step)
  live now = @moments[@shown_step]
  live knowing = state.members.count((id, _) => outlook.knows_by(state.today, id, @now))

  action play() {
    skip if running

    if @shown_step == @last_step { @step = 0 }
    while @shown_step < @last_step {
      await sleep(900ms)
      @step = @shown_step + 1
    }
  }

  fn go_to(wanted: Int?) {
    play.stop()
    @step = wanted
  }

  task show_new_outcome {
    restart on state.current

    go_to(none)
  }

  <section class="spread sheet" aria-label="How the word spreads">
    <Zoomable class="map" label="Map of the calls"><CallMap now={@now}/></Zoomable>
    <Legend/>
    <div class="replay">
      <button on.click={if play.running { play.stop() } else { play() }}>
        if play.running {
          <Icon name={icons.pause}/> "Pause"
        } else {
          <Icon name={icons.play}/> "Play"
        }
      </button>
      <input
        type="range"
        aria-label="Moment"
        aria-valuetext={clock.time_and_day(@now)}
        min="0"
        max={@last_step}
        value={@shown_step}
        on.input={go_to(value)}
      />
      <p>
        <b>{clock.time_and_day(@now)}</b> <small>"{@knowing} of {state.members.size} know"</small>
      </p>
    </div>
  </section>
}

pub view Legend() {
  <ul class="legend">
    for status in [Status.regular, :rescued, :unreachable, :cut_off] {
      <li class={status.class}>{status.label}</li>
    }
  </ul>
}

view CallMap(now: Int) {
  live radius = max(@layout.radii.last() else 0.0, least_radius)
  live across = @radius + margin
  live down = @radius * rings.stretch + margin

  <svg
    viewBox="{-@across} {-@down} {@across * 2.0} {@down * 2.0}"
    role="img"
    aria-label="Members in rings around the starter"
  >
    for index, ring in @layout.radii key index {
      <ellipse class="ring" rx={ring} ry={ring * rings.stretch}/>
    }
    for id, person in state.members {
      if person.caller is some(caller) {
        <path class="track" d={line(@layout.points[caller], @layout.points[id])}/>
      }
    }
    for call in state.today.calls() { <Wire call={call} now={now}/> }
    for id, point in @layout.points { <Node id={id} point={point} now={now}/> }
  </svg>
}

fn line(from: Point, to: Point) -> Text { "M {from.x} {from.y} L {to.x} {to.y}" }

fn curve(from: Point, to: Point) -> Text {
  control = @layout.bend(from, to)
  "M {from.x} {from.y} Q {control.x} {control.y} {to.x} {to.y}"
}

view Wire(call: Call, now: Int) {
  from = @layout.points.get(call.caller) else return
  to = @layout.points.get(call.callee) else return

  <path
    class="wire {outlook.status(state.today, call.callee).class}"
    class.placed={call.start <= now}
    pathLength="1"
    d={if call.covering is none { line(from, to) } else { curve(from, to) }}
  />
}

// A click on a member is a shortcut for the pointer. The keyboard selects them in the outline.
view Node(id: Id, point: Point, now: Int) {
  person = state.members.get(id) else return
  is_ringing =
    state.today.starts.get(id) is some(start) and start <= now < start + state.today.length

  <g
    class="node {outlook.status(state.today, id).class}"
    class.knows={outlook.knows_by(state.today, id, now)}
    class.ringing={is_ringing}
    class.selected={state.selected == id}
    transform="translate({point.x} {point.y})"
    role="presentation"
    on.click={state.select(id)}
  >
    <circle class="halo" r="20"/>
    <circle class="disc" r="15"/>
    <text class="initials" y="4">{wording.initials(person.name)}</text>
    <text class="name" y="29">{wording.first_name(person.name)}</text>
  </g>
}
