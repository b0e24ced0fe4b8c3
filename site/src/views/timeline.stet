// A lane for each caller, with their calls laid along it in time.
import ../axis { Axis }
import ../clock
import ../member { Id }
import ../outlook
import ../schedule { Call }
import ../state

// The least width of a call, in rem. A timeline that needs more room scrolls.
const call_width = 6

live calls = state.today.calls()
live scale = Axis.of(state.today)
live total = max(@scale.offset(@scale.ends), 1)

fn percent(minutes: Int) -> F64 { F64(minutes) * 100.0 / F64(@total) }

pub view Timeline() {
  live callers = outlook.in_call_order(state.today).filter(id => state.today.relay.load(id) > 0)

  <section class="sheet">
    if @calls.is_empty() {
      <p class="muted">"There are no calls yet. Add a second member in the outline."</p>
    } else {
      <div class="scroller" tabindex="0" role="region" aria-label="Each caller’s calls">
        <div class="timeline" style.min-width="{10 + @total * call_width / state.today.length}rem">
          <Ruler/>
          for caller in @callers { <Lane caller={caller}/> }
        </div>
      </div>
    }
  </section>
}

view Ruler() {
  <div class="ruler" aria-hidden="true">
    for time in axis.ticks(state.today) {
      <span class="tick" style.left="{percent(@scale.offset(time))}%">
        {clock.time_of_day(time)}
        if time >= clock.minutes_a_day { <small>" day {time / clock.minutes_a_day + 1}"</small> }
      </span>
    }
    for wait in @scale.waits {
      <span
        class="wait"
        style.left="{percent(@scale.offset(wait.from))}%"
        style.width="{percent(@scale.wait_width)}%"
      >
        "{clock.duration(wait.until - wait.from)} wait"
      </span>
    }
  </div>
}

view Lane(caller: Id) {
  person = state.members.get(caller) else return

  <div class="lane">
    <h2>{person.name} <small>"knows at {outlook.arrival(state.today, caller)}"</small></h2>
    <ol>
      for call in @calls.filter(it => it.caller == caller) { <Block call={call}/> }
    </ol>
  </div>
}

view Block(call: Call) {
  callee = state.members.get(call.callee) else return

  <li
    class={outlook.status(state.today, call.callee).class}
    style.left="{percent(@scale.offset(call.start))}%"
    data-tip={callee.name}
    style.width="{percent(call.end - call.start)}%"
  >
    <b>{callee.name}</b>
    <small>
      {clock.time_of_day(call.start)}
      if not call.is_answered { ", no answer" }
      if call.covering is not none { ", backup" }
    </small>
  </li>
}
