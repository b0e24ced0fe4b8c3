// When the calls begin, and how it all turns out.
import time
import ../clock
import ../outlook
import ../state

pub view Summary() {
  live finish = state.today.finish()
  live hearing = state.today.relay.reached()
  live rescued = outlook.with_status(state.today, :rescued).size
  live cut_off = outlook.with_status(state.today, :cut_off).size

  <section class="summary" aria-label="Forecast">
    <Settings/>
    <dl aria-live="polite">
      <div>
        <dt>"Last person hears"</dt>
        <dd>
          "{clock.time_and_day(@finish)} "
          <small>"after {clock.duration(@finish - state.today.begins)}"</small>
        </dd>
      </div>
      <div><dt>"Reached"</dt><dd>"{@hearing} " <small>"of {state.members.size}"</small></dd></div>
      <div class.rescued={@rescued > 0}><dt>"Backup calls"</dt><dd>"{@rescued}"</dd></div>
      <div class.cut-off={@cut_off > 0}><dt>"Cut off"</dt><dd>"{@cut_off}"</dd></div>
    </dl>
  </section>
}

view Settings() {
  live begins = time.TimeOfDay.from_ms_since_midnight(state.current.begins * 60_000)

  <div class="settings">
    <label>
      "First call at"
      <input
        type="time"
        value={@begins}
        on.change={state.set_start(value.hour * 60 + value.minute)}
      />
    </label>
    <label>
      "Minutes a call"
      <input
        type="number"
        min="1"
        max="30"
        value={state.current.call_length}
        on.change={state.set_call_length(value)}
      />
    </label>
  </div>
}
