// One member: how they hear, whom they phone, and who stands in for them.
import avatar { Avatar }
import icons { Icon }
import ../clock
import ../hours
import ../member { Id }
import ../outlook
import ../rescues
import ../state
import ./member_form
import ./rescue_list { RescueList }

pub view Details(id: Id) {
  person = state.members.get(id) else return
  status = outlook.status(state.today, id)

  <header>
    <Avatar name={person.name}/>
    <div><h2>{person.name}</h2><small class="muted">{person.phone}</small></div>
    <button class="ghost icon small" aria-label="Close details" on.click={state.select(none)}>
      <Icon name={icons.x}/>
    </button>
  </header>
  <section>
    <p class="story {status.class}">{outlook.story(state.today, id)}</p>
    if status != :starts {
      <label>
        <input
          type="checkbox"
          role="switch"
          checked={status == :unreachable}
          on.change={state.mark(id, checked)}
        />
        "Mark unreachable"
      </label>
    }
  </section>
  <dl class="facts">
    <dt>"Speaks"</dt><dd>{person.languages.join(", ")}</dd>
    <dt>"Available"</dt><dd>{hours.describe(person.hours)}</dd>
    <dt>"Offered"</dt><dd>{person.offered.with_noun("call", "calls")}</dd>
    if person.backup is some(backup) {
      <dt>"Chosen backup"</dt><dd>{state.members[backup].name}</dd>
    }
  </dl>
  <TheirCalls id={id}/>
  <TheirRescue id={id} is_marked={status == :unreachable}/>
  <footer>
    <button class="small" on.click={member_form.start_editing(id)}>
      <Icon name={icons.pencil}/>"Edit"
    </button>
    if status != :starts {
      <button class="small" on.click={state.edit_or_explain(:make_starter(id))}>
        "Make starter"
      </button>
    }
    <button class="small" on.click={state.edit_or_explain(:remove(id))}>"Remove"</button>
  </footer>
}

view TheirCalls(id: Id) {
  live calls = state.today.calls().filter(call => call.caller == id)

  if @calls.is_empty() { return }
  <section>
    <h3>"Phones, in this order"</h3>
    <ol class="their-calls">
      for call in @calls {
        <li class={outlook.status(state.today, call.callee).class}>
          <time>{clock.time_and_day(call.start)}</time>
          <span>
            {state.members[call.callee].name}
            if not call.is_answered { " (no answer)" }
            if call.covering is not none { " (as backup)" }
          </span>
        </li>
      }
    </ol>
  </section>
}

view TheirRescue(id: Id, is_marked: Bool) {
  if is_marked {
    <section>
      <h3>"Who takes over"</h3><RescueList rescue={rescues.rescue_of(state.today, id)}/>
    </section>
  } else if state.standby.rescues.first_where(it => it.head == id) is some(rescue) {
    <section><h3>"If they alone don’t pick up"</h3><RescueList rescue={rescue}/></section>
  }
}
