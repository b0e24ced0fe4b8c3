// The members, nested under their regular callers in the order that they're phoned.
import icons { Icon }
import extra/tree_view
import extra/tree_view/movable
import extra/viewers/trees
import widgets/toasts
import ../member { Id }
import ../outlook
import ../state
import ../wording
import ./member_form

fn item(id: Id) -> trees.Item {
  trees.Item { id: "{id}", label: state.members[id].name, starts_open: true }
}

fn move(dropped: movable.Move) {
  id = dropped.id.to_int() else return
  person = state.members.get(id) else return
  match dropped.parent?.to_int() {
    none => toasts.show(wording.explain(:second_starter(person.name)), kind: :error)
    some(caller) if caller == person.caller =>
      toasts.show("The page works out the order of the calls for you.")
    some(caller) => state.edit_or_explain(:move(id, caller))
  }
}

pub view Outline() {
  live items = trees.from_records(
    outlook.in_call_order(state.today),
    id => item(id),
    id => state.members[id].caller.map(it => "{it}"),
  )
  live selected = state.selected.map(id => "{id}")
  live rows = tree_view.tree(
    @items,
    selected: @selected,
    selects_branches: true,
    on.select: state.select(value.to_int()),
  )

  <section class="outline sheet" aria-label="Outline">
    <header>
      <small class="muted">"Drag a member onto a new caller."</small>
      <button class="primary small" on.click={member_form.start_adding(none)}>
        <Icon name={icons.user_plus}/>"Add member"
      </button>
    </header>
    <div class="outline-head" aria-hidden="true">
      <span>"Member, in calling order"</span><span>"Calls"</span><span>"Hears"</span>
    </div>
    <movable.Movable tree={@rows} label="Members" into_leaves on.move={move(value)}>
      view text(row) {
        if row.id.to_int() is some(id) { <MemberRow id={id}/> }
      }
      view buttons(row) {
        if row.id.to_int() is some(id) { <RowButtons id={id}/> }
      }
    </movable.Movable>
  </section>
}

view MemberRow(id: Id) {
  person = state.members.get(id) else return
  status = outlook.status(state.today, id)

  <span class="member {status.class}">
    <span class="turn">
      if status == :rescued {
        <Icon name={icons.life_buoy}/>
      } else if outlook.turn(state.today, id) is some(turn) {
        "{turn}"
      } else if status == :starts {
        <Icon name={icons.megaphone}/>
      } else {
        "–"
      }
    </span>
    <span class="who">
      <b>{person.name}</b>
      if status == :rescued {
        <small class="via">"via {state.members[state.today.relay.links[id].caller].name}"</small>
      } else {
        <small>{person.languages.join(", ")}</small>
      }
    </span>
    <span class="load">
      if person.offered > 0 { "{state.today.relay.load(id)} of {person.offered}" }
    </span>
    <span class="arrival">{outlook.arrival(state.today, id)}</span>
  </span>
}

view RowButtons(id: Id) {
  person = state.members.get(id) else return
  status = outlook.status(state.today, id)
  is_marked = status == :unreachable
  opposite = if is_marked { "reachable" } else { "unreachable" }

  <button
    class="ghost icon small"
    aria-label="Add a member under {person.name}"
    data-tip="Add a member under them"
    on.click={member_form.start_adding(id)}
  >
    <Icon name={icons.plus}/>
  </button>
  if status != :starts {
    <button
      class="ghost icon small"
      aria-label="Mark {person.name} {opposite}"
      data-tip="Mark {opposite}"
      on.click={state.mark(id, not is_marked)}
    >
      <Icon name={if is_marked { icons.phone } else { icons.phone_off }}/>
    </button>
  }
}
