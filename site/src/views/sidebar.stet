// Beside the outline: the selected member, or else how the whole tree copes with absences.
import ../member { Id }
import ../rescues
import ../state
import ./details { Details }
import ./file_menu
import ./rescue_list { RescueList }

pub view Sidebar() {
  <aside class="sidebar sheet" class.has-member={state.selected is not none} tabindex="-1">
    if state.selected is some(id) {
      <Details id={id}/>
    } else {
      <Absences/>
      <WeakSpots/>
      if state.is_example {
        <section>
          <h2>"This is an example"</h2>
          <p class="muted">"Your own tree is saved in this browser, and isn’t sent anywhere."</p>
          <button on.click={file_menu.start_afresh()}>"Start your own tree"</button>
        </section>
      }
    }
  </aside>
}

view Absences() {
  relay = state.today.relay

  <section class="absences">
    if relay.unreachable.is_empty() {
      <h2>"What if someone doesn’t pick up?"</h2>
      <p class="muted">
        "Choose a member and mark them unreachable. A backup from outside their branch takes over their calls."
      </p>
    } else {
      <h2>"Not picking up"</h2>
      for head in relay.unreachable {
        <div>
          <h3><MemberLink id={head}/></h3>
          <RescueList rescue={rescues.rescue_of(state.today, head)}/>
        </div>
      }
      <button on.click={state.clear_marks()}>"Mark everyone reachable"</button>
    }
  </section>
}

view WeakSpots() {
  live weak = state.standby.rescues.filter(rescue => not rescue.stranded.is_empty())

  <section class="weak-spots">
    <h2>"Weak spots"</h2>
    if @weak.is_empty() {
      <p class="muted">"None. If any one person misses their call, everyone else still hears."</p>
    }
    for rescue in @weak {
      <div>
        <h3>"Without " <MemberLink id={rescue.head}/></h3>
        <RescueList rescue={rescues.Rescue { ..rescue, shares: [] }}/>
      </div>
    }
  </section>
}

view MemberLink(id: Id) {
  <button class="link" on.click={state.select(id)}>{state.members[id].name}</button>
}
