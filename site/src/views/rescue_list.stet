// Who takes over a branch, and who is left out.
import ../rescues { Rescue }
import ../state
import ../wording

pub view RescueList(rescue: Rescue) {
  <ul class="rescue">
    for share in rescue.shares {
      <li class="rescued">
        <b>{state.members[share.backup].name}</b>
        " phones {wording.names(state.members, share.callees)}."
      </li>
    }
    for stranded in rescue.stranded {
      <li class="cut-off">
        <b>{state.members[stranded.id].name}</b> " is cut off. {stranded.obstacle.explanation}"
      </li>
    }
    if rescue.shares.is_empty() and rescue.stranded.is_empty() {
      <li class="unreachable">"There are no calls to take over."</li>
    }
  </ul>
}
