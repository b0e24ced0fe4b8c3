// Sentences that several views share.
import ./member { Id }
import ./tree { Members }

// Gives "Ann", "Ann and Bo" or "Ann, Bo and Cy".
pub fn names(members: Members, ids: [Id]) -> Text {
  var all = ids.map(id => members[id].name)
  last = all.pop() else return ""
  if all.is_empty() { last } else { "{all.join(", ")} and {last}" }
}
