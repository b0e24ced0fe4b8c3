// The plan that's on the screen, which is saved in the browser.
import storage
import ./clock { TimeOfDay }
import ./example
import ./hours { CallLength }
import ./member { Id }
import ./plan { Plan }
import ./rescues

live store = storage.slot("phone-tree", example.cooperative())

var chosen: Id? = none

pub live current = @store.value
pub live members = @current.tree.members
live forecast = @current.forecast()
pub live usual = @forecast.usual
pub live today = @forecast.today
pub live standby = rescues.on_standby(@usual)
pub live selected: Id? = if @chosen is some(id) and @members.has(id) { id } else { none }

pub fn select(id: Id?) { @chosen = id }

fn change<E>(make_change: pure fn(edit Plan) fails E) fails E {
  @store.change(it => make_change(edit it))
}

pub fn set_start(time: TimeOfDay) { change(it => it.begins = time) }

pub fn set_call_length(minutes: CallLength) { change(it => it.call_length = minutes) }

pub fn mark(id: Id, is_unreachable: Bool) { change(it => it.mark(id, is_unreachable)) }

pub fn clear_marks() { change(it => it.unreachable.clear()) }
