// The plan that's on the screen, which is saved in the browser.
import storage
import extra/undo
import widgets/toasts
import ./clock { TimeOfDay }
import ./edits { Edit }
import ./example
import ./forecast { Forecast }
import ./hours { CallLength }
import ./member { Id }
import ./paste { Preview }
import ./plan { Plan }
import ./rescues
import ./stored_plan
import ./wording

// Once another tab has changed the plan, Undo here would erase that tab's work.
live store = storage.slot(
  "phone-tree",
  example.cooperative(),
  from_text: stored_plan.read,
  on.outside_change: @history.clear(),
)

var history = undo.History<Plan>.new(max_steps: 200)
var chosen: Id? = none

pub live current = @store.value
pub live members = @current.tree.members
live forecast = Forecast.of(@current)
pub live usual = @forecast.usual
pub live today = @forecast.today
pub live standby = rescues.on_standby(@usual)
pub live is_example = @current.tree == example.cooperative().tree
pub live is_unreadable = @store.is_unreadable
pub live can_undo = @history.can_undo()
pub live can_redo = @history.can_redo()
pub live selected: Id? = if @chosen is some(id) and @members.has(id) { id } else { none }

pub fn select(id: Id?) { @chosen = id }

// Saves a change, as one step for Undo.
fn change<E>(make_change: pure fn(edit Plan) fails E) fails E {
  before = @store.change(it => {
    earlier = copy it
    make_change(edit it)
    earlier
  })

  if before != @current { @history.record(before) }
}

pub fn load(replacement: Plan) {
  change(it => it = copy replacement)
  @chosen = none
}

// Fails with Outdated, and changes nothing, if the plan isn't the one that was previewed.
pub fn accept(preview: Preview) {
  change(it => preview.carry_out(edit it))
  @chosen = none
}

pub fn set_title(title: Str) { change(it => it.title = title.trim()) }

pub fn set_start(time: TimeOfDay) { change(it => it.begins = time) }

pub fn set_call_length(minutes: CallLength) { change(it => it.call_length = minutes) }

pub fn mark(id: Id, is_unreachable: Bool) { change(it => it.mark(id, is_unreachable)) }

pub fn clear_marks() { change(it => it.unreachable.clear()) }

// Fails with a Refusal, and changes nothing, if the edit would break a rule.
pub fn edit_tree(proposal: Edit) {
  before = copy @members
  change(it => it.apply(proposal))
  if @chosen is some(id) and not @members.has(id) { @chosen = none }
  news = wording.changes(before, @members)
  if not news.is_empty() { toasts.show(news, duration: 8s) }
}

// For an edit that has no form to show its refusal in.
pub fn edit_or_explain(proposal: Edit) {
  edit_tree(proposal) catch refusal {
    toasts.show(wording.explain(refusal), kind: :error, duration: 8s)
  }
}

pub fn step_back() {
  var restored = copy @current
  if @history.undo(edit restored) { @store.set(restored) }
}

pub fn step_forward() {
  var restored = copy @current
  if @history.redo(edit restored) { @store.set(restored) }
}
