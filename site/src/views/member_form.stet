// The dialog that adds a member or changes one.
import icons { Icon }
import text_search
import widgets/combobox
import widgets/dialog
import ../edits
import ../entry
import ../hours { Span }
import ../member { Id, Member }
import ../state
import ../tree { Refusal }
import ../wording

// `id` is none for someone who isn't in the tree yet.
data Subject { id: Id?, person: Member }

var subject: Subject? = none

pub fn start_adding(caller: Id?) {
  @subject = Subject { id: none, person: entry.newcomer(state.members, caller) }
}

pub fn start_editing(id: Id) { @subject = Subject { id, person: state.members[id] } }

pub view MemberDialog() {
  if @subject is some(subject) {
    title = if subject.id is none { "Add a member" } else { "Edit {subject.person.name}" }

    // A stray click outside mustn't throw away a half-filled form.
    <dialog.AlertDialog aria-label={title} on.close={@subject = none}>
      <h2>{title}</h2>
      <MemberForm id={subject.id} original={subject.person}/>
    </dialog.AlertDialog>
  }
}

view MemberForm(id: Id?, original: Member) {
  var draft = original
  var problem: Text? = none

  fn submit() {
    if id is some(existing) and state.members.get(existing) != original {
      @problem = "This member was changed in another tab. Cancel, and open them again."
      return
    }

    save(id, @draft) catch failure {
      @problem = match failure {
        entry.Problem(mistake) => mistake.explanation
        Refusal(refusal) => wording.explain(refusal)
      }
    }
  }

  <form on.submit={submit()}>
    <div class="pair">
      <label>"Name" <input autofocus autocomplete="off" value={edit @draft.name}/></label>
      <label>"Phone" <input type="tel" autocomplete="off" value={edit @draft.phone}/></label>
    </div>
    <LanguagesField languages={edit @draft.languages}/>
    <HoursField spans={edit @draft.hours}/>
    <div class="pair uneven">
      <label>
        "Calls offered" <input type="number" min="0" required value={edit @draft.offered}/>
      </label>
      if original.caller is not none {
        <label>
          "Regular caller" <select value={edit @draft.caller}><Outsiders head={id}/></select>
        </label>
      }
    </div>
    if original.caller is not none {
      <label>
        "Chosen backup"
        <select aria-label="Chosen backup" value={edit @draft.backup}>
          <option value="">"Let the page choose"</option>
          <Outsiders head={id}/>
        </select>
        <small>"They take the calls that their languages, hours and offer allow."</small>
      </label>
    }
    if @problem is some(problem) { <p class="alert danger" role="alert">{problem}</p> }
    <footer>
      <button type="button" on.click={@subject = none}>"Cancel"</button>
      <button class="primary">"Save"</button>
    </footer>
  </form>
}

fn save(id: Id?, draft: Member) {
  person = entry.tidy(state.members, id, draft)
  saved_id = id else edits.next_id(state.current.tree)
  state.edit_tree(if id is none { :add(person) } else { :update(saved_id, person) })
  state.select(saved_id)
  @subject = none
}

// Neither a caller nor a backup can come from a member's own branch.
view Outsiders(head: Id?) {
  for id in state.members.keys().sorted_by(it => state.members[it].name) {
    if head is some(top) and state.current.tree.is_in_branch(id, top) { continue }
    <option value="{id}">
      "{state.members[id].name} ({tree.spare_calls(state.members, id)} spare)"
    </option>
  }
}

fn as_option(language: Str) -> combobox.Option {
  combobox.Option { value: language, label: language }
}

view LanguagesField(edit languages: List<Text>) {
  var query = ""
  live known = entry.known_languages(state.members)

  <div class="field">
    <label for="languages">"Languages"</label>
    <combobox.MultiSelect
      id="languages"
      allows_custom
      placeholder="Add a language"
      chosen={@languages.map(it => as_option(it))}
      options={@known.filter(it => text_search.contains(it, @query)).map(it => as_option(it))}
      on.search={@query = value}
      on.change={@languages = value.map(it => it.value)}
    />
  </div>
}

const daytime = Span { from: 18, until: 34 }
const evening = Span { from: 36, until: 42 }

view HoursField(edit spans: List<Span>) {
  var is_any_time = @spans == [hours.all_day]

  <div class="field" role="group" aria-label="Available hours">
    <span>"Available hours"</span>
    <label>
      <input
        type="checkbox"
        checked={edit @is_any_time}
        on.change={@spans = [if checked { hours.all_day } else { daytime }]}
      />
      "Any time, day or night"
    </label>
    if not @is_any_time {
      for index, _ in @spans key index {
        <div class="span">
          <SlotField label="Hours {index + 1} from" slot={edit @spans[index].from}/>
          "to"
          <SlotField label="Hours {index + 1} until" slot={edit @spans[index].until}/>
          if index == 0 {
            <button type="button" class="small" on.click={@spans.push(evening)}>
              "More hours"
            </button>
          } else {
            <button
              type="button"
              class="ghost icon small"
              aria-label="Remove hours {index + 1}"
              on.click={_ = @spans.remove(index)}
            >
              <Icon name={icons.x}/>
            </button>
          }
        </div>
      }
    }
  </div>
}

view SlotField(label: Str, edit slot: hours.Slot) {
  <select aria-label={label} value={edit @slot}>
    for choice in 0..hours.slots_a_day {
      <option value="{choice}">{hours.slot_name(choice)}</option>
    }
  </select>
}
