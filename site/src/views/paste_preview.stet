// All that a paste would do.
import fields
import extra/data_table
import ../clock
import ../days { Usual, usual_time }
import ../forecast { Forecast }
import ../hours
import ../member { Id }
import ../paste { Detail, Preview }
import ../tree { Members }
import ../wording

pub view PastePreview(preview: Preview) {
  live forecast = Forecast.of(preview.after)
  live changes = preview.changes()
  (was, now) = (preview.base.members, preview.after.tree.members)

  <div class="preview">
    <div class="outcome" role="status" tabindex="-1" autofocus>
      if preview.changes_nothing() { <p><b>"Nothing would change."</b></p> }
      if preview.replaces_example() {
        <p>"This starts a new tree, in place of the example."</p>
      }
      <p>
        "If everyone answers, the last person hears at "
        <b>{clock.time_and_day(@forecast.usual.finish())}</b> "."
      </p>
      marked = @forecast.today.relay.unreachable
      if not marked.is_empty() {
        <p>
          "With {wording.names(now, marked)} still marked unreachable, the word reaches "
          "{@forecast.today.relay.reached()} of {now.size} by {clock.time_and_day(@forecast.today.finish())}."
        </p>
      }
      if not preview.ignored.is_empty() {
        <p>
          "Ignored {if preview.ignored.size == 1 { "column" } else { "columns" }}: {preview.ignored.join(", ")}."
        </p>
      }
      for long_row in preview.long_rows { <p>{long_row.explain()}</p> }
    </div>
    if not preview.left_out.is_empty() {
      <section class="left-out">
        <h3>"{preview.left_out.size} left out"</h3>
        <ul>
          for person in preview.left_out key person.id { <li>{paste.explain(person)}</li> }
        </ul>
      </section>
    }
    if not @changes.is_empty() {
      <section class="changes">
        <h3>{@changes.size.with_noun("change", "changes")}</h3>
        <ul>
          for index, (id, detail) in @changes key index { <li>{change(was, now, id, detail)}</li> }
        </ul>
      </section>
    }
    if not preview.added().is_empty() { <Added ids={preview.added()} usual={@forecast.usual}/> }
  </div>
}

fn change(was: Members, now: Members, id: Id, detail: Detail) -> Text {
  (name, earlier) = (now[id].name, shown(was, id, detail))
  if detail == :backup {
    return "{earlier} would no longer be {name}’s backup, being in {name}’s own branch."
  }

  "{name}’s {detail.label}: {earlier} → {shown(now, id, detail)}"
}

fn shown(members: Members, id: Id, detail: Detail) -> Text {
  person = members[id]
  match detail {
    :phone => if person.phone.is_empty() { "none" } else { person.phone }
    :languages => person.languages.join(", ")
    :hours => hours.describe(person.hours)
    :offered => "{person.offered}"
    :caller => person.caller.map(it => members[it].name) else "Starts the calls"
    :backup => person.backup.map(it => members[it].name) else "none"
  }
}

pub data Newcomer {
  id: Int,
  name: Text,
  caller: Text,
  hears: Int,
  phone: Text,
  languages: Text,
  hours: Text,
  offered: Int,
}

pub Newcomer is fields.Fields

fn newcomer(usual: Usual, id: Id) -> Newcomer {
  members = usual.relay.tree.members
  Newcomer {
    id,
    name: members[id].name,
    caller: shown(members, id, :caller),
    hears: usual_time(usual, id),
    phone: members[id].phone,
    languages: shown(members, id, :languages),
    hours: shown(members, id, :hours),
    offered: members[id].offered,
  }
}

view Added(ids: [Id], usual: Usual) {
  live newcomers = ids.map(id => newcomer(usual, id))
  live columns = [
    data_table.column("name", "Name"),
    data_table.column("caller", "Caller"),
    data_table.column("hears", "Hears", searchable: false),
    data_table.column("phone", "Number", sortable: false),
    data_table.column("languages", "Languages"),
    data_table.column("hours", "Hours", sortable: false),
    data_table.column("offered", "Calls", numeric: true),
  ]
  live table = data_table.table(@newcomers, it => "{it.id}", @columns, default_sort: "hears")

  <section class="added">
    <h3>"{ids.size} added"</h3>
    <data_table.Table table={@table} label="Newcomers">
      view cell(row, field) {
        if field == "hears" {
          {clock.time_and_day(row.hears)}
        } else {
          {@table.cell_text(row, field)}
        }
      }
    </data_table.Table>
    <data_table.Footer table={@table}/>
  </section>
}
