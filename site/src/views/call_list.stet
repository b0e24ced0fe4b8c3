// Every call in one table, with the numbers to dial.
import fields
import extra/data_table
import ../clock
import ../outlook
import ../schedule { Call }
import ../state

pub data Line {
  start: Int,
  caller: Text,
  callee: Text,
  phone: Text,
  language: Text,
  note: Text,
  id: Int,
}

pub Line is fields.Fields

fn line(call: Call) -> Line {
  backup_note = call.covering.map(head => "Backup for {state.members[head].name}") else ""
  Line {
    start: call.start,
    caller: state.members[call.caller].name,
    callee: state.members[call.callee].name,
    phone: state.members[call.callee].phone,
    language: outlook.language(state.today, call.callee),
    note: if call.is_answered { backup_note } else { "No answer" },
    id: call.callee,
  }
}

pub view CallList() {
  live lines = state.today.calls().map(call => line(call))
  live columns = [
    data_table.column("start", "Time", searchable: false),
    data_table.column("caller", "Caller"),
    data_table.column("callee", "Phones"),
    data_table.column("phone", "Number", sortable: false),
    data_table.column("language", "Language"),
    data_table.column("note", "Note"),
  ]
  live table = data_table.table(@lines, it => "{it.id}", @columns, default_sort: "start")

  <section class="sheet">
    <data_table.DataTable table={@table} label="Calls">
      view cell(row, field) {
        if field == "start" {
          {clock.time_and_day(row.start)}
        } else {
          {@table.cell_text(row, field)}
        }
      }
    </data_table.DataTable>
  </section>
}
