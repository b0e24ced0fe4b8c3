// Reads a pasted list of members. It says who each row is about, and what they'd have changed.
import unicode
import ./entry
import ./hours { Span }
import ./member { Id }
import ./sheet { Line }
import ./tree { Members, Refusal }
import ./wording
import ./written_hours

// A detail is none if its cell is empty.
pub data Row {
  line: Size,
  name: Text,
  phone: Text? = none,
  languages: List<Text>? = none,
  hours: List<Span>? = none,
  offered: Size? = none,
  caller: Id? = none,
}

// A member's row is under their id, and a newcomer's under one that no member has.
pub type Rows = Map<Id, Row>

// A row whose quoted cell runs over several lines, and so may have swallowed other rows. `name` is
// the row's member, or none for the headings.
pub data LongRow { key first: Size, last: Size, name: Text? }

// `ignored` has the headings of the columns that weren't read.
pub data MemberList { rows: Rows, ignored: List<Text>, long_rows: List<LongRow> }

pub type Fault =
  | no_rows
  | no_name_column
  | repeated_column(heading: Text)
  | stray_quote
  | ditto_mark
  | extra_cells
  | no_name
  | repeated_name(name: Text, first_line: Size)
  | shared_name(name: Text)
  | no_language(name: Text)
  | bad_hours(written: Text, mistake: written_hours.Mistake)
  | bad_calls(written: Text)
  | unknown_caller(name: Text)
  | broken_rule(Refusal)
  | member_left_out(name: Text, caller: Text)

pub data Problem { line: Size?, fault: Fault }

pub data Problems { found: List<Problem> }

type Column = name | phone | languages | hours | calls | caller

// What's known while the rows are read. Names are keyed by `entry.key_of`.
type Reader {
  headings: List<Text>,
  members: Members,
  ids: Map<Text, List<Id>> = Map(),
  languages: List<Text>,
  rows: Rows = Map(),
  problems: List<Problem> = [],
}

// Fails with all of the problems, in the order of their lines.
pub fn read(text: Str, members: Members) -> MemberList {
  pasted = sheet.read(text)
  var found = pasted.dittoed.map(line => Problem { line, fault: :ditto_mark })
  if pasted.broken_at is some(line) { found.push(Problem { line, fault: :stray_quote }) }
  if found.is_empty() and pasted.lines.is_empty() { stop(none, :no_rows) }
  top = pasted.lines.first() else fail Problems { found }
  lines = pasted.lines[1..]
  var reader = Reader { headings: top.cells, members, languages: entry.known_languages(members) }
  reader.check_headings(top.number)
  reader.learn_names(lines)
  for line in lines { reader.read_row(line) }

  found += reader.problems
  if pasted.broken_at is not none {
    // A caller's own row may be among those that couldn't be read.
    found.retain(problem => problem.fault is not :unknown_caller(_))
  }

  if not found.is_empty() {
    fail Problems { found: found.sorted_by(it => it.line else 0) }
  }

  if lines.is_empty() { stop(none, :no_rows) }
  long_rows =
    pasted.lines.filter(line => line.last > line.number).map(line => reader.long_row(line))
  MemberList { rows: reader.rows, ignored: ignored_columns(top.cells, lines), long_rows }
}

pub fn stop(line: Size?, fault: Fault) -> never {
  fail Problems { found: [Problem { line, fault }] }
}

fn column_of(heading: Str) -> Column? { Column.from_name(heading.lower_ascii()) }

// A column with no heading is only worth a mention if there's something in it.
fn ignored_columns(headings: [Text], lines: [Line]) -> List<Text> {
  var ignored = List<Text>()
  for index, heading in headings {
    if heading.is_empty() {
      is_used = lines.any(line => line.cells.get(index) is some(cell) and not cell.is_empty())
      if is_used { ignored.push("column {index + 1}") }
    } else if column_of(heading) is none {
      ignored.push(heading)
    }
  }

  ignored
}

fn Reader.note(edit self, line: Size, fault: Fault) { @problems.push(Problem { line, fault }) }

fn Reader.check_headings(edit self, line: Size) {
  if @position(:name) is none { stop(line, :no_name_column) }
  for index, heading in copy @headings {
    if column_of(heading) is some(column) and @position(column) != index {
      @note(line, :repeated_column(heading))
    }
  }
}

fn Reader.position(self, column: Column) -> Size? {
  @headings.find_where(heading => column_of(heading) == column)
}

// A row may stop short of the last columns.
fn Reader.written(self, line: Line, column: Column) -> Text? {
  text = try line.cells.get(try @position(column))
  if text.is_empty() { none } else { text }
}

// The form's fields have no line breaks, so a cell is put on one line.
fn Reader.cell(self, line: Line, column: Column) -> Text? {
  @written(line, column).map(text => text.lines().map(part => part.trim()).join(" "))
}

fn Reader.items(self, line: Line, column: Column) -> List<Text>? {
  separated = (try @written(line, column)).replace(";", ",").replace("\n", ",")
  separated.split(',').list().map(it => Text(unicode.trim(it))).filter(it => not it.is_empty())
}

// Everyone gets an id first, since a row may name a caller whose own row comes later.
fn Reader.learn_names(edit self, lines: [Line]) {
  for id, person in @members { @ids.get_or_insert(entry.key_of(person.name), []).push(id) }

  var next = 1
  for line in lines {
    key = entry.key_of(@cell(line, :name) else continue)
    if @ids.has(key) { continue }
    while @members.has(next) { next += 1 }
    @ids[key] = [next]
    next += 1
  }
}

// A tree that was saved long ago may have two members of one name.
fn Reader.id_of(edit self, line: Size, name: Str) -> Id? {
  match copy @ids.get(entry.key_of(name)) {
    some([id]) => return id
    some(_) => @note(line, :shared_name(name))
    none => @note(line, :unknown_caller(name))
  }

  none
}

fn Reader.read_row(edit self, line: Line) {
  for index, cell in line.cells {
    if index >= @headings.size and not cell.is_empty() {
      @note(line.number, :extra_cells)
      break
    }
  }

  id = @subject(line)
  row = Row {
    line: line.number,
    name: @cell(line, :name) else "",
    phone: @cell(line, :phone),
    languages: @read_languages(line, id),
    hours: @read_hours(line),
    offered: @read_calls(line),
    caller: if @cell(line, :caller) is some(name) { @id_of(line.number, name) } else { none },
  }

  if id is some(it) { @rows[it] = row }
}

// Whom a row is about, unless there's a problem with its name.
fn Reader.subject(edit self, line: Line) -> Id? {
  name = @cell(line, :name) else {
    @note(line.number, :no_name)
    return none
  }

  id = try @id_of(line.number, name)
  first_line = @rows.get(id)?.line else return id
  @note(line.number, :repeated_name(name, first_line))
  none
}

fn Reader.read_languages(edit self, line: Line, id: Id?) -> List<Text>? {
  languages = @items(line, :languages).map(typed => entry.respelled(typed, @languages))
  for language in languages else [] {
    if not @languages.has(language) { @languages.push(language) }
  }

  if id is some(it) and (languages.map(all => all.is_empty()) else (not @members.has(it))) {
    @note(line.number, :no_language(@cell(line, :name) else panic("a row with an id has a name")))
  }

  languages
}

fn Reader.read_hours(edit self, line: Line) -> List<Span>? {
  written = try @items(line, :hours)
  if written.is_empty() {
    @note(line.number, :bad_hours(try @cell(line, :hours), :unreadable))
  }

  var spans = List<Span>()
  for item in written {
    spans.push(written_hours.read(item) catch mistake {
      @note(line.number, :bad_hours(item, mistake))
      continue
    })
  }

  if spans.has(hours.all_day) { [hours.all_day] } else { spans }
}

fn Reader.read_calls(edit self, line: Line) -> Size? {
  written = try @cell(line, :calls)
  if written.parse_digits(10) is some(number) and Size.of(number) is some(calls) { return calls }
  @note(line.number, :bad_calls(written))
  none
}

fn Reader.long_row(self, line: Line) -> LongRow {
  id = @rows.keys().first_where(it => @rows[it].line == line.number)
  name = id.map(it => @members.get(it)?.name else @rows[it].name)
  LongRow { first: line.number, last: line.last, name }
}

pub fn LongRow.explain(self) -> Text {
  whose = @name.map(name => "{name}’s") else "the headings"
  "Lines {@first} to {@last} were read as one row, {whose}."
}

pub fn explain(problem: Problem) -> Text {
  place = problem.line.map(line => "Line {line}: ") else ""
  place + match problem.fault {
    :no_rows => "The list needs a line of headings, and then a line for each member."
    :no_name_column => "The first line has to have the headings, and one of them has to be Name."
    :repeated_column(heading) => "Two columns are headed {heading}."
    :stray_quote => "A quoted cell doesn’t end properly, so nothing from here on can be read."
    :ditto_mark => "A quote mark stands alone at the start of a cell. If it’s a ditto mark, delete it or write the cell out."
    :extra_cells => "There are more cells than headings. A cell with a comma in it needs quotes."
    :no_name => entry.Problem.no_name.explanation
    :repeated_name(name, first_line) => "“{name}” repeats the name on line {first_line}."
    :shared_name(name) => "Two members of the tree are called {name}. Rename one of them first."
    :no_language(name) => "{name} needs at least one language."
    :bad_hours(written, :unreadable) =>
      "The hours “{written}” can’t be read. Write them like 9 am-5:30pm, 09:00-17:30 or any time."
    :bad_hours(written, :off_the_half_hour) => "“{written}” has a time that isn’t on the half hour."
    :bad_calls(written) => "Calls has to be a whole number, and not “{written}”."
    :unknown_caller(name) => "The caller “{name}” isn’t in the tree or the list."
    :broken_rule(refusal) => wording.explain(refusal)
    :member_left_out(name, caller) =>
      "{name} is in the tree now, but would be left out, since no place was found for {caller}."
  }
}
