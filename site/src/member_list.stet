// Reads a pasted list of members. It says who each row is about, and what they'd have changed.
import unicode
import ./entry
import ./hours { Span }
import ./list_problems { Fault, Problem, Problems }
import ./member { Id }
import ./sheet { Line, Sheet }
import ./tree { Members }
import ./written_hours

// A detail is none if its cell is empty.
pub data Row {
  line: Size,
  name: Text,
  phone: Text? = none,
  languages: List<Text>? = none,
  hours: List<Span>? = none,
  offered: Size? = none,
  caller: Id? = none,
}

// A member's row is under their id, and a newcomer's under one that no member has.
pub type Rows = Map<Id, Row>

// A row whose quoted cell runs over several lines, and so may have swallowed other rows. `name` is
// the row's member, or none for the headings.
pub data LongRow { key first: Size, last: Size, name: Text? }

// `ignored` has the headings of the columns that weren't read.
pub data MemberList { rows: Rows, ignored: List<Text>, long_rows: List<LongRow> }

type Column = name | phone | languages | hours | calls | caller

// What's known while the rows are read. Names are keyed by `entry.key_of`. A list `is_cut_short` if
// a stray quote hides the rest of it.
type Reader {
  members: Members,
  languages: List<Text>,
  headings: List<Text> = [],
  is_cut_short: Bool = false,
  ids: Map<Text, List<Id>> = Map(),
  rows: Rows = Map(),
  problems: List<Problem> = [],
}

// Fails with all of the problems.
pub fn read(text: Str, members: Members) -> MemberList {
  pasted = sheet.read(text)
  var reader = Reader { members, languages: entry.known_languages(members) }
  reader.check_quotes(pasted)
  if pasted.lines.first() is some(top) { reader.read_table(top, pasted.lines[1..]) }
  if reader.problems.is_empty() and reader.rows.is_empty() { reader.note(none, :no_rows) }
  if not reader.problems.is_empty() { fail Problems { found: reader.problems } }

  long_rows = pasted.lines.filter(it => it.last > it.number).map(it => reader.long_row(it))
  ignored = ignored_columns(reader.headings, pasted.lines[1..])
  MemberList { rows: reader.rows, ignored, long_rows }
}

fn column_of(heading: Str) -> Column? { Column.from_name(heading.lower_ascii()) }

// A column with no heading is only worth a mention if there's something in it.
fn ignored_columns(headings: [Text], lines: [Line]) -> List<Text> {
  var ignored = List<Text>()
  for index, heading in headings {
    if heading.is_empty() {
      is_used = lines.any(line => line.cells.get(index) is some(cell) and not cell.is_empty())
      if is_used { ignored.push("column {index + 1}") }
    } else if column_of(heading) is none {
      ignored.push(heading)
    }
  }

  ignored
}

fn Reader.note(edit self, line: Size?, fault: Fault) { @problems.push(Problem { line, fault }) }

fn Reader.check_quotes(edit self, pasted: Sheet) {
  for line in pasted.dittoed { @note(line, :ditto_mark) }
  if pasted.broken_at is some(line) {
    @note(line, :stray_quote)
    @is_cut_short = true
  }
}

// The problems end up in the order of their lines, with those of the quotes among them.
fn Reader.read_table(edit self, top: Line, lines: [Line]) {
  @headings = top.cells

  // This may not be a list of members at all, so no other problem is worth showing.
  if @position(:name) is none {
    @problems = [Problem { line: top.number, fault: :no_name_column }]
    return
  }

  @check_headings(top.number)
  @learn_names(lines)
  for line in lines { @read_row(line) }
  @problems.sort_by(it => it.line else 0)
}

fn Reader.check_headings(edit self, line: Size) {
  for index, heading in copy @headings {
    if column_of(heading) is some(column) and @position(column) != index {
      @note(line, :repeated_column(heading))
    }
  }
}

fn Reader.position(self, column: Column) -> Size? {
  @headings.find_where(heading => column_of(heading) == column)
}

// A row may stop short of the last columns.
fn Reader.written(self, line: Line, column: Column) -> Text? {
  text = try line.cells.get(try @position(column))
  if text.is_empty() { none } else { text }
}

// The form's fields have no line breaks, so a cell is put on one line.
fn Reader.cell(self, line: Line, column: Column) -> Text? {
  @written(line, column).map(text => text.lines().map(part => part.trim()).join(" "))
}

fn Reader.items(self, line: Line, column: Column) -> List<Text>? {
  separated = (try @written(line, column)).replace(";", ",").replace("\n", ",")
  separated.split(',').list().map(it => Text(unicode.trim(it))).filter(it => not it.is_empty())
}

// Everyone gets an id first, since a row may name a caller whose own row comes later.
fn Reader.learn_names(edit self, lines: [Line]) {
  for id, person in @members { @ids.get_or_insert(entry.key_of(person.name), []).push(id) }

  var next = 1
  for line in lines {
    key = entry.key_of(@cell(line, :name) else continue)
    if @ids.has(key) { continue }
    while @members.has(next) { next += 1 }
    @ids[key] = [next]
    next += 1
  }
}

// A tree that was saved long ago may have two members of one name.
fn Reader.id_of(edit self, line: Size, name: Str) -> Id? {
  match copy @ids.get(entry.key_of(name)) {
    some([id]) => return id
    some(_) => @note(line, :shared_name(name))
    none if @is_cut_short => {}  // Their row may be among those that couldn't be read.
    none => @note(line, :unknown_caller(name))
  }

  none
}

fn Reader.read_row(edit self, line: Line) {
  for index, cell in line.cells {
    if index >= @headings.size and not cell.is_empty() {
      @note(line.number, :extra_cells)
      break
    }
  }

  id = @subject(line)
  row = Row {
    line: line.number,
    name: @cell(line, :name) else "",
    phone: @cell(line, :phone),
    languages: @read_languages(line, id),
    hours: @read_hours(line),
    offered: @read_calls(line),
    caller: if @cell(line, :caller) is some(name) { @id_of(line.number, name) } else { none },
  }

  if id is some(it) { @rows[it] = row }
}

// Whom a row is about, unless there's a problem with its name.
fn Reader.subject(edit self, line: Line) -> Id? {
  name = @cell(line, :name) else {
    @note(line.number, :no_name)
    return none
  }

  id = try @id_of(line.number, name)
  first_line = @rows.get(id)?.line else return id
  @note(line.number, :repeated_name(name, first_line))
  none
}

fn Reader.read_languages(edit self, line: Line, id: Id?) -> List<Text>? {
  languages = @items(line, :languages).map(typed => entry.respelled(typed, @languages))
  for language in languages else [] {
    if not @languages.has(language) { @languages.push(language) }
  }

  if id is some(it) and (languages.map(all => all.is_empty()) else (not @members.has(it))) {
    @note(line.number, :no_language(@cell(line, :name) else panic("a row with an id has a name")))
  }

  languages
}

fn Reader.read_hours(edit self, line: Line) -> List<Span>? {
  written = try @items(line, :hours)
  if written.is_empty() {
    @note(line.number, :bad_hours(try @cell(line, :hours), :unreadable))
  }

  var spans = List<Span>()
  for item in written {
    spans.push(written_hours.read(item) catch mistake {
      @note(line.number, :bad_hours(item, mistake))
      continue
    })
  }

  if spans.has(hours.all_day) { [hours.all_day] } else { spans }
}

fn Reader.read_calls(edit self, line: Line) -> Size? {
  written = try @cell(line, :calls)
  if written.parse_digits(10) is some(number) and Size.of(number) is some(calls) { return calls }
  @note(line.number, :bad_calls(written))
  none
}

fn Reader.long_row(self, line: Line) -> LongRow {
  id = @rows.keys().first_where(it => @rows[it].line == line.number)
  name = id.map(it => @members.get(it)?.name else @rows[it].name)
  LongRow { first: line.number, last: line.last, name }
}

pub fn LongRow.explain(self) -> Text {
  whose = @name.map(name => "{name}’s") else "the headings"
  "Lines {@first} to {@last} were read as one row, {whose}."
}
