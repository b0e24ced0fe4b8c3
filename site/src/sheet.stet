// Splits text that was copied from a spreadsheet into its lines and cells.
import csv
import unicode

// A quoted cell may run over several lines of the text, so a line goes from `number` to `last`.
pub data Line { number: Size, last: Size, cells: List<Text> }

// If a quote is out of place, `lines` stops before the line that `broken_at` gives. `dittoed` has
// the number of each line that has a ditto mark, which is read as an empty cell.
pub data Sheet { lines: List<Line>, broken_at: Size? = none, dittoed: List<Size> = [] }

// A spreadsheet's clipboard doesn't quote a cell just because it has a quote in it.
const leniency = csv.Leniency { quotes: :allow_stray, trim_around_quotes: true }

// Cells are trimmed, and a line that has only empty ones is blank.
pub fn read(text: Str) -> Sheet {
  written = text.replace("\r\n", "\n").replace("\r", "\n")
  first_line = written.lines().first_where(line => not unicode.trim(line).is_empty()) else ""
  separator: csv.Separator = if first_line.has('\t') { '\t' } else { ',' }
  (cleared, dittoed) = without_ditto_marks(written, separator)
  repaired = csv.repair(cleared, separator, leniency)
  var reader = csv.reader(repaired, separator), lines = List<Line>()
  loop {
    has_line = reader.next() catch error { return Sheet { lines, broken_at: error.line, dittoed } }
    if not has_line { return Sheet { lines, dittoed } }
    cells = reader.row.map(cell => Text(unicode.trim(cell)))
    if cells.all(cell => cell.is_empty()) { continue }
    breaks = reader.row.sum(cell => cell.bytes.count(byte => byte == '\n'))
    lines.push(Line { number: reader.line, last: reader.line + breaks, cells })
  }
}

// A ditto mark is a quote that stands alone where a cell begins. As CSV, it would open a cell that
// swallows every row down to the next one. This gives the numbers of their lines too.
fn without_ditto_marks(text: Str, separator: csv.Separator) -> (Text, List<Size>) {
  var cleared = "", dittoed = List<Size>(), is_quoted = false
  for index, line in text.lines() {
    for at, piece in line.split(separator).list() {
      if at > 0 { cleared.push(separator) }
      if is_quoted {
        is_quoted = not has_closing_quote(piece)
      } else if unicode.trim(piece) == "\"" {
        if dittoed.last() != index + 1 { dittoed.push(index + 1) }
        continue
      } else if piece.trim().strip_prefix("\"") is some(inside) {
        is_quoted = not has_closing_quote(inside)
      }

      cleared.add(piece)
    }

    cleared.add("\n")
  }

  (cleared, dittoed)
}

// Inside a quoted cell, two quotes stand for one.
fn has_closing_quote(inside: Str) -> Bool { inside.replace("\"\"", "").has('"') }
