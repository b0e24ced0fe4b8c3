// Splits text that was copied from a spreadsheet into its lines and cells.
import csv
import unicode

// `number` is where the line begins in the text, since a quoted cell may run over several.
pub data Line { number: Size, cells: List<Text> }

// If a quote is out of place, `lines` stops before the line that `broken_at` gives.
pub data Sheet { lines: List<Line>, broken_at: Size? }

// A spreadsheet's clipboard doesn't quote a cell just because it has a quote in it.
const leniency = csv.Leniency { quotes: :allow_stray, trim_around_quotes: true }

// Cells are trimmed, and a line that has only empty ones is blank.
pub fn read(text: Str) -> Sheet {
  first_line = text.lines().first_where(line => not unicode.trim(line).is_empty()) else ""
  separator: csv.Separator = if first_line.has('\t') { '\t' } else { ',' }
  repaired = csv.repair(text, separator, leniency)
  var reader = csv.reader(repaired, separator), lines = List<Line>()
  loop {
    has_line = reader.next() catch error { return Sheet { lines, broken_at: error.line } }
    if not has_line { return Sheet { lines, broken_at: none } }
    cells = reader.row.map(cell => Text(unicode.trim(cell)))
    if cells.any(cell => not cell.is_empty()) { lines.push(Line { number: reader.line, cells }) }
  }
}
