// What can stop a paste, and how each problem is worded.
import ./entry
import ./tree { Refusal }
import ./wording
import ./written_hours

pub type Fault =
  | no_rows
  | no_name_column
  | repeated_column(heading: Text)
  | stray_quote
  | ditto_mark
  | extra_cells
  | no_name
  | repeated_name(name: Text, first_line: Size)
  | shared_name(name: Text)
  | no_language(name: Text)
  | bad_hours(written: Text, mistake: written_hours.Mistake)
  | bad_calls(written: Text)
  | unknown_caller(name: Text)
  | broken_rule(Refusal)
  | member_left_out(name: Text, caller: Text)

pub data Problem { line: Size?, fault: Fault }

pub data Problems { found: List<Problem> }

// Fails with just this problem.
pub fn stop(line: Size?, fault: Fault) -> never {
  fail Problems { found: [Problem { line, fault }] }
}

pub fn explain(problem: Problem) -> Text {
  place = problem.line.map(line => "Line {line}: ") else ""
  place + match problem.fault {
    :no_rows => "The list needs a line of headings, and then a line for each member."
    :no_name_column => "The first line has to have the headings, and one of them has to be Name."
    :repeated_column(heading) => "Two columns are headed {heading}."
    :stray_quote => "A quoted cell doesn’t end properly, so nothing from here on can be read."
    :ditto_mark => "A quote mark stands alone at the start of a cell. If it’s a ditto mark, delete it or write the cell out."
    :extra_cells => "There are more cells than headings. A cell with a comma in it needs quotes."
    :no_name => entry.Problem.no_name.explanation
    :repeated_name(name, first_line) => "“{name}” repeats the name on line {first_line}."
    :shared_name(name) => "Two members of the tree are called {name}. Rename one of them first."
    :no_language(name) => "{name} needs at least one language."
    :bad_hours(written, :unreadable) =>
      "The hours “{written}” can’t be read. Write them like 9 am-5:30pm, 09:00-17:30 or any time."
    :bad_hours(written, :off_the_half_hour) => "“{written}” has a time that isn’t on the half hour."
    :bad_calls(written) => "Calls has to be a whole number, and not “{written}”."
    :unknown_caller(name) => "The caller “{name}” isn’t in the tree or the list."
    :broken_rule(refusal) => wording.explain(refusal)
    :member_left_out(name, caller) =>
      "{name} is in the tree now, but would be left out, since no place was found for {caller}."
  }
}
