// A quote that was left open may be closed by an inch mark further down, with animals in between.
import ./columns { Columns }
import ./cutting { Line, Problem, RunOn, misplaced_quote }
import ./headings { parent_columns, positions }

// Refuses the line if one of its quotes runs on over what could be an animal's line.
pub fn hidden_line(columns: Columns, line: Line) -> Problem? {
  number =
    try line.run_ons.filter_map(run_on => first_hidden(columns, run_on, line.cells.size)).first()
  line.problem(
    "{misplaced_quote} It runs on over line {number}, which could be an animal’s. Close it, or put the note on one line."
  )
}

fn first_hidden(columns: Columns, run_on: RunOn, width: Size) -> Size? {
  // The last line goes on after the quote, and so may its names, if the quote doesn't end in one.
  last = run_on.lines.size - 1
  closing = run_on.lines[last].size - 1
  reach = if columns.has_name(closing) { closing } else { closing + width - 1 - run_on.column }
  ends_on_full_line = columns.last_name() <= reach

  for nth, cells in run_on.lines {
    is_hidden = if nth == last {
      ends_on_full_line and finds_name(columns, cells, 0)
    } else {
      // It may be a whole line, or the rest of the one that the quote began in.
      (nth > 0 and are_filled(columns, cells, 0))
        or (ends_on_full_line and are_filled(columns, cells, run_on.column))
    }

    // The animals under another heading may have fewer columns than these.
    if is_hidden or (nth > 0 and parent_columns(cells) is not none) { return run_on.number + nth }
  }

  none
}

// These take cells that begin in column `start`.
fn finds_name(columns: Columns, cells: [Text], start: Size) -> Bool {
  positions(cells).any(at => columns.has_name(start + at) and not cells[at].is_empty())
}

fn are_filled(columns: Columns, cells: [Text], start: Size) -> Bool {
  finds_name(columns, cells, start) and start + cells.size > columns.last_name()
}
