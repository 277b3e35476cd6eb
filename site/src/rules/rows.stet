// Cuts pasted text into rows of animal, sire and dam.
import ./columns { Columns }
import ./cutting { Line, Problem, cut_lines, misplaced_quote }
import ./herd { Role }
import ./hidden_lines { hidden_line }
import ./ignored_columns { LikelierColumn, likelier_columns }
import ./list_marks { without_marks }
import ./numbers { contradictions }
import ./sheet { Sheet }
import ./splitting { split_into_sheets }

pub data Row { line: Size, animal: Text, sire: Text, dam: Text }

pub fn Row.parent(self, role: Role) -> Str {
  match role {
    :sire => @sire
    :dam => @dam
  }
}

// The rows that could be read, what's wrong with the text, and what's only doubtful about it.
pub data Extract {
  rows: List<Row>,
  problems: List<Problem>,
  likelier_columns: List<LikelierColumn>,
}

pub fn read(text: Str) -> Extract {
  var rows = List<Row>(), problems = List<Problem>(), headed = List<(Sheet, Columns)>()
  for sheet in take split_into_sheets(cut_lines(without_marks(text.lines()), edit problems)) {
    columns = Columns.of(sheet) catch problem {
      problems.push(problem)
      continue
    }

    if sheet.heading is some(heading) and hidden_line(columns, heading) is some(problem) {
      problems.push(problem)
    }

    for line in sheet.lines {
      row = read_row(columns, line) catch problem {
        problems.push(problem)
        continue
      }

      rows.push(row)
    }

    if sheet.heading is not none { headed.push((sheet, columns)) }
  }

  // These compare the columns that aren't read with those that are, across all the sheets.
  problems.extend(contradictions(headed))
  likelier = likelier_columns(headed, rows)
  Extract { rows, problems, likelier_columns: likelier }
}

fn read_row(columns: Columns, line: Line) -> Row {
  cells = line.cells
  if hidden_line(columns, line) is some(problem) { fail problem }
  if line.loose.any(at => columns.has_name(at)) { fail line.problem(misplaced_quote) }

  // Between spaces an empty cell can't be seen, so a short line might lack any of its columns.
  if not columns.fit(cells) or (line.is_cut_at_spaces and cells.size < columns.count) {
    found = "This has {cells.size.with_noun("part", "parts")}, and needs {columns.count}."
    fail line.problem("{found} Write animal, sire, dam, with ? for an unknown parent.")
  }

  if line.rival is some(mark)
      and [columns.animal, columns.sire, columns.dam].any(at => cells[at].has(mark)) {
    fail line.problem("This could also be cut at “{Char(mark)}”. Put quotes round each name.")
  }

  Row {
    line: line.number,
    animal: cells[columns.animal],
    sire: cells[columns.sire],
    dam: cells[columns.dam],
  }
}
