// The marks that an email or a list puts before a line, as in "> 1. ".
import unicode
import ./columns { Columns }
import ./cutting { Line, Problem, cut_at_spaces, cut_lines }
import ./headings { animal_columns, is_numbering_title, parent_columns, positions }
import ./names
import ./sheet { Sheet }
import ./splitting { split_into_sheets }

// Takes off the marks of an email or a list, if every animal's line has one. That needs a first
// reading, to tell those lines from the headings.
pub fn without_marks(written: [Str]) -> List<Str> {
  var lines = written.map(without_any)
  if lines == written { return lines }

  // Any problems are found again in the second reading.
  var problems = List<Problem>(), end = lines.size
  for sheet in reverse split_into_sheets(cut_lines(lines, edit problems)) {
    if sheet.heading is some(heading) {
      // Where a note runs on, the line's later cells are below it.
      unbroken = sheet.lines.map(line => {
        var whole: Text = written[line.number - 1]
        for below in lines[line.number..line.last_number()] { whole.add(below) }
        whole
      })

      has_bullets = is_list(unbroken, heading, () => {
        parents_with_lines(sheet) - parents_with_lines(moved_right(sheet))
      })

      for at in heading.number..end { lines[at] = without_spare(written[at], heading, has_bullets) }

      end = heading.number - 1
    }

    if sheet.lines.any(line => lines[line.number - 1] == written[line.number - 1]) {
      return written
    }
  }

  lines
}

// The sheet as it would be if each line's mark had been its first cell.
fn moved_right(sheet: Sheet) -> Sheet {
  var moved = sheet
  for edit line in moved.lines { line.cells.insert(0, "") }
  moved
}

fn parents_with_lines(sheet: Sheet) -> Int {
  columns = Columns.of(sheet) catch _ { return 0 }
  sheet.count_in(columns.animal, sheet.parents_in(columns.sire, columns.dam))
}

// A line such as "3. 1. 2." may be an animal's, so it isn't made a blank one.
fn without_any(line: Str) -> Str {
  (marks, rest) = split_marks(line)
  if rest.is_blank() and marks.count(mark => mark != ">") > 1 { line } else { rest }
}

// Between tabs or spaces, what looks like a mark may be a cell, such as a dash for an unknown sire.
// It stays if the heading has a column for it, unless it's the bullet of a list.
fn without_spare(line: Str, heading: Line, is_list: Bool) -> Str {
  from line

  // A list's bullet takes up the line's first cell, so it's gone once there's a cell fewer.
  width = cells_under(heading, without_reply_marks(line)).size
  var rest = line
  while first_mark(rest) is some((_, after)) {
    cells = cells_under(heading, rest)
    has_bullet = is_list and cells.size == width
    if not has_bullet and are_cells(split_marks(rest).0, cells, heading) { return rest }
    rest = after
  }

  without_any(line)
}

// Whether these lines all have a bullet, which is any mark but ">", and the heading has no room for
// it. If the only cells too many are blank, they may be the last column's or just trailing tabs.
// Then it goes by `gain`, which is how many more parents have a line if the bullet isn't a cell.
fn is_list(lines: [Text], heading: Line, gain: fn() -> Int) -> Bool {
  if lines.is_empty() or lines.any(line => first_mark(without_reply_marks(line)) is none) {
    return false
  }

  rows = lines.map(line => cells_under(heading, without_reply_marks(line)))
  width = heading.cells.size
  if rows.any(cells => filled_width(cells) > width) { return true }
  if rows.any(cells => cells.size <= width) { return false }

  gained = gain()
  if gained != 0 { return gained > 0 }
  not (is_numbering_title(heading.cells[0]) and rows.all(cells => is_number_mark(cells[0])))
}

fn is_number_mark(cell: Str) -> Bool { names.has_digit(cell) and first_mark(cell) is some((_, "")) }

// Whether each of the line's marks is a whole cell, in a column that could have it.
fn are_cells(marks: [Str], cells: [Text], heading: Line) -> Bool {
  titles = heading.cells
  if filled_width(cells) > titles.size { return false }
  if heading.is_cut_at_spaces and cells.size < titles.size { return false }

  columns = positions(cells).filter(at => not cells[at].is_empty())
  columns.size >= marks.size and positions(cells[..marks.size]).all(nth => {
    cells[columns[nth]] == marks[nth] and can_have(titles, columns[nth], marks[nth])
  })
}

fn can_have(titles: [Text], at: Size, mark: Str) -> Bool {
  if parent_columns(titles) is some((sire, dam)) and (at == sire or at == dam) {
    return mark == "-"
  }

  mark != ">" and animal_columns(titles) != [at]
}

// With any other separator, the blank after a mark doesn't end a cell.
fn cells_under(heading: Line, line: Str) -> List<Text> {
  if heading.is_cut_at_spaces { return cut_at_spaces(line, has_long_names: false) }
  if heading.separator != '\t' { return [] }

  // A mark and then a space is a bullet, even before an empty cell.
  line.split('\t').list().map(cell => "{cell.trim_start()}")
}

fn filled_width(cells: [Text]) -> Int {
  cells.find_last_where(cell => not cell.is_empty()).map(at => at + 1) else 0
}

fn without_reply_marks(line: Str) -> Str {
  var rest = line
  while first_mark(rest) is some((">", after)) { rest = after }
  rest
}

fn split_marks(line: Str) -> (List<Str>, Str) {
  var marks = List<Str>(), rest = line
  while first_mark(rest) is some((mark, after)) {
    marks.push(mark)
    rest = after
  }

  (marks, rest)
}

// Returns the mark, and what follows its blank. A second blank may be the tab after an empty cell.
fn first_mark(line: Str) -> (Str, Str)? {
  start = unicode.split_prefix_where(line, names.is_blank).1
  (number, after_number) = unicode.split_prefix_where(start, c => c.is_digit())
  var rest = after_number
  sign = try rest.next_char()
  is_mark = if number.is_empty() { sign is '>' | '-' | '*' | '•' } else { sign is '.' | ')' }
  if not is_mark { return none }

  // A reply to a reply is quoted with ">>", which counts as one.
  mark = start[..start.size - rest.size]
  if sign == '>' { rest = unicode.split_prefix_where(rest, c => c == '>').1 }
  if names.is_blank(rest.next_char() else ' ') { (mark, rest) } else { none }
}
