// Cuts pasted text into lines of cells.
import csv
import ./headings { parent_columns }
import ./names
import ./quoting

// Lines count from 1.
pub data Problem { line: Size, message: Text }

// If a quoted cell has line breaks, this covers several lines of the text, and has the first's
// number.
pub data Line {
  number: Size,
  cells: List<Text>,
  is_cut_at_spaces: Bool = false,
  separator: csv.Separator? = none,
  // The separator that the line would have had, if its heading's hadn't overruled it.
  rival: csv.Separator? = none,
  // The cells with a stray quotation mark or a line break, which a note may have but a name may
  // not.
  loose: List<Size> = [],
  run_ons: List<RunOn> = [],
}

// A quoted cell that opens on line `number` and goes on below. Each of its lines is cut as if the
// quotes weren't there.
pub data RunOn { number: Size, column: Size, lines: List<List<Text>> }

pub const misplaced_quote = "A quotation mark is out of place."

const marks: List<csv.Separator> = [';', '|', ',']
const all_separators: List<csv.Separator> = marks + ['\t']

pub fn Line.problem(self, message: Str) -> Problem { Problem { line: @number, message } }

pub fn Line.last_number(self) -> Size {
  run_on = @run_ons.last() else return @number
  run_on.number + run_on.lines.size - 1
}

pub fn Line.known_key(self, at: Int) -> Text? {
  cell = try @cells.get(at)
  if names.is_unknown(cell) { none } else { names.key(cell) }
}

pub fn cut_lines(text: [Str], edit problems: List<Problem>) -> List<Line> {
  written = text.filter(line => not is_skipped(line, has_tab_columns: false))
  has_tab_columns = written.any(line => line.trim().has('\t') and separator(line) == '\t')

  // Spaces only separate names if nothing else does, or "Big Sky Duke" would be a whole family.
  is_cut_at_spaces = written.all(line => separator(line) is none)

  // For the same reason, it takes two of them if some full line has a space within a name.
  has_long_names = is_cut_at_spaces and written.any(line => {
    cells = cut_at_gaps(line)
    cells.size >= 3 and cells.any(cell => cell.has(' '))
  })

  // A quote may run on, so each line is cut from all that's left of the text.
  whole = text.join("\n")
  var cutter = Cutter { has_tab_columns }, lines = List<Line>(), start = 0, covered = 0
  for index, written_line in text {
    rest = whole[start..]
    start += written_line.size + 1
    number = index + 1
    if number <= covered or is_skipped(written_line, has_tab_columns) { continue }

    line = if is_cut_at_spaces {
      Line { number, cells: cut_at_spaces(written_line, has_long_names), is_cut_at_spaces }
    } else {
      cutter.first_line(rest, number) catch problem {
        problems.push(problem)
        covered = problem.line
        continue
      }
    }

    covered = line.last_number()
    if parent_columns(line.cells) is not none {
      cutter.heading_mark = if line.separator == '\t' { none } else { line.separator }
    }

    if line.cells.any(cell => not cell.is_empty()) { lines.push(line) }
  }

  lines
}

type Cutter { has_tab_columns: Bool, heading_mark: csv.Separator? = none }

// Returns the line's separator, and its rival.
fn Cutter.separators(self, bare: Str) -> (csv.Separator?, csv.Separator?) {
  // A spreadsheet's line has no tab between two names if both parents are blank.
  is_one_cell = @has_tab_columns and has_two(bare, '\t') and not bare.trim().has('\t')
  own: csv.Separator? = if is_one_cell { '\t' } else { separator(bare) }

  // A note may have any punctuation, so a heading's separator comes before all but a tab.
  usual = @heading_mark else return (own, none)
  if own == '\t' or own == usual or not has_two(bare, usual) { return (own, none) }
  if own is some(mark) and is_next_heading(bare, mark, usual) { (own, none) } else { (usual, own) }
}

// A title may have punctuation too, as "Born (d,m,y)" does.
fn is_next_heading(line: Str, own: csv.Separator, usual: csv.Separator) -> Bool {
  cells = line.split(own).list().map(names.tidy)
  cells.size > line.split(usual).list().size and parent_columns(cells) is not none
}

// The first line without what's quoted. Until its separator is known, a quote may follow any. But
// one that runs on could then hide the rest of the line, so there the sheet's own is tried first.
fn Cutter.bare_line(self, text: Str) -> Text {
  line = text.cut('\n').0
  if not line.has('"') { return line }
  if quoting.first_row(line, all_separators).any(cell => quoting.of(cell) == :unclosed) {
    usual = @heading_mark else '\t'
    bare = quoting.emptied(text, [usual])
    if has_two(bare, usual) { return bare }
  }

  quoting.emptied(text, all_separators)
}

fn Cutter.first_line(self, text: Str, number: Size) -> Line {
  (found, rival) = @separators(@bare_line(text))
  mark = found else return Line { number, cells: [names.tidy(text.cut('\n').0)] }

  var line = Line { number, cells: [], separator: mark, rival }
  for column, cell in quoting.first_row(text, [mark]) {
    (kind, contents) = (quoting.of(cell), quoting.contents(cell))
    if kind == :unclosed {
      fail Problem { line: line.last_number(), message: misplaced_quote }
    }

    line.cells.push(names.tidy(contents))
    if kind == :stray or contents.has('\n') { line.loose.push(column) }
    if contents.has('\n') {
      line.run_ons.push(RunOn {
        number: line.last_number(),
        column,
        lines: @cut_unquoted(contents, mark),
      })
    }
  }

  line
}

// After the first, a line may be a comment, or have a separator of its own.
fn Cutter.cut_unquoted(self, contents: Str, mark: csv.Separator) -> List<List<Text>> {
  var lines = List<List<Text>>()
  for nth, part in contents.split('\n').list() {
    own = if nth > 0 and @separators(part).0 is some(other) and has_two(part, other) {
      other
    } else {
      mark
    }

    is_comment = nth > 0 and not part.is_blank() and is_skipped(part, @has_tab_columns)
    lines.push(if is_comment { [""] } else { part.split(own).list().map(names.tidy) })
  }

  lines
}

// A comment needs a space after its #, since #12 is an ear tag. So is # 12, beside other cells.
fn is_skipped(line: Str, has_tab_columns: Bool) -> Bool {
  remark = line.trim().strip_prefix("# ") else return line.trim() is "" | "#"
  is_tag = names.plain_words(remark).first() is some(word) and names.has_digit(word)
  has_cells = separator(line) is not none
    or remark.contains("  ")
    or (has_tab_columns and has_two(line, '\t'))
  not (is_tag and has_cells)
}

fn has_two(line: Str, mark: csv.Separator) -> Bool { line.bytes.count(byte => byte == mark) >= 2 }

fn separator(line: Str) -> csv.Separator? {
  if marks.first_where(mark => line.has(mark) and are_tabs_beside(line, mark)) is some(found) {
    return found
  }

  if line.trim().has('\t') or line.ends_with("\t\t") { '\t' } else { none }
}

// A tab that's next to a comma, say, only lines the names up.
fn are_tabs_beside(line: Str, mark: csv.Separator) -> Bool {
  pieces = line.split('\t').list().map(piece => piece.trim()).filter(piece => not piece.is_empty())
  for at in 1..pieces.size {
    if pieces[at - 1].bytes.last() != mark and pieces[at][0] != mark { return false }
  }

  true
}

// In columns that are lined up with spaces, a single space is part of a name.
pub fn cut_at_spaces(line: Str, has_long_names: Bool) -> List<Text> {
  columns = cut_at_gaps(line)
  if has_long_names or columns.size > 1 { columns } else { names.words(names.tidy(line)) }
}

fn cut_at_gaps(line: Str) -> List<Text> {
  line.split_text("  ").list().map(names.tidy).filter(cell => not cell.is_empty())
}
