// Cuts pasted text into lines of cells.
import csv
import ./headings { parent_columns }
import ./names

// Lines count from 1.
pub data Problem { line: Size, message: Text }

// `rival` is the separator that the line would have had, if its heading's hadn't overruled it.
pub data Line { number: Size, cells: List<Text>, is_cut_at_spaces: Bool, separator: csv.Separator?, rival: csv.Separator? }

const marks: List<csv.Separator> = [';', '|', ',']

pub fn Line.problem(self, message: Str) -> Problem { Problem { line: @number, message } }

pub fn Line.known_key(self, at: Int) -> Text? {
  cell = try @cells.get(at)
  if names.is_unknown(cell) { none } else { names.key(cell) }
}

pub fn cut_lines(text: [Str], edit problems: List<Problem>) -> List<Line> {
  written = text.filter(line => not is_skipped(line, has_tab_columns: false))
  has_tab_columns = written.any(line => line.trim().has('\t') and separator(line) == '\t')

  // Spaces only separate names if nothing else does, or "Big Sky Duke" would be a whole family.
  is_cut_at_spaces = written.all(line => separator(line) is none)

  // For the same reason, it takes two of them if some full line has a space within a name.
  has_long_names = is_cut_at_spaces and written.any(line => {
    cells = cut_at_gaps(line)
    cells.size >= 3 and cells.any(cell => cell.has(' '))
  })

  var lines = List<Line>(), heading_mark: csv.Separator? = none
  for index, line in text {
    if is_skipped(line, has_tab_columns) { continue }
    number = index + 1

    // A spreadsheet's line has no tab between two names if both parents are blank.
    bare = with_quotes_emptied(line)
    is_one_cell = has_tab_columns and has_two(bare, '\t') and not bare.trim().has('\t')
    own: csv.Separator? = if is_one_cell { '\t' } else { separator(bare) }

    // A note may have any punctuation, so a heading's separator comes before all but a tab.
    mark = if own != '\t' and heading_mark is some(usual) and has_two(bare, usual) {
      heading_mark
    } else {
      own
    }

    cells = (if is_cut_at_spaces {
      cut_at_spaces(line, has_long_names)
    } else {
      cut_cells(line, mark)
    }) catch _ {
      problems.push(Problem { line: number, message: "A quotation mark is out of place." })
      continue
    }

    if parent_columns(cells) is not none {
      heading_mark = if mark == '\t' { none } else { mark }
    }

    if cells.any(cell => not cell.is_empty()) {
      rival = if mark == own { none } else { own }
      lines.push(Line { number, cells, is_cut_at_spaces, separator: mark, rival })
    }
  }

  lines
}

// A comment needs a space after its #, since #12 is an ear tag. So is # 12, beside other cells.
fn is_skipped(line: Str, has_tab_columns: Bool) -> Bool {
  remark = line.trim().strip_prefix("# ") else return line.trim() is "" | "#"
  is_tag = names.plain_words(remark).first() is some(word) and names.has_digit(word)
  has_cells = separator(line) is not none or remark.contains("  ") or (has_tab_columns and has_two(line, '\t'))
  not (is_tag and has_cells)
}

fn has_two(line: Str, mark: csv.Separator) -> Bool { line.bytes.count(byte => byte == mark) >= 2 }

// A quotation mark that's never closed hides nothing.
fn with_quotes_emptied(line: Str) -> Text {
  var pieces = line.split('"').list()
  for at in 1..pieces.size - 1 by 2 { pieces[at] = "" }
  pieces.join(`"`)
}

fn separator(line: Str) -> csv.Separator? {
  if marks.first_where(mark => line.has(mark) and are_tabs_beside(line, mark)) is some(found) {
    return found
  }

  if line.trim().has('\t') or line.ends_with("\t\t") { '\t' } else { none }
}

// A tab that's next to a comma, say, only lines the names up.
fn are_tabs_beside(line: Str, mark: csv.Separator) -> Bool {
  pieces = line.split('\t').list().map(piece => piece.trim()).filter(piece => not piece.is_empty())
  for at in 1..pieces.size {
    if pieces[at - 1].bytes.last() != mark and pieces[at][0] != mark { return false }
  }

  true
}

fn cut_cells(line: Str, found: csv.Separator?) -> List<Text> {
  mark = found else return [names.tidy(line)]
  pieces = line.split(mark).list()
  if not line.has('"') { return pieces.map(names.tidy) }
  csv.rows(pieces.map(piece => trim_outside_quotes(piece)).join("{Char(mark)}"), mark)
    .flat_map(row => row.map(cell => names.tidy(cell)))
}

fn trim_outside_quotes(piece: Str) -> Str {
  opened = if piece.trim().starts_with(`"`) { piece.trim_start() } else { piece }
  if piece.trim().ends_with(`"`) { opened.trim_end() } else { opened }
}

// In columns that are lined up with spaces, a single space is part of a name.
pub fn cut_at_spaces(line: Str, has_long_names: Bool) -> List<Text> {
  columns = cut_at_gaps(line)
  if has_long_names or columns.size > 1 { columns } else { names.words(names.tidy(line)) }
}

fn cut_at_gaps(line: Str) -> List<Text> {
  line.split_text("  ").list().map(names.tidy).filter(cell => not cell.is_empty())
}
