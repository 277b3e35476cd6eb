// Cuts pasted text into rows of animal, sire and dam.
import csv
import ./herd { Role }
import ./names

// Lines count from 1.
pub data Row { line: Size, animal: Text, sire: Text, dam: Text }
pub data Problem { line: Size, message: Text }

pub fn Row.parent(self, role: Role) -> Str {
  match role {
    :sire => @sire
    :dam => @dam
  }
}

// `rival` is the separator that the line would have had, if its heading's hadn't overruled it.
type Line { number: Size, cells: List<Text>, is_cut_at_spaces: Bool, rival: csv.Separator? }
type Sheet { heading: Line? = none, lines: List<Line> = [] }
type Columns { animal: Size = 0, sire: Size = 1, dam: Size = 2, count: Size = 3 }

const animal_titles: List<Text> = [
  "animal", "name", "id", "tag", "individual", "calf", "bull", "cow", "eartag", "eid", "tattoo",
  "reg", "registration",
]

// A title may end with any of these, in this order, as "Sire's Reg No" does.
const title_endings: List<Text> = ["s", "registration", "reg", "tag", "id", "name", "number", "no"]

// A title with one of these is about some relative. MGS is the maternal grandsire.
const relatives: List<Text> = [
  "sire", "dam", "father", "mother", "mgs", "mgd", "pgs", "pgd", "grandsire", "maternalgrandsire",
  "damsire", "damssire",
]

// Such a column's numbers may match a parent's tag by chance.
const traits: List<Text> = [
  "sex", "gender", "age", "born", "birth", "year", "weight", "pen", "gen", "generation", "parity",
]

const all_titles: List<Text> = animal_titles + relatives + traits

// What follows one of these in a title says how the column names its animals.
const owners: List<Text> = [
  "animal", "individual", "calf", "bull", "cow", "sire", "father", "dam", "mother",
]

const marks: List<csv.Separator> = [';', '|', ',']

pub fn read(text: Str) -> (List<Row>, List<Problem>) {
  var rows = List<Row>(), problems = List<Problem>()
  for sheet in sheets(cut_lines(text, edit problems)) {
    columns = sheet.columns() catch problem {
      problems.push(problem)
      continue
    }

    for line in sheet.lines {
      row = columns.row(line) catch problem {
        problems.push(problem)
        continue
      }

      rows.push(row)
    }
  }

  (rows, problems)
}

fn Columns.row(self, line: Line) -> Row {
  cells = line.cells

  // Between spaces an empty cell can't be seen, so a short line might lack any of its columns.
  if not @fit(cells) or (line.is_cut_at_spaces and cells.size < @count) {
    found = "This has {cells.size.with_noun("part", "parts")}, and needs {@count}."
    fail line.problem("{found} Write animal, sire, dam, with ? for an unknown parent.")
  }

  if line.rival is some(mark) and [@animal, @sire, @dam].any(at => cells[at].has(mark)) {
    fail line.problem("This could also be cut at “{Char(mark)}”. Put quotes round each name.")
  }

  Row { line: line.number, animal: cells[@animal], sire: cells[@sire], dam: cells[@dam] }
}

fn Line.problem(self, message: Str) -> Problem { Problem { line: @number, message } }

// A spreadsheet may add empty cells on the right.
fn Columns.fit(self, cells: [Text]) -> Bool {
  cells.size > max(@animal, max(@sire, @dam))
    and cells[min(@count, cells.size)..].all(cell => cell.is_empty())
}

fn cut_lines(text: Str, edit problems: List<Problem>) -> List<Line> {
  written = text.lines().filter(line => not is_skipped(line))
  has_tab_columns = written.any(line => line.trim().has('\t') and separator(line) == '\t')

  // Spaces only separate names if nothing else does, or "Big Sky Duke" would be a whole family.
  is_cut_at_spaces = written.all(line => separator(line) is none)

  // For the same reason, it takes two of them if some full line has a space within a name.
  has_long_names = is_cut_at_spaces and written.any(line => {
    cells = cut_at_gaps(line)
    cells.size >= 3 and cells.any(cell => cell.has(' '))
  })

  var lines = List<Line>(), heading_mark: csv.Separator? = none
  for index, line in text.lines() {
    if is_skipped(line) { continue }
    number = index + 1

    // A spreadsheet's line has no tab between two names if both parents are blank.
    bare = with_quotes_emptied(line)
    is_one_cell = has_tab_columns and has_two(bare, '\t') and not bare.trim().has('\t')
    own: csv.Separator? = if is_one_cell { '\t' } else { separator(bare) }

    // A note may have any punctuation, so a heading's separator comes before all but a tab.
    mark = if own != '\t' and heading_mark is some(usual) and has_two(bare, usual) {
      heading_mark
    } else {
      own
    }

    cells = (if is_cut_at_spaces {
      cut_at_spaces(line, has_long_names)
    } else {
      cut_cells(line, mark)
    }) catch _ {
      problems.push(Problem { line: number, message: "A quotation mark is out of place." })
      continue
    }

    if parent_columns(cells) is not none {
      heading_mark = if mark == '\t' { none } else { mark }
    }

    if cells.any(cell => not cell.is_empty()) {
      rival = if mark == own { none } else { own }
      lines.push(Line { number, cells, is_cut_at_spaces, rival })
    }
  }

  lines
}

// A comment needs a space after its #, since #12 is an ear tag. So is # 12, if a cell follows it.
fn is_skipped(line: Str) -> Bool {
  remark = line.trim().strip_prefix("# ") else return line.trim() is "" | "#"
  is_tag = names.plain_words(remark).first() is some(word) and names.has_digit(word)
  not (is_tag and (separator(line) is not none or remark.contains("  ")))
}

fn has_two(line: Str, mark: csv.Separator) -> Bool { line.bytes.count(byte => byte == mark) >= 2 }

// A quotation mark that's never closed hides nothing.
fn with_quotes_emptied(line: Str) -> Text {
  var pieces = line.split('"').list()
  for at in 1..pieces.size - 1 by 2 { pieces[at] = "" }
  pieces.join(`"`)
}

fn separator(line: Str) -> csv.Separator? {
  if marks.first_where(mark => line.has(mark) and are_tabs_beside(line, mark)) is some(found) {
    return found
  }

  if line.trim().has('\t') or line.ends_with("\t\t") { '\t' } else { none }
}

// A tab that's next to a comma, say, only lines the names up.
fn are_tabs_beside(line: Str, mark: csv.Separator) -> Bool {
  pieces = line.split('\t').list().map(piece => piece.trim()).filter(piece => not piece.is_empty())
  for at in 1..pieces.size {
    if pieces[at - 1].bytes.last() != mark and pieces[at][0] != mark { return false }
  }

  true
}

fn cut_cells(line: Str, found: csv.Separator?) -> List<Text> {
  mark = found else return [names.tidy(line)]
  pieces = line.split(mark).list()
  if not line.has('"') { return pieces.map(names.tidy) }
  csv.rows(pieces.map(piece => trim_outside_quotes(piece)).join("{Char(mark)}"), mark)
    .flat_map(row => row.map(cell => names.tidy(cell)))
}

fn trim_outside_quotes(piece: Str) -> Str {
  opened = if piece.trim().starts_with(`"`) { piece.trim_start() } else { piece }
  if piece.trim().ends_with(`"`) { opened.trim_end() } else { opened }
}

// In columns that are lined up with spaces, a single space is part of a name.
fn cut_at_spaces(line: Str, has_long_names: Bool) -> List<Text> {
  columns = cut_at_gaps(line)
  if has_long_names or columns.size > 1 { columns } else { names.words(names.tidy(line)) }
}

fn cut_at_gaps(line: Str) -> List<Text> {
  line.split_text("  ").list().map(names.tidy).filter(cell => not cell.is_empty())
}

// Each heading begins a sheet.
fn sheets(lines: [Line]) -> List<Sheet> {
  has_titles = lines.map(line => looks_like_heading(line.cells, lines[0].cells))
  var animals = Set<Text>(), parents = Set<Text>()
  for at, line in lines {
    if has_titles[at] or not Columns {}.fit(line.cells) { continue }
    _ = animals.add(names.key(line.cells[0]))
    for parent in line.cells[1..3] { _ = parents.add(names.key(parent)) }
  }

  var found: List<Sheet> = [Sheet {}]
  for at, line in lines {
    // A textbook's animals may be called Calf, Sire and Dam, and then other lines name them too.
    is_family = Columns {}.fit(line.cells)
      and (line.cells[1..3].any(parent => animals.has(names.key(parent)))
        or (at > 0 and parents.has(names.key(line.cells[0]))))

    if has_titles[at] and not is_family {
      found.push(Sheet { heading: line })
    } else {
      found[found.size - 1].lines.push(line)
    }
  }

  found
}

// Two titles are only enough at the top, since an animal's line may say that it's a Bull and a
// Calf.
fn looks_like_heading(cells: [Text], top: [Text]) -> Bool {
  if cells == top and parent_columns(cells) is not none { return true }
  cells.any(cell => is_title(cell, animal_titles))
    and cells.count(cell => is_title(cell, all_titles)) >= 3
}

fn Sheet.columns(self) -> Columns {
  heading = @heading else return Columns {}
  (sire, dam) = parent_columns(heading.cells)
    else fail heading.problem("A heading needs columns for the Animal, its Sire and its Dam.")
  animal = @animal_column(heading.cells, sire, dam) else fail heading.problem(
    "Which column has the animal, written as it is when it’s a parent? Call that one Animal."
  )

  Columns { animal, sire, dam, count: heading.cells.size }
}

// Returns none if it would be a guess. A row number or a mate may match a parent too, so a match
// only chooses among the columns whose titles could be the animal's.
fn Sheet.animal_column(self, titles: [Text], sire: Size, dam: Size) -> Size? {
  others = positions(titles).filter(at => not is_about_something_else(titles[at]))
  if others.size == 1 { return others[0] }

  parents = Set.of(@lines.flat_map(line => [sire, dam].filter_map(at => line.known_key(at))))
  with_parents = others.filter(at => {
    @lines.any(line => line.known_key(at) is some(name) and parents.has(name))
  })

  titled = others.filter(at => is_title(titles[at], animal_titles))
  likely = titled.filter(at => with_parents.has(at))
  if likely.size == 1 { return likely[0] }

  choices = if likely.is_empty() { titled } else { likely }
  alike = choices.filter(at => naming(titles[at]) == naming(titles[sire]))
  if alike.size == 1 { return alike[0] }

  plain = choices.first_where(at => names.outline(titles[at]) == "animal")

  // If no parent has a line, any of the animal's names will do.
  if plain is none and with_parents.is_empty() { titled.first() } else { plain }
}

// If the parents have both names and numbers, the two are read in the same way.
fn parent_columns(titles: [Text]) -> (Size, Size)? {
  sires = positions(titles).filter(at => is_title(titles[at], ["sire", "father"]))
  dams = positions(titles).filter(at => is_title(titles[at], ["dam", "mother"]))
  for sire in sires {
    if dams.first_where(at => naming(titles[at]) == naming(titles[sire])) is some(dam) {
      return (sire, dam)
    }
  }

  (try sires.first(), try dams.first())
}

fn positions(titles: [Text]) -> List<Size> { List.filled_by(titles.size, at => at) }

// It's "id" for both "ID" and "Sire's ID".
fn naming(title: Str) -> Text {
  outline = names.outline(title)
  owner = owners.first_where(it => outline.starts_with(it)) else return outline
  rest = outline[owner.size..]
  rest.strip_prefix("s") else rest
}

fn Line.known_key(self, at: Int) -> Text? {
  cell = try @cells.get(at)
  if names.is_unknown(cell) { none } else { names.key(cell) }
}

fn is_about_something_else(title: Str) -> Bool {
  relatives.any(relative => names.outline(title).contains(relative))
    or names.plain_words(title).any(word => traits.has(word))
}

fn is_title(cell: Str, titles: [Text]) -> Bool {
  outline = names.outline(cell)
  titles.any(title => {
    var rest = outline.strip_prefix(title) else return false
    for ending in title_endings { rest = rest.strip_prefix(ending) else rest }
    rest.is_empty()
  })
}
