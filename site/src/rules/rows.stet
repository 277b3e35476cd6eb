// Cuts pasted text into rows of animal, sire and dam.
import csv
import ./names

// Lines count from 1.
pub data Row { line: Size, animal: Text, sire: Text, dam: Text }
pub data Problem { line: Size, message: Text }

type Line { number: Size, cells: List<Text> }
type Columns { animal: Size = 0, sire: Size = 1, dam: Size = 2, count: Size = 3 }

const animal_titles: List<Text> = ["animal", "name", "id", "tag", "individual", "calf", "bull"]

pub fn read(text: Str) -> (List<Row>, List<Problem>) {
  var rows = List<Row>(), problems = List<Problem>()
  var lines = cut_lines(text, edit problems)
  var columns = Columns {}
  if heading(lines) is some(named) {
    columns = named
    _ = lines.remove(0)
  }

  for Line { number, cells } in lines {
    if columns.fit(cells) {
      rows.push(Row {
        line: number,
        animal: cells[columns.animal],
        sire: cells[columns.sire],
        dam: cells[columns.dam],
      })
    } else {
      found = "This has {cells.size.with_noun("part", "parts")}, and needs {columns.count}."
      problems.push(Problem {
        line: number,
        message: "{found} Write animal, sire, dam, with ? for an unknown parent.",
      })
    }
  }

  (rows, problems)
}

// A spreadsheet may add empty cells on the right.
fn Columns.fit(self, cells: [Text]) -> Bool {
  cells.size > max(@animal, max(@sire, @dam))
    and cells[min(@count, cells.size)..].all(cell => cell.is_empty())
}

fn cut_lines(text: Str, edit problems: List<Problem>) -> List<Line> {
  // Spaces only separate names if nothing else does, or "Big Sky Duke" would be a whole family.
  has_separators = text.lines().any(line => not is_skipped(line) and separator(line) is not none)

  var lines = List<Line>()
  for index, line in text.lines() {
    if is_skipped(line) { continue }
    number = index + 1
    cells = (if has_separators { cut_cells(line) } else { cut_at_spaces(line) }) catch _ {
      problems.push(Problem { line: number, message: "A quotation mark is out of place." })
      continue
    }

    if cells.any(cell => not cell.is_empty()) { lines.push(Line { number, cells }) }
  }

  lines
}

// A comment needs a space after its #, since #12 is an ear tag.
fn is_skipped(line: Str) -> Bool {
  line.is_blank() or line.trim() == "#" or line.trim().starts_with("# ")
}

fn separator(line: Str) -> csv.Separator? {
  if line.trim().has('\t') { return '\t' }
  if line.has(';') { return ';' }
  if line.has('|') { return '|' }
  if line.has(',') { return ',' }
  if line.ends_with("\t\t") { '\t' } else { none }
}

fn cut_cells(line: Str) -> List<Text> {
  mark = separator(line) else return [names.tidy(line)]
  if not line.has('"') { return line.split(mark).list().map(names.tidy) }
  csv.rows(line.replace("{Char(mark)} \"", "{Char(mark)}\""), mark)
    .flat_map(row => row.map(cell => names.tidy(cell)))
}

// In columns that are lined up with spaces, a single space is part of a name.
fn cut_at_spaces(line: Str) -> List<Text> {
  columns = line.split_text("  ").list().map(names.tidy).filter(cell => not cell.is_empty())
  if columns.size > 1 { columns } else { names.words(names.tidy(line)) }
}

// The first line is a heading if it names the columns, and those names aren't animals further down.
fn heading(lines: [Line]) -> Columns? {
  titles = (try lines.first()).cells
  sire = try titles.find_where(title => is_title(title, ["sire", "father"]))
  dam = try titles.find_where(title => is_title(title, ["dam", "mother"]))
  if lines[1..].any(
    line => [sire, dam].any(at => names.key(line.cells[0]) == names.key(titles[at]))
  ) {
    return none
  }

  others = List.filled_by(titles.size, at => at).filter(at => at != sire and at != dam)

  // With both an id and a name to choose from, the animal's column is the one that parents are in.
  parents = Set.of(lines[1..].flat_map(line => [sire, dam].filter_map(at => line.known_key(at))))
  animal = try others.min_by(at => {
    matched = lines.count(line => line.known_key(at) is some(name) and parents.has(name))
    (-matched, not is_title(titles[at], animal_titles))
  })

  Columns { animal, sire, dam, count: titles.size }
}

fn Line.known_key(self, at: Int) -> Text? {
  cell = try @cells.get(at)
  if names.is_unknown(cell) { none } else { names.key(cell) }
}

fn is_title(cell: Str, titles: [Text]) -> Bool {
  outline = names.outline(cell)
  titles.any(
    title => ["", "id", "name", "tag", "no", "reg"].any(ending => outline == "{title}{ending}")
  )
}
