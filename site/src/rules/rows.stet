// Cuts pasted text into rows of animal, sire and dam.
import ./headings {
  animal_columns, columns_for, goes_with, is_about_something_else, is_animal_title, is_plain_animal,
  is_trait_title, label, looks_like_heading, naming, parent_columns, positions, sounds_like_title,
}
import ./herd { Role }
import ./cutting { Line, Problem, RunOn, cut_lines, misplaced_quote }
import ./list_marks
import ./names
import ./numbers { Table, contradictions }

pub data Row { line: Size, animal: Text, sire: Text, dam: Text }

pub fn Row.parent(self, role: Role) -> Str {
  match role {
    :sire => @sire
    :dam => @dam
  }
}

// An ignored column that has more of the parents' names than the one chosen as the animal's, in the
// heading on this line.
pub data LikelierColumn { line: Size, ignored: Text, chosen: Text }

type Sheet { heading: Line? = none, lines: List<Line> = [] }
type Columns { animal: Size = 0, sire: Size = 1, dam: Size = 2, count: Size = 3 }

pub fn read(text: Str) -> (List<Row>, List<Problem>, List<LikelierColumn>) {
  var rows = List<Row>(), problems = List<Problem>(), headed = List<(Sheet, Columns)>()
  for sheet in take sheets(cut_lines(without_marks(text.lines()), edit problems)) {
    columns = sheet.columns() catch problem {
      problems.push(problem)
      continue
    }

    if sheet.heading is some(heading) and columns.hidden_line(heading) is some(problem) {
      problems.push(problem)
    }

    for line in sheet.lines {
      row = columns.row(line) catch problem {
        problems.push(problem)
        continue
      }

      rows.push(row)
    }

    if sheet.heading is not none { headed.push((sheet, columns)) }
  }

  problems.extend(contradictions(headed.filter_map(((sheet, columns)) => sheet.table(columns))))
  if headed.all(((_, columns)) => columns.count == 3) { return (rows, problems, []) }
  parents = parent_keys(rows)
  (
    rows,
    problems,
    headed.flat_map(((sheet, columns)) => sheet.likelier_than(columns.animal, parents)),
  )
}

fn Sheet.table(self, columns: Columns) -> Table? {
  Table {
    titles: (try @heading).cells,
    lines: @lines,
    animal: columns.animal,
    sire: columns.sire,
    dam: columns.dam,
  }
}

// Takes off the marks of an email or a list, if every animal's line has one. That needs a first
// reading, to tell those lines from the headings.
fn without_marks(written: [Str]) -> List<Str> {
  var lines = written.map(list_marks.without_any)
  if lines == written { return lines }

  // Any problems are found again in the second reading.
  var problems = List<Problem>(), end = lines.size
  for sheet in reverse sheets(cut_lines(lines, edit problems)) {
    if sheet.heading is some(heading) {
      // Where a note runs on, the line's later cells are below it.
      unbroken = sheet.lines.map(line => {
        var whole: Text = written[line.number - 1]
        for below in lines[line.number..line.last_number()] { whole.add(below) }
        whole
      })

      is_list = list_marks.is_list(unbroken, heading, () => {
        sheet.parents_with_lines() - sheet.moved_right().parents_with_lines()
      })

      for at in heading.number..end {
        lines[at] = list_marks.without_spare(written[at], heading, is_list)
      }

      end = heading.number - 1
    }

    if sheet.lines.any(line => lines[line.number - 1] == written[line.number - 1]) {
      return written
    }
  }

  lines
}

// The sheet as it would be if each line's mark had been its first cell.
fn Sheet.moved_right(self) -> Sheet {
  var moved = self
  for edit line in moved.lines { line.cells.insert(0, "") }
  moved
}

fn Sheet.parents_with_lines(self) -> Int {
  columns = @columns() catch _ { return 0 }
  @count_in(columns.animal, @parents_in(columns.sire, columns.dam))
}

fn Sheet.parents_in(self, sire: Size, dam: Size) -> Set<Text> {
  Set.of(@lines.flat_map(line => [sire, dam].filter_map(at => line.known_key(at))))
}

fn Columns.row(self, line: Line) -> Row {
  cells = line.cells
  if @hidden_line(line) is some(problem) { fail problem }
  if line.loose.any(at => @has_name(at)) { fail line.problem(misplaced_quote) }

  // Between spaces an empty cell can't be seen, so a short line might lack any of its columns.
  if not @fit(cells) or (line.is_cut_at_spaces and cells.size < @count) {
    found = "This has {cells.size.with_noun("part", "parts")}, and needs {@count}."
    fail line.problem("{found} Write animal, sire, dam, with ? for an unknown parent.")
  }

  if line.rival is some(mark) and [@animal, @sire, @dam].any(at => cells[at].has(mark)) {
    fail line.problem("This could also be cut at “{Char(mark)}”. Put quotes round each name.")
  }

  Row { line: line.number, animal: cells[@animal], sire: cells[@sire], dam: cells[@dam] }
}

fn Columns.has_name(self, at: Int) -> Bool { at == @animal or at == @sire or at == @dam }
fn Columns.last_name(self) -> Size { max(@animal, max(@sire, @dam)) }

// A quote that was left open may be closed by an inch mark further down, with animals in between.
fn Columns.hidden_line(self, line: Line) -> Problem? {
  number = try line.run_ons.filter_map(run_on => @first_hidden(run_on, line.cells.size)).first()
  line.problem(
    "{misplaced_quote} It runs on over line {number}, which could be an animal’s. Close it, or put the note on one line."
  )
}

fn Columns.first_hidden(self, run_on: RunOn, width: Size) -> Size? {
  // The last line goes on after the quote, and so may its names, if the quote doesn't end in one.
  last = run_on.lines.size - 1
  closing = run_on.lines[last].size - 1
  reach = if @has_name(closing) { closing } else { closing + width - 1 - run_on.column }
  ends_on_full_line = @last_name() <= reach

  for nth, cells in run_on.lines {
    is_hidden = if nth == last {
      ends_on_full_line and @finds_name(cells, 0)
    } else {
      // It may be a whole line, or the rest of the one that the quote began in.
      (nth > 0 and @are_filled(cells, 0))
        or (ends_on_full_line and @are_filled(cells, run_on.column))
    }

    // The animals under another heading may have fewer columns than these.
    if is_hidden or (nth > 0 and parent_columns(cells) is not none) { return run_on.number + nth }
  }

  none
}

// These take cells that begin in column `start`.
fn Columns.finds_name(self, cells: [Text], start: Size) -> Bool {
  positions(cells).any(at => @has_name(start + at) and not cells[at].is_empty())
}

fn Columns.are_filled(self, cells: [Text], start: Size) -> Bool {
  @finds_name(cells, start) and start + cells.size > @last_name()
}

// A spreadsheet may add empty cells on the right.
fn Columns.fit(self, cells: [Text]) -> Bool {
  cells.size > @last_name() and cells[min(@count, cells.size)..].all(cell => cell.is_empty())
}

// Each heading begins a sheet.
fn sheets(lines: [Line]) -> List<Sheet> {
  looks = lines.map(line => looks_like_heading(line.cells))
  is_stranger = strangers(lines, looks)

  // A textbook's line needs more than its parents' titles to be in any doubt.
  has_titles = List.filled_by(lines.size, at => {
    cells = lines[at].cells
    looks[at] and (is_stranger[at] or cells == lines[0].cells or cells.any(is_animal_title))
  })

  var animals = Set<Text>(), parents = Set<Text>()
  for at, line in lines {
    if has_titles[at] or not Columns {}.fit(line.cells) { continue }
    _ = animals.add(names.key(line.cells[0]))
    for parent in line.cells[1..3] { _ = parents.add(names.key(parent)) }
  }

  var found: List<Sheet> = [Sheet {}]
  for at, line in lines {
    // A textbook's animals may be called Calf, Sire and Dam, and then other lines name them too.
    fits = has_titles[at] and Columns {}.fit(line.cells)
    is_calf = fits and line.cells[1..3].any(parent => {
      is_vague = is_stranger[at] and (names.is_unknown(parent) or sounds_like_title(parent))
      animals.has(names.key(parent)) and not is_vague
    })

    is_parent = fits and at > 0 and parents.has(names.key(line.cells[0]))

    // Until there's a heading, a calf of Sire or Dam is known just as it is on the top line.
    is_family = if is_stranger[at] { is_calf and found.size == 1 } else { is_calf or is_parent }
    if has_titles[at] and not is_family {
      found.push(Sheet { heading: line })
    } else {
      found[found.size - 1].lines.push(line)
    }
  }

  found
}

// Which lines have titles for both parents, and can't be taken for a textbook's animals where they
// stand. One such animal may vouch for another above it, so this goes round until no more are
// found.
fn strangers(lines: [Line], looks: [Bool]) -> List<Bool> {
  var found =
    List.filled_by(lines.size, at => looks[at] and parent_columns(lines[at].cells) is not none)

  // Most texts have none below the top, and needn't be gone through again.
  if found.find_last_where(it => it) is none | some(0) { return found }

  var named = Set<Text>()
  loop {
    count = named.size
    var current: Columns? = Columns {}, is_headed = false
    for at, line in lines {
      if found[at] {
        heads_lines = looks.get(at + 1) == false
        fitted = if current?.has_place_for(line) == true { current } else { none }
        if fitted?.is_textbook(line, named, heads_lines, is_headed or at == 0) != true {
          // A line that's no clear heading may yet be tied to the animals below it.
          current = (some(Sheet { heading: line }.columns())) catch _ { fitted }
          is_headed = true
          continue
        }

        found[at] = false
      }

      for name in current?.names_in(line) else [] { _ = named.add(names.key(name)) }
    }

    if named.size == count { return found }
  }
}

// Whether the line reads as an animal's, with no Dam for its sire and no further title.
fn Columns.has_place_for(self, line: Line) -> Bool {
  (sire, dam) = parent_columns(line.cells) else return false
  [@animal, @sire].has(sire)
    and [@animal, @dam].has(dam)
    and @fit(line.cells)
    and line.known_key(@animal) is not none
    and not line.cells.any(is_trait_title)
    and positions(line.cells).all(at => @has_name(at) or not sounds_like_title(line.cells[at]))
}

// `named` has the animals that other lines name.
fn Columns.is_textbook(
  self,
  line: Line,
  named: Set<Text>,
  heads_lines: Bool,
  is_headed: Bool,
) -> Bool {
  written = @names_in(line).filter(name => not names.is_unknown(name))
  if not heads_lines and not written.any(sounds_like_title) { return true }

  // A parent that's only described as a cow doesn't make an animal of the next sheet's title.
  written.any(name => {
    named.has(names.key(name)) and not (is_headed and heads_lines and sounds_like_title(name))
  })
}

fn Columns.names_in(self, line: Line) -> List<Text> {
  [@animal, @sire, @dam].filter_map(at => line.cells.get(at).map(cell => copy cell))
}

fn Sheet.columns(self) -> Columns {
  heading = @heading else return Columns {}
  (sire, dam) = parent_columns(heading.cells)
    else fail heading.problem("A heading needs columns for the Animal, its Sire and its Dam.")
  animal = @animal_column(heading.cells, sire, dam) else fail heading.problem(
    "Which column has the animal, written as it is when it’s a parent? Call that one Animal."
  )

  Columns { animal, sire, dam, count: heading.cells.size }
}

// Returns none if it would be a guess. A row number or a mate may match a parent too, so a match
// only chooses among the columns whose titles could be the animal's.
fn Sheet.animal_column(self, titles: [Text], sire: Size, dam: Size) -> Size? {
  others = positions(titles).filter(at => not is_about_something_else(titles[at]))
  if others.size == 1 { return others[0] }

  parents = @parents_in(sire, dam)
  with_parents = others.filter(at => {
    @lines.any(line => line.known_key(at) is some(name) and parents.has(name))
  })

  titled = animal_columns(titles).filter(at => others.has(at))
  likely = titled.filter(at => with_parents.has(at))
  if likely.size == 1 { return likely[0] }

  choices = if likely.is_empty() { titled } else { likely }
  alike = choices.filter(at => goes_with(titles[at], titles[sire]))
  if alike.size == 1 { return alike[0] }

  plain = choices.first_where(at => is_plain_animal(titles[at]))

  // If no parent has a line, any of the animal's names will do.
  if plain is none and with_parents.is_empty() { titled.first() } else { plain }
}

fn parent_keys(rows: [Row]) -> Set<Text> {
  written = rows.flat_map(row => Role.all.map(role => row.parent(role)))
  Set.of(written.filter(name => not names.is_unknown(name)).map(names.key))
}

// Returns them from the one with the most parents down. A parent's second column is checked against
// the first, so it isn't among the ignored.
fn Sheet.likelier_than(self, chosen: Size, parents: Set<Text>) -> List<LikelierColumn> {
  heading = @heading else return []
  titles = heading.cells
  for_parents = Role.all.flat_map(role => columns_for(titles, role))
  counts = Map.of(
    positions(titles).filter(at => not for_parents.has(at)),
    at => (at, @count_in(at, parents)),
  )
  counts.keys()
    .filter(at => counts[at] > counts[chosen])
    .sorted_by(at => -counts[at])
    .map(at => LikelierColumn {
      line: heading.number,
      ignored: label(titles, at),
      chosen: label(titles, chosen),
    })
}

// How many of these names the column has.
fn Sheet.count_in(self, at: Size, keys: Set<Text>) -> Int {
  var found = Set<Text>()
  for line in @lines {
    key = names.key(line.cells.get(at) else continue)
    if keys.has(key) { _ = found.add(key) }
  }

  found.size
}
