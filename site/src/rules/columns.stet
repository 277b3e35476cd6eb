// Chooses the columns of a sheet that are read.
import ./headings {
  animal_columns, is_about_something_else, is_plain_animal, parent_columns, positions,
}
import ./naming { Naming }
import ./sheet { Sheet }

// The defaults are for a sheet with no heading. `count` includes the columns that aren't read.
pub data Columns { animal: Size = 0, sire: Size = 1, dam: Size = 2, count: Size = 3 }

// Fails if the heading doesn't settle them.
pub fn Columns.of(sheet: Sheet) -> Columns {
  heading = sheet.heading else return Columns {}
  (sire, dam) = parent_columns(heading.cells)
    else fail heading.problem("A heading needs columns for the Animal, its Sire and its Dam.")
  animal = animal_column(sheet, sire, dam) else fail heading.problem(
    "Which column has the animal, written as it is when it’s a parent? Call that one Animal."
  )

  Columns { animal, sire, dam, count: heading.cells.size }
}

// Returns none if it would be a guess. A row number or a mate may match a parent too, so a match
// only chooses among the columns whose titles could be the animal's.
fn animal_column(sheet: Sheet, sire: Size, dam: Size) -> Size? {
  titles = sheet.titles()
  others = positions(titles).filter(at => not is_about_something_else(titles[at]))
  if others.size == 1 { return others[0] }

  parents = sheet.parents_in(sire, dam)
  with_parents = others.filter(at => {
    sheet.lines.any(line => line.known_key(at) is some(name) and parents.has(name))
  })

  titled = animal_columns(titles).filter(at => others.has(at))
  likely = titled.filter(at => with_parents.has(at))
  if likely.size == 1 { return likely[0] }

  choices = if likely.is_empty() { titled } else { likely }

  // A plain "Sire" may have numbers, so "Calf #" goes with that as well as with "Sire #".
  parent = Naming(titles[sire])
  alike = choices.filter(at => {
    parent.is_worded_like(Naming(titles[at]))
      or parent.is_worded_like(Naming(titles[at].replace("#", "")))
  })

  if alike.size == 1 { return alike[0] }

  plain = choices.first_where(at => is_plain_animal(titles[at]))

  // If no parent has a line, any of the animal's names will do.
  if plain is none and with_parents.is_empty() { titled.first() } else { plain }
}

pub fn Columns.has_name(self, at: Int) -> Bool { at == @animal or at == @sire or at == @dam }
pub fn Columns.last_name(self) -> Size { max(@animal, max(@sire, @dam)) }

// A spreadsheet may add empty cells on the right.
pub fn Columns.fit(self, cells: [Text]) -> Bool {
  cells.size > @last_name() and cells[min(@count, cells.size)..].all(cell => cell.is_empty())
}
