// Finds the signs that the wrong column was taken for the animal's, for a warning.
import ./columns { Columns }
import ./headings { columns_for, label, positions }
import ./herd { Role }
import ./names
import ./rows { Row }
import ./sheet { Sheet }

// An ignored column that has more of the parents' names than the one chosen as the animal's, in the
// heading on this line.
pub data LikelierColumn { line: Size, ignored: Text, chosen: Text }

// The parents are those of all the rows, since one sheet may name a parent that's on another.
pub fn likelier_columns(sheets: [(Sheet, Columns)], rows: [Row]) -> List<LikelierColumn> {
  // A sheet of three columns has all of them read. Most are so, and gathering the parents is slow.
  if sheets.all(((_, columns)) => columns.count == 3) { return [] }
  parents = parent_keys(rows)
  sheets.flat_map(((sheet, columns)) => likelier_than(sheet, columns.animal, parents))
}

fn parent_keys(rows: [Row]) -> Set<Text> {
  written = rows.flat_map(row => Role.all.map(role => row.parent(role)))
  Set.of(written.filter(name => not names.is_unknown(name)).map(names.key))
}

// Returns them from the one with the most parents down. A parent's second column is checked against
// the first, so it isn't among the ignored.
fn likelier_than(sheet: Sheet, chosen: Size, parents: Set<Text>) -> List<LikelierColumn> {
  heading = sheet.heading else return []
  titles = heading.cells
  for_parents = Role.all.flat_map(role => columns_for(titles, role))
  counts = Map.of(
    positions(titles).filter(at => not for_parents.has(at)),
    at => (at, sheet.count_in(at, parents)),
  )
  counts.keys()
    .filter(at => counts[at] > counts[chosen])
    .sorted_by(at => -counts[at])
    .map(at => LikelierColumn {
      line: heading.number,
      ignored: label(titles, at),
      chosen: label(titles, chosen),
    })
}
