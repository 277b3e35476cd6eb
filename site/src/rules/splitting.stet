// Decides which lines are headings, each of which begins a sheet.
import ./columns { Columns }
import ./cutting { Line }
import ./headings {
  is_animal_title, is_trait_title, looks_like_heading, parent_columns, positions, sounds_like_title,
}
import ./names
import ./sheet { Sheet }

pub fn split_into_sheets(lines: [Line]) -> List<Sheet> {
  looks = lines.map(line => looks_like_heading(line.cells))
  is_stranger = strangers(lines, looks)

  // A textbook's line needs more than its parents' titles to be in any doubt.
  has_titles = List.filled_by(lines.size, at => {
    cells = lines[at].cells
    looks[at] and (is_stranger[at] or cells == lines[0].cells or cells.any(is_animal_title))
  })

  var animals = Set<Text>(), parents = Set<Text>()
  for at, line in lines {
    if has_titles[at] or not Columns {}.fit(line.cells) { continue }
    _ = animals.add(names.key(line.cells[0]))
    for parent in line.cells[1..3] { _ = parents.add(names.key(parent)) }
  }

  var found: List<Sheet> = [Sheet {}]
  for at, line in lines {
    // A textbook's animals may be called Calf, Sire and Dam, and then other lines name them too.
    fits = has_titles[at] and Columns {}.fit(line.cells)
    is_calf = fits and line.cells[1..3].any(parent => {
      is_vague = is_stranger[at] and (names.is_unknown(parent) or sounds_like_title(parent))
      animals.has(names.key(parent)) and not is_vague
    })

    is_parent = fits and at > 0 and parents.has(names.key(line.cells[0]))

    // Until there's a heading, a calf of Sire or Dam is known just as it is on the top line.
    is_family = if is_stranger[at] { is_calf and found.size == 1 } else { is_calf or is_parent }
    if has_titles[at] and not is_family {
      found.push(Sheet { heading: line })
    } else {
      found[found.size - 1].lines.push(line)
    }
  }

  found
}

// Which lines have titles for both parents, and can't be taken for a textbook's animals where they
// stand. One such animal may vouch for another above it, so this goes round until no more are
// found.
fn strangers(lines: [Line], looks: [Bool]) -> List<Bool> {
  var found =
    List.filled_by(lines.size, at => looks[at] and parent_columns(lines[at].cells) is not none)

  // Most texts have none below the top, and needn't be gone through again.
  if found.find_last_where(it => it) is none | some(0) { return found }

  var named = Set<Text>()
  loop {
    count = named.size
    var current: Columns? = Columns {}, is_headed = false
    for at, line in lines {
      if found[at] {
        heads_lines = looks.get(at + 1) == false
        fitted = if current is some(columns) and has_place_for(columns, line) {
          current
        } else {
          none
        }

        if fitted.map(it => is_textbook(it, line, named, heads_lines, is_headed or at == 0))
            != true {
          // A line that's no clear heading may yet be tied to the animals below it.
          current = (some(Columns.of(Sheet { heading: line }))) catch _ { fitted }
          is_headed = true
          continue
        }

        found[at] = false
      }

      for name in current.map(it => names_in(it, line)) else [] { _ = named.add(names.key(name)) }
    }

    if named.size == count { return found }
  }
}

// Whether the line reads as an animal's, with no Dam for its sire and no further title.
fn has_place_for(columns: Columns, line: Line) -> Bool {
  (sire, dam) = parent_columns(line.cells) else return false
  [columns.animal, columns.sire].has(sire)
    and [columns.animal, columns.dam].has(dam)
    and columns.fit(line.cells)
    and line.known_key(columns.animal) is not none
    and not line.cells.any(is_trait_title)
    and positions(line.cells)
      .all(at => columns.has_name(at) or not sounds_like_title(line.cells[at]))
}

// `named` has the animals that other lines name.
fn is_textbook(
  columns: Columns,
  line: Line,
  named: Set<Text>,
  heads_lines: Bool,
  is_headed: Bool,
) -> Bool {
  written = names_in(columns, line).filter(name => not names.is_unknown(name))
  if not heads_lines and not written.any(sounds_like_title) { return true }

  // A parent that's only described as a cow doesn't make an animal of the next sheet's title.
  written.any(name => {
    named.has(names.key(name)) and not (is_headed and heads_lines and sounds_like_title(name))
  })
}

fn names_in(columns: Columns, line: Line) -> List<Text> {
  [columns.animal, columns.sire, columns.dam].filter_map(
    at => line.cells.get(at).map(cell => copy cell)
  )
}
