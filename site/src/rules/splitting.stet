// Decides which lines are headings, each of which begins a sheet. Titles alone can't settle it,
// since a textbook's animals may be called Calf, Sire and Dam.
import ./columns { Columns }
import ./cutting { Line }
import ./headings {
  has_several_titles, is_animal_title, is_trait_title, parent_columns, positions, sounds_like_title,
}
import ./names
import ./sheet { Sheet }

// How much a line looks like a heading.
type Look =
  // It has too few titles, as most lines do.
  | untitled
  // It has both parents' titles, but reads as an animal's where it stands, as "X, Sire, Dam" may.
  | textbook
  // It would be such a line, but has a title for the animal too, or is the same as the top line. Or
  // else it has several titles, without both parents'.
  | doubtful
  // It has both parents' titles, and doesn't read as an animal's where it stands.
  | clear

// Where a line stands. It's unheaded if there are lines above it, but no heading.
type Place = top | unheaded | headed

pub fn split_into_sheets(lines: [Line]) -> List<Sheet> {
  looks = looks_of(lines)
  family = Family(lines, looks)
  var sheets: List<Sheet> = [Sheet {}], place = Place.top
  for at, line in lines {
    if is_heading(line, looks[at], place, family) {
      sheets.push(Sheet { heading: line })
      place = :headed
    } else {
      sheets[sheets.size - 1].lines.push(line)
      if place == :top { place = :unheaded }
    }
  }

  sheets
}

// The more a line looks like a heading, the closer kin it needs to be an animal's.
fn is_heading(line: Line, look: Look, place: Place, family: Family) -> Bool {
  match look {
    :untitled | :textbook => false
    // Any parent will do, or a calf if it's below the top.
    :doubtful =>
      family.parents_of(line).is_empty() and (place == :top or not family.has_calf_of(line))
    // Only a parent with a real name will do, and only before the first heading.
    :clear => place == :headed or family.parents_of(line).all(is_vague)
  }
}

// A dam that's blank, or only described as a heifer, may match a title by chance.
fn is_vague(name: Str) -> Bool { names.is_unknown(name) or sounds_like_title(name) }

// The keys of the names on the lines that can't be headings. No heading is settled yet, so each
// line is read as animal, sire, dam, and one that doesn't fit that has no kin.
type Family { animals: Set<Text> = Set(), parents: Set<Text> = Set() }

fn Family.new(lines: [Line], looks: [Look]) -> Family {
  var family = Family {}
  for at, line in lines {
    if looks[at] is :doubtful | :clear or not Columns {}.fit(line.cells) { continue }
    _ = family.animals.add(names.key(line.cells[0]))
    for parent in line.cells[1..3] { _ = family.parents.add(names.key(parent)) }
  }

  family
}

// Those of the line's parents that have lines of their own.
fn Family.parents_of(self, line: Line) -> List<Text> {
  if not Columns {}.fit(line.cells) { return [] }
  line.cells[1..3].filter(parent => @animals.has(names.key(parent)))
}

fn Family.has_calf_of(self, line: Line) -> Bool {
  Columns {}.fit(line.cells) and @parents.has(names.key(line.cells[0]))
}

fn looks_of(lines: [Line]) -> List<Look> {
  var looks = lines.map(line => {
    if parent_columns(line.cells) is not none { return Look.clear }
    if has_several_titles(line.cells) { Look.doubtful } else { Look.untitled }
  })

  // Most texts have no such line below the top, and needn't be gone through again.
  if looks.find_last_where(look => look == :clear) is none | some(0) { return looks }

  // One textbook's line may vouch for another above it, so this goes round until no name is new.
  var named = Set<Text>()
  loop {
    count = named.size
    find_textbook_lines(lines, edit looks, edit named)
    if named.size == count { return looks }
  }
}

// Goes down the lines once, reading each by the columns above it. It lowers the look of any that
// reads as an animal's, and adds the keys of the animals that it passes to `named`.
fn find_textbook_lines(lines: [Line], edit looks: List<Look>, edit named: Set<Text>) {
  // There are no columns under a heading that's unclear.
  var current: Columns? = Columns {}, place = Place.top
  for at, line in lines {
    if looks[at] == :clear {
      fits = current is some(columns) and has_place_for(columns, line)
      heads_lines = looks.get(at + 1) == Look.untitled
      if not (fits and reads_as_animal(names_in(current, line), named, place, heads_lines)) {
        // If it's unclear but fits the columns above, the lines below it may yet vouch for it.
        current = (some(Columns.of(Sheet { heading: line }))) catch _ {
          if fits { current } else { none }
        }

        place = :headed
        continue
      }

      is_in_doubt = line.cells == lines[0].cells or line.cells.any(is_animal_title)
      looks[at] = if is_in_doubt { :doubtful } else { :textbook }
    }

    for name in names_in(current, line) { _ = named.add(names.key(name)) }
    if place == :top { place = :unheaded }
  }
}

// Whether its titles are where an animal's names would be, with no Dam for its sire and no further
// title.
fn has_place_for(columns: Columns, line: Line) -> Bool {
  (sire, dam) = parent_columns(line.cells) else return false
  [columns.animal, columns.sire].has(sire)
    and [columns.animal, columns.dam].has(dam)
    and columns.fit(line.cells)
    and line.known_key(columns.animal) is not none
    and not line.cells.any(is_trait_title)
    and positions(line.cells)
      .all(at => columns.has_name(at) or not sounds_like_title(line.cells[at]))
}

// It does if it has no lines under it to head, or if another line names one of its animals.
fn reads_as_animal(written: [Text], named: Set<Text>, place: Place, heads_lines: Bool) -> Bool {
  known = written.filter(name => not names.is_unknown(name))
  if not heads_lines and not known.any(sounds_like_title) { return true }

  // Where a heading is to be expected, a parent that's only described as a cow doesn't make an
  // animal of its title.
  expects_heading = heads_lines and place != :unheaded
  known.any(
    name => named.has(names.key(name)) and not (expects_heading and sounds_like_title(name))
  )
}

fn names_in(current: Columns?, line: Line) -> List<Text> {
  columns = current else return []
  [columns.animal, columns.sire, columns.dam].filter_map(
    at => line.cells.get(at).map(cell => copy cell)
  )
}
