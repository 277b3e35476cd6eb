// Only one of a parent's columns is read, so no other may know better, on any sheet.
import ./columns { Columns }
import ./cutting { Problem }
import ./headings { columns_for, label, name_column, own_column }
import ./herd { Role }
import ./names
import ./naming { Kind, Naming }
import ./sheet { Sheet }

// A name and a number as they're written on a line, with the label of the number's column.
type Entry { line: Size, name: Text, number: Text, column: Text }

// The keys of a name and a number, which are only compared with numbers of the same kind.
type Keys { kind: Kind, name: Text, number: Text }

pub fn contradictions(sheets: [(Sheet, Columns)]) -> List<Problem> {
  var parents = Parents {}
  for (sheet, columns) in sheets {
    parents.add(sheet, :sire, columns.sire)
    parents.add(sheet, :dam, columns.dam)
  }

  var register = Register {}
  for kind in Set.of(parents.by_name.map(((_, keys, _)) => copy keys.kind)) {
    for (sheet, columns) in sheets { register.add(sheet, columns.animal, kind) }
  }

  parents.problems + parents.by_name.filter_map(((role, keys, parent)) => {
    own = try register.rival(keys)
    Problem {
      line: parent.line,
      message: "The {role.name} is {parent.name}, {parent.numbered()}, but line {own.line} has {own.name} {own.numbered()}.",
    }
  })
}

fn Entry.numbered(self) -> Text { "with {@number} under {@column}" }

type Parents {
  // The line on which each column first has each parent, by the role and both columns' kinds.
  by_chosen: Map<(Role, Kind, Kind, Text), Size> = Map(),
  by_other: Map<(Role, Kind, Kind, Text), Size> = Map(),
  // Those that are read by name, and have a number too.
  by_name: List<(Role, Keys, Entry)> = [],
  problems: List<Problem> = [],
}

fn Parents.add(edit self, sheet: Sheet, role: Role, chosen: Size) {
  titles = sheet.titles()
  for other in columns_for(titles, role).filter(at => at != chosen) {
    (chosen_kind, kind) = (Naming(titles[chosen]).kind(), Naming(titles[other]).kind())
    (is_name, column) = (Naming(titles[other]).is_plain_name(), label(titles, other))
    for line in sheet.lines {
      other_key = line.known_key(other) else continue
      chosen_key = line.known_key(chosen) else {
        @problems.push(
          line.problem(
            "The {role.name}, {line.cells[other]}, is missing from “{titles[chosen]}”, which is the column that’s read."
          )
        )
        continue
      }

      // A name may be shared or misspelled, so it can't overrule a number.
      if is_name { continue }
      first_by_chosen = @by_chosen.get_or_insert((role, chosen_kind, kind, chosen_key), line.number)
      first_by_other = @by_other.get_or_insert((role, chosen_kind, kind, other_key), line.number)
      if first_by_chosen != first_by_other {
        earlier = min(first_by_chosen, first_by_other)
        @problems.push(
          line.problem(
            "“{titles[chosen]}” and “{titles[other]}” disagree on whether this is the {role.name} on line {earlier}."
          )
        )
      }

      if chosen_kind == :name and kind != :name {
        entry = Entry {
          line: line.number,
          name: line.cells[chosen],
          number: line.cells[other],
          column,
        }

        @by_name.push((role, Keys { kind, name: chosen_key, number: other_key }, entry))
      }
    }
  }
}

// What the animals' own lines say. A bull and a cow may share a number.
type Register {
  written: Set<Keys> = Set(),
  // The first line with each number, by its kind and key.
  by_number: Map<(Kind, Text), Entry> = Map(),
  // The first line with each of a name's numbers, by their kind and the name's key.
  by_name: Map<(Kind, Text), Map<Text, Entry>> = Map(),
}

fn Register.add(edit self, sheet: Sheet, animal: Size, kind: Kind) {
  at = own_column(sheet.titles(), animal, kind) else return
  (named_in, column) = (name_column(sheet.titles(), animal), label(sheet.titles(), at))
  for line in sheet.lines {
    number = line.known_key(at) else continue
    name = line.cells.get(named_in) else line.cells.get(animal) else continue
    entry = Entry { line: line.number, name, number: line.cells[at], column }
    _ = @by_number.get_or_insert((kind, number), entry)
    for place in Set.of([animal, named_in]) {
      key = names.key(line.cells.get(place) else continue)
      _ = @written.add(Keys { kind, name: key, number })

      // A name that's read from a column titled ID isn't its own number.
      if place != at {
        _ = @by_name.get_or_insert((kind, key), Map()).get_or_insert(number, entry)
      }
    }
  }
}

// A line that has the name with another number, or else has the number though none with the name
// does.
fn Register.rival(self, keys: Keys) -> Entry? {
  if @by_name.get((keys.kind, keys.name)) is some(numbers) {
    for number, entry in numbers {
      if number != keys.number { return entry }
    }
  }

  if @written.has(keys) { none } else { @by_number.get((keys.kind, keys.number)) }
}
