// Only one of a parent's columns is read, so no other may know better, on any sheet.
import ./columns { Columns }
import ./cutting { Line, Problem }
import ./headings { columns_for, label, name_column, own_column }
import ./herd { Role }
import ./names
import ./naming { Kind, Naming }
import ./sheet { Sheet }

pub fn contradictions(sheets: [(Sheet, Columns)]) -> List<Problem> {
  var all = List<ColumnPair>()
  for (sheet, columns) in sheets {
    all.append(column_pairs(sheet, :sire, columns.sire))
    all.append(column_pairs(sheet, :dam, columns.dam))
  }

  var problems = List<Problem>(), seen = Map<Comparison, FirstLines>()
  for pair in all {
    problems.append(missing_parents(pair))
    problems.append(against_other_calves(pair, edit seen))
  }

  problems + against_own_lines(all, sheets)
}

// Two of a sheet's columns for one parent. The chosen one is read, and the other isn't.
type ColumnPair { role: Role, chosen: Column, other: Column, mentions: List<Mention> }
type Column { title: Text, label: Text, naming: Naming }

// A line that has the parent in the other column, and perhaps in the chosen one.
type Mention { line: Size, chosen: Cell?, other: Cell }

// A name or a number that doesn't mean unknown.
type Cell { written: Text, key: Text }

fn column_pairs(sheet: Sheet, role: Role, chosen: Size) -> List<ColumnPair> {
  titles = sheet.titles()
  columns_for(titles, role).filter(at => at != chosen).map(other => ColumnPair {
    role,
    chosen: Column(titles, chosen),
    other: Column(titles, other),
    mentions: sheet.lines.filter_map(line => {
      found = try known_cell(line, other)
      Mention { line: line.number, chosen: known_cell(line, chosen), other: found }
    }),
  })
}

fn Column.new(titles: [Text], at: Size) -> Column {
  Column { title: titles[at], label: label(titles, at), naming: Naming(titles[at]) }
}

fn known_cell(line: Line, at: Size) -> Cell? {
  key = try line.known_key(at)
  Cell { written: line.cells[at], key }
}

// The first check is that the column that's read has every parent that the other has.
fn missing_parents(pair: ColumnPair) -> List<Problem> {
  pair.mentions.filter(mention => mention.chosen is none).map(mention => Problem {
    line: mention.line,
    message: "The {pair.role.name}, {mention.other.written}, is missing from “{pair.chosen.title}”, which is the column that’s read.",
  })
}

// Pairs of columns on different sheets are compared if they have all of this in common.
type Comparison { role: Role, chosen: Kind, other: Kind }

// The line on which each column first has each parent, by its key.
type FirstLines { chosen: Map<Text, Size> = Map(), other: Map<Text, Size> = Map() }

// The second is that the two columns agree on which lines have the same parent.
fn against_other_calves(pair: ColumnPair, edit seen: Map<Comparison, FirstLines>) -> List<Problem> {
  // A name may be shared or misspelled, so it can't overrule a number.
  if pair.other.naming.is_plain_name() { return [] }

  comparison = Comparison {
    role: pair.role,
    chosen: pair.chosen.naming.kind(),
    other: pair.other.naming.kind(),
  }

  edit firsts = seen.get_or_insert(comparison, FirstLines {})
  var problems = List<Problem>()
  for mention in pair.mentions {
    chosen = mention.chosen else continue
    by_chosen = firsts.chosen.get_or_insert(chosen.key, mention.line)
    by_other = firsts.other.get_or_insert(mention.other.key, mention.line)
    if by_chosen == by_other { continue }
    problems.push(Problem {
      line: mention.line,
      message: "“{pair.chosen.title}” and “{pair.other.title}” disagree on whether this is the {pair.role.name} on line {min(by_chosen, by_other)}.",
    })
  }

  problems
}

// The third is that a parent who's read by name has the number that the animals' own lines give.
fn against_own_lines(all: [ColumnPair], sheets: [(Sheet, Columns)]) -> List<Problem> {
  var problems = List<Problem>(), registers = Map<Kind, Register>()
  for pair in all {
    kind = pair.other.naming.kind()
    if pair.chosen.naming.kind() != :name or kind == :name { continue }
    for mention in pair.mentions {
      name = mention.chosen else continue
      if not registers.has(kind) { registers[kind] = Register(sheets, kind) }
      own = registers[kind].rival(name.key, mention.other.key) else continue
      problems.push(Problem {
        line: mention.line,
        message: "The {pair.role.name} is {name.written}, with {mention.other.written} under {pair.other.label}, but line {own.line} has {own.name} with {own.number} under {own.label}.",
      })
    }
  }

  problems
}

// What the animals' own lines say about one kind of number. A bull and a cow may share a number.
type Register {
  // The first line with each number, by its key.
  by_number: Map<Text, OwnLine> = Map(),
  // The first line with each of a name's numbers, by the name's key and then the number's.
  by_name: Map<Text, Map<Text, OwnLine>> = Map(),
  together: Set<Keys> = Set(),
}

// An animal's name and number as they're written, with the label of the number's column.
type OwnLine { line: Size, name: Text, number: Text, label: Text }

// The keys of a name and a number that are on one line.
type Keys { name: Text, number: Text }

fn Register.new(sheets: [(Sheet, Columns)], kind: Kind) -> Register {
  var register = Register {}
  for (sheet, columns) in sheets { register.add(sheet, columns.animal, kind) }
  register
}

fn Register.add(edit self, sheet: Sheet, animal: Size, kind: Kind) {
  titles = sheet.titles()
  at = own_column(titles, animal, kind) else return
  (named_in, labeled) = (name_column(titles, animal), label(titles, at))
  for line in sheet.lines {
    number = line.known_key(at) else continue
    name = line.cells.get(named_in) else line.cells.get(animal) else continue
    own = OwnLine { line: line.number, name, number: line.cells[at], label: labeled }
    _ = @by_number.get_or_insert(number, own)
    for place in Set.of([animal, named_in]) {
      key = names.key(line.cells.get(place) else continue)
      _ = @together.add(Keys { name: key, number })

      // A name that's read from a column titled ID isn't its own number.
      if place != at {
        _ = @by_name.get_or_insert(key, Map()).get_or_insert(number, own)
      }
    }
  }
}

// Takes a parent's keys. Returns a line that has the name with another number, or else has the
// number though none with the name does.
fn Register.rival(self, name: Str, number: Str) -> OwnLine? {
  if @by_name.get(name) is some(numbers) {
    for other, own in numbers {
      if other != number { return own }
    }
  }

  if @together.has(Keys { name, number }) { none } else { @by_number.get(number) }
}
