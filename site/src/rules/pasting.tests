// Writes generated records out as people and spreadsheets do, and reads them back. What's expected
// comes from the records alone, without any of the reader's code.
import random { Rng }
import ./analysis { analyze }
import ./doubts
import ./herd { Role }
import ./reading { Reading, read }

// An animal is a position in this list. Bulls are even, and cows are odd.
const cattle: List<Text> = [
  "Duke", "Rose", "1", "2", "#12", "Étoile", "Big Sky Duke", "Rose 4", "Duke, Jr.", "Ed's Pride",
  "No Doubt", "007", "Duke-12", "Tag No 7", "# 40", "# B7 Belle",
]

data Record { animal: Int, sire: Int?, dam: Int? }

fn Record.parent(self, role: Role) -> Int? {
  if role == :sire { @sire } else { @dam }
}

// Each parent is an earlier animal. Some have no line, and some have two, with different gaps.
fn sound_records(edit rng: Rng) -> List<Record> {
  var records = List<Record>()
  for animal in 2..cattle.size {
    (sire, dam) = (2 * rng.below(animal / 2), 2 * rng.below(animal / 2) + 1)
    for _ in 0..(if animal == 2 { 1 } else { rng.below(3) }) {
      records.push(Record { animal, sire: usually(edit rng, sire), dam: usually(edit rng, dam) })
    }
  }

  rng.shuffle(edit records)
  records
}

fn usually(edit rng: Rng, animal: Int) -> Int? {
  if rng.below(4) == 0 { none } else { animal }
}

fn one_of(edit rng: Rng, choices: [Text]) -> Text { choices[rng.below(choices.size)] }

table Style     | gap: Str {
  commas        | ", "
  csv           | ","
  padded_commas | ",\t"
  semicolons    | ";"
  bars          | " | "
  tabs          | "\t"
  columns       | "   "
  spaces        | " "
}

fn Style.has_mark(self) -> Bool { self is not :spaces | :columns }

type Column = animal | sire | dam | sex | notes

fn cell(edit rng: Rng, style: Style, animal: Int?) -> Text {
  known = animal else return unknown_cell(edit rng, style)
  name =
    one_of(edit rng, [cattle[known], cattle[known].upper_ascii(), cattle[known].replace("'", "’")])

  // A comma between spaces would be taken for the separator, as README.md says.
  match style {
    :spaces => name.replace(",", "").replace(" ", "")
    :columns => name.replace(",", "")
    _ if rng.below(6) == 0 or (name.has(',') and style.gap.has(',')) => "\"{name}\""
    else => name
  }
}

fn unknown_cell(edit rng: Rng, style: Style) -> Text {
  var choices: List<Text> = ["?", "0", "-", "N/A", "Unknown", "unregistered"]
  if style != :spaces { choices += ["not listed", "commercial cow"] }
  if style.has_mark() { choices += ["", "", "", " "] }
  one_of(edit rng, choices)
}

// A note may have any punctuation, and only needs quotes for the separator or a line break.
fn note(edit rng: Rng, style: Style) -> Text {
  if rng.below(5) == 0 { return quoted(long_note(edit rng)) }
  var text = one_of(edit rng, ["calm", "calm", `"Red" to us`])
  while rng.below(3) > 0 {
    text.add(one_of(edit rng, [", polled", "; sold", " | red", ` hip 52"`, `, "big`]))
  }

  if rng.below(6) == 0 or style.gap.trim().bytes.any(mark => text.has(mark)) {
    quoted(text)
  } else {
    text
  }
}

// None of its lines has enough separators to be an animal's.
fn long_note(edit rng: Rng) -> Text {
  var text = ""
  for _ in 0..=rng.below(3) {
    text.add(one_of(edit rng, ["calm, polled\n", "red; big\n", "hip 52\"\n", "\n", "# ask Ruth\n"]))
  }

  text + one_of(edit rng, ["sold in May", ""])
}

fn quoted(text: Str) -> Text { "\"{text.replace(`"`, `""`)}\"" }

// Returns the text, and the record that each of its lines has, if any. It may be several sheets,
// each with its own heading.
fn write(edit rng: Rng, records: [Record], style: Style) -> (Text, Map<Int, Record>) {
  var lines = List<Text>(), by_line = Map<Int, Record>()
  var columns: List<Column> = [:animal, :sire, :dam]
  for at, record in records {
    add_asides(edit rng, edit lines)
    if rng.below(if at == 0 { 2 } else { 12 }) == 0 {
      columns = some_columns(edit rng, style)
      lines.push(columns.map(column => title(edit rng, column)).join(style.gap))
      add_asides(edit rng, edit lines)
    }

    cells = columns.map(column => match column {
      :animal => cell(edit rng, style, record.animal)
      :sire => cell(edit rng, style, record.sire)
      :dam => cell(edit rng, style, record.dam)
      :sex => "{record.animal % 2 + 1}"
      :notes => note(edit rng, style)
    })

    by_line[lines.size + 1] = record
    for line in cells.join(style.gap).split('\n') { lines.push(line) }
  }

  add_asides(edit rng, edit lines)
  (lines.join(one_of(edit rng, ["\n", "\r\n"])), by_line)
}

fn some_columns(edit rng: Rng, style: Style) -> List<Column> {
  var columns: List<Column> = [:animal, :sire, :dam]
  if rng.below(2) == 0 { columns.push(:sex) }
  if rng.below(2) == 0 and style.has_mark() { columns.push(:notes) }
  rng.shuffle(edit columns)
  columns
}

fn title(edit rng: Rng, column: Column) -> Text {
  match column {
    :animal => one_of(edit rng, ["Animal", "ID", "calf"])
    :sire => one_of(edit rng, ["Sire", "SIRE_ID", "father"])
    :dam => one_of(edit rng, ["Dam", "DamRegNo", "mother"])
    :sex => "Sex"
    :notes => "Notes"
  }
}

fn add_asides(edit rng: Rng, edit lines: List<Text>) {
  while rng.below(5) == 0 {
    lines.push(one_of(edit rng, ["", " \t", "# From Ruth; May, or June"]))
  }
}

fn squeezed(name: Str) -> Text {
  name.lower_ascii().replace("’", "'").replace(",", "").replace(" ", "")
}

fn number_of(name: Str) -> Int {
  if name.strip_prefix("R")?.to_int() is some(number) { return number }
  cattle.find_where(known => squeezed(known) == squeezed(name))
    else panic("no such name was written")
}

fn parents_given(records: [Record], animal: Int, role: Role) -> List<Int> {
  records.filter(record => record.animal == animal).filter_map(record => record.parent(role))
}

fn expect_herd(reading: Reading, records: [Record]) {
  expect reading is :accepted(_)
  :accepted(found) = reading else return

  var spellings = Set.of(found.herd.records.keys())
  expect found.herd.records.size == Set.of(records.map(record => record.animal)).size
  for name, _ in found.herd.records {
    expect records.any(record => record.animal == number_of(name))
    for role in Role.all {
      parent = found.herd.parent(name, role)
      expect parent.map(known => number_of(known))
        == parents_given(records, number_of(name), role).first()
      if parent is some(known) { _ = spellings.add(known) }
    }
  }

  // Two spellings in the herd would be two animals.
  var numbers = Set<Int>()
  for name in spellings { expect numbers.add(number_of(name)) }
}

test "each line's parents reach the herd, whatever the order, separator or heading" (seed: u32) {
  var rng = random.new(seed)
  records = sound_records(edit rng)
  for style in Style.all {
    expect_herd(read(write(edit rng, records, style).0), records)
  }
}

test "an animal with no known parents is never dropped" (seed: u32) {
  var rng = random.new(seed)
  founders = List.filled_by(cattle.size, animal => Record { animal, sire: none, dam: none })
  for style in Style.all {
    expect_herd(read(write(edit rng, founders, style).0), founders)
  }
}

test "lines that are added to a spreadsheet's may each have their own separator" (seed: u32) {
  var rng = random.new(seed), lines: List<Text> = ["Animal\tSire\tDam"]
  records = sound_records(edit rng)
  styles = Style.all.filter(style => style.has_mark())
  for record in records {
    style = styles[rng.below(styles.size)]
    animals: List<Int?> = [record.animal, record.sire, record.dam]
    lines.push(animals.map(animal => cell(edit rng, style, animal)).join(style.gap))
  }

  expect_herd(read(lines.join("\n")), records)
}

test "a blank parent between spaces is refused, and never filled from a name" (seed: u32) {
  var rng = random.new(seed)
  records = sound_records(edit rng)
  text = write(edit rng, records, :columns).0
  for parent in records.flat_map(record => Role.all.filter_map(role => record.parent(role))) {
    name = cell(edit rng, :columns, parent)
    for line in [name, "{name}      ", "{name}   ?"] {
      expect read("{text}\n{line}") is :unreadable(_)
    }
  }
}

// An email's marks go on every line, and a list's on each animal's and on some of the others.
fn with_marks(edit rng: Rng, text: Str, by_line: Map<Int, Record>) -> Text {
  quote = one_of(edit rng, ["", "", "> ", ">> ", "> > ", ">\t"])
  bullet = one_of(edit rng, ["-", "-", "*", "•", "N.", "N)", " N.", "- N."])
  gap = one_of(edit rng, [" ", " ", "  ", "\t", "\u{a0}"])
  is_list = quote.is_empty() or rng.below(2) == 0
  var marked = List<Text>()
  for at, line in text.lines() {
    is_item = is_list and (by_line.has(at + 1) or (not line.is_blank() and rng.below(2) == 0))
    marked.push(
      if is_item { "{quote}{bullet.replace("N", "{at + 1}")}{gap}{line}" } else { "{quote}{line}" }
    )
  }

  marked.join("\n")
}

test "marks on every animal's line change nothing that's read" (seed: u32) {
  var rng = random.new(seed)
  records = sound_records(edit rng)
  for style in Style.all {
    (text, by_line) = write(edit rng, records, style)
    expect_herd(read(with_marks(edit rng, text, by_line)), records)
  }
}

test "a heading that lacks a parent's column is refused, wherever it is" (seed: u32) {
  var rng = random.new(seed)
  above = if rng.below(2) == 0 {
    ""
  } else {
    "{write(edit rng, sound_records(edit rng), :csv).0}\n"
  }

  for lacking in [Column.sire, Column.dam] {
    titles = some_columns(edit rng, :csv).map(column => {
      if column == lacking {
        one_of(edit rng, ["MGS", "Born", "Pen"])
      } else {
        title(edit rng, column)
      }
    })

    expect read("{above}{titles.join(",")}").faulty_lines() == [above.lines().size + 1]
  }
}

// A sheet from some other program, whose titles may be on no list. Returns its lines, and whether
// its heading leaves it clear which column is the animal's.
fn foreign_sheet(edit rng: Rng, records: [Record]) -> (List<Text>, Bool) {
  style = [Style.csv, :semicolons, :tabs][rng.below(3)]
  own = one_of(edit rng, ["Animal", "Cow", "Heifer", "Offspring", "Critter", "Lot 4 yearlings"])
  var columns: List<List<Text>> = [
    [own] + records.map(record => cell(edit rng, style, record.animal)),
    [title(edit rng, :sire)] + records.map(record => cell(edit rng, style, record.sire)),
    [title(edit rng, :dam)] + records.map(record => cell(edit rng, style, record.dam)),
  ]
  for other in ["Born", "Weight"] {
    if rng.below(2) == 0 { columns.push([other] + records.map(_ => "{rng.below(3)}")) }
  }

  has_role = rng.below(6) == 0
  if has_role {
    // With no other title, "Role,Sire,Dam,Critter" over "Sire,A,B,X" is just a textbook's lines.
    is_textbook = own is "Critter" | "Lot 4 yearlings" and columns.size == 3
    roles: List<Text> = if is_textbook { ["Heifer"] } else { ["Sire", "Dam", "Heifer"] }
    columns.push(["Role"] + records.map(_ => one_of(edit rng, roles)))
  }

  if rng.below(2) == 0 { rng.shuffle(edit columns) }
  lines = List.filled_by(records.size + 1, at => columns.map(it => copy it[at]).join(style.gap))
  (lines, not has_role or own is "Animal" | "Cow")
}

test "the order of the sheets changes no parent, and no heading that's refused" (seed: u32) {
  var rng = random.new(seed)
  records = sound_records(edit rng)
  var sheets = records.chunks(2 + rng.below(6)).list().map(part => foreign_sheet(edit rng, part))
  for _ in 0..4 {
    rng.shuffle(edit sheets)
    var lines = List<Text>(), unclear = List<Size>()
    for (sheet, is_clear) in sheets {
      if not is_clear { unclear.push(lines.size + 1) }
      lines.extend(sheet)
    }

    reading = read(lines.join("\n"))
    expect reading.faulty_lines() == unclear
    if unclear.is_empty() { expect_herd(reading, records) }
  }
}

// A herd book has a name and a number for each animal and each parent, in any order. Its other
// columns have any title, and hold names or numbers that may well be some parent's.
fn herd_book(edit rng: Rng, records: [Record]) -> List<List<Text>> {
  var columns: List<(Text, List<Int?>)> = [
    ("Animal", records.map(record => some(record.animal))),
    ("Sire", records.map(record => record.sire)),
    ("Dam", records.map(record => record.dam)),
  ]
  for _ in 0..rng.below(3) {
    other = one_of(edit rng, ["Mate", "Recipient", "Twin", "Lot", "Row"])
    columns.push((other, records.map(_ => some(rng.below(cattle.size)))))
  }

  var written = List<List<Text>>()
  for (whose, animals) in columns {
    written.push(["{whose} Name"] + animals.map(animal => cell(edit rng, :csv, animal)))
    written.push(["{whose} ID"] + animals.map(animal => animal.map(known => "R{known}") else ""))
  }

  rng.shuffle(edit written)
  written
}

fn as_csv(columns: [List<Text>]) -> Text {
  List.filled_by(columns[0].size, at => columns.map(column => copy column[at]).join(",")).join("\n")
}

test "a herd book's other columns never change who is whose parent" (seed: u32) {
  var rng = random.new(seed)
  records = sound_records(edit rng)
  expect_herd(read(as_csv(herd_book(edit rng, records))), records)
}

// The mates and calves are any animals at all, so they may have more of the parents' names.
test "beside Animal, a bull, a cow or a calf is ignored just as Bred to is" (seed: u32) {
  var rng = random.new(seed)
  var records = sound_records(edit rng)
  records.truncate(1 + rng.below(records.size))
  endings: List<Text> = ["", " ID", " Name", " Tag", " #", "'s Reg No"]
  (ending, theirs) = (one_of(edit rng, endings), one_of(edit rng, endings))
  title = "{one_of(edit rng, ["Bull", "Cow", "Calf"])}{theirs}"
  var columns: List<List<Text>> = [
    ["Animal"] + records.map(record => cell(edit rng, :csv, record.animal)),
    ["Sire{ending}"] + records.map(record => cell(edit rng, :csv, record.sire)),
    ["Dam{ending}"] + records.map(record => cell(edit rng, :csv, record.dam)),
    [title] + records.map(_ => cell(edit rng, :csv, some(rng.below(cattle.size)))),
  ]
  rng.shuffle(edit columns)

  text = as_csv(columns)
  expect_herd(read(text), records)
  expect warnings_on(read(text))
    == warnings_on(read(text.replace(title, "Bred to"))).replace("Bred to", title)
}

test "a parent that a herd book gives by only its name or its number is never lost" (seed: u32) {
  var rng = random.new(seed)
  records = sound_records(edit rng)
  var columns = herd_book(edit rng, records)
  blanked = one_of(edit rng, ["Sire Name", "Sire ID", "Dam Name", "Dam ID"])
  at = 1 + rng.below(records.size)
  for edit column in columns {
    if column[0] == blanked { column[at] = unknown_cell(edit rng, :csv) }
  }

  reading = read(as_csv(columns))
  if reading is :unreadable(_) {
    expect reading.faulty_lines() == [at + 1]
  } else {
    expect_herd(reading, records)
  }
}

test "two sires that share a name in a herd book are never joined" (seed: u32) {
  var rng = random.new(seed)
  records = sound_records(edit rng)
  var columns = herd_book(edit rng, records)
  (renamed, namesake) = (2 * rng.below(3), 2 * rng.below(3))
  for edit column in columns {
    if column[0] != "Sire Name" or not records.any(record => record.sire == namesake) { continue }
    for at, record in records {
      if record.sire == renamed { column[at + 1] = cell(edit rng, :csv, namesake) }
    }
  }

  reading = read(as_csv(columns))
  if reading is :accepted(_) { expect_herd(reading, records) }
}

// Its numbers' titles end in the given way, and one of its cells may be another animal's.
fn slipped_book(seed: u32, ending: Str) -> Text {
  var rng = random.new(seed)
  records = sound_records(edit rng)
  var columns = herd_book(edit rng, records)
  slipped = one_of(edit rng, ["Sire Name", "Sire ID", "Dam Name", "Dam ID", "none"])
  (to, from) = (1 + rng.below(records.size), 1 + rng.below(records.size))
  name_ending = one_of(edit rng, ["", " Name"])
  for edit column in columns {
    if column[0] == slipped { column[to] = copy column[from] }
    column[0] = column[0].replace(" ID", ending).replace(" Name", name_ending)
  }

  as_csv(columns)
}

test "a herd book is read or refused alike, however its titles say number" (seed: u32) {
  plain = read(slipped_book(seed, " No."))
  for ending in [" #", "#", "'s #", " Number"].map(it => "{it}") {
    reading = read(slipped_book(seed, ending))
    expect reading.faulty_lines() == plain.faulty_lines()
    if reading is :accepted(found) and plain is :accepted(wanted) {
      expect found.herd == wanted.herd
    }
  }
}

test "stray quotes in notes never make an animal's line vanish" (seed: u32) {
  var rng = random.new(seed)
  records = sound_records(edit rng)
  var notes: List<Text> = List.filled(records.size, "calm")
  notes[rng.below(notes.size)] = one_of(edit rng, [`"calm`, `"`, "\"calm\nsold"])
  notes[rng.below(notes.size)] = one_of(edit rng, [`hip 52"`, `"`, `52" hip`])
  var columns = herd_book(edit rng, records).filter(column => column[0].ends_with("ID"))
  columns.insert(rng.below(columns.size + 1), ["Notes"] + notes)

  reading = read(as_csv(columns).replace(",", one_of(edit rng, [",", ", ", ";", "\t"])))
  if reading.faulty_lines().is_empty() { expect_herd(reading, records) }
}

fn warnings_on(reading: Reading) -> Text {
  :accepted(found) = reading else panic("it was refused")
  doubts.warnings(found, analyze(found.herd, found.likely_subject) else panic("it's small"))
    .join("\n")
}

// The other column has a barn name for each animal, and one of those may be a parent's name too.
test "whatever the titles, the right column is read, or a warning says how to have it" (seed: u32) {
  var rng = random.new(seed)
  records = sound_records(edit rng)
  parents = Set.of(records.flat_map(record => Role.all.filter_map(role => record.parent(role))))
  var barn_names = records.map(record => "R{100 + record.animal}")
  namesake = rng.below(cattle.size)
  barn_names[0] = cell(edit rng, :csv, namesake)
  right_count = Set.of(records.map(record => record.animal).filter(it => parents.has(it))).size
  wrong_count = Int(parents.has(namesake))

  var titles: List<Text> = ["Animal", "ID", "Tag", "Name", "AAA", "Brand"]
  rng.shuffle(edit titles)
  ending = one_of(edit rng, ["", " ID", " Tag"])
  var columns: List<List<Text>> = [
    [titles[0]] + records.map(record => cell(edit rng, :csv, record.animal)),
    [titles[1]] + barn_names,
    ["Sire{ending}"] + records.map(record => cell(edit rng, :csv, record.sire)),
    ["Dam{ending}"] + records.map(record => cell(edit rng, :csv, record.dam)),
  ]
  rng.shuffle(edit columns)

  reading = read(as_csv(columns))
  if reading is :accepted(found) {
    is_misread = found.herd.records.any((name, _) => number_of(name) >= 100)
    if is_misread and right_count > wrong_count {
      expect warnings_on(reading).contains("“{titles[0]}” has more than “{titles[1]}”")
    } else if is_misread or right_count >= wrong_count {
      expect not warnings_on(reading).contains("has more than")
    }
  }

  for edit column in columns {
    if column[0] == titles[0] {
      column[0] = "Animal"
    } else if column[0] == titles[1] {
      column[0] = "Extra"
    }
  }

  expect_herd(read(as_csv(columns)), records)
}

fn has_circle(records: [Record]) -> Bool {
  // Strike out the records whose parents have none left. Only a circle can stop that.
  var left: List<Record> = records
  for _ in records {
    left = left.filter(child => left.any(it => it.animal == child.sire or it.animal == child.dam))
  }

  not left.is_empty()
}

fn disagree(records: [Record]) -> Bool {
  records.any(it => Role.all.any(role => Set.of(parents_given(records, it.animal, role)).size > 1))
}

fn mix_sexes(records: [Record]) -> Bool {
  records.any(one => one.sire is not none and records.any(other => other.dam == one.sire))
}

// Puts any animal at all in the place of a parent or two.
fn add_slips(edit rng: Rng, edit records: List<Record>) {
  for _ in 0..=rng.below(2) {
    edit record = records[rng.below(records.size)]
    wrong = rng.below(cattle.size)
    if (wrong % 2 == 0) == (rng.below(5) > 0) { record.sire = wrong } else { record.dam = wrong }
  }
}

test "a slip is refused just when it makes a circle or a contradiction" (seed: u32) {
  var rng = random.new(seed)
  for style in Style.all {
    var records = sound_records(edit rng)
    add_slips(edit rng, edit records)
    (text, by_line) = write(edit rng, records, style)
    reading = read(text)
    match reading {
      :circular(links) => {
        expect not links.is_empty()
        for at, link in links {
          expect by_line[link.line].animal == number_of(link.child)
          expect by_line[link.line].parent(link.role) == number_of(link.parent)
          expect link.parent == links[(at + 1) % links.size].child
        }
      }
      // A circle goes unshown only if the lines disagree about who a parent was.
      :unreadable(_) => expect disagree(records) or (mix_sexes(records) and not has_circle(records))
      else => {
        expect not (has_circle(records) or disagree(records) or mix_sexes(records))
        expect_herd(reading, records)
      }
    }
  }
}

// A record with the numbers of its animal, its sire and its dam.
data Numbered { record: Record, numbers: List<Int?> }

fn Numbered.animals(self) -> List<Int?> { [@record.animal, @record.sire, @record.dam] }

// Each animal that has a number in this place on a line, with that number.
fn numbers_at(lines: [Numbered], place: Int) -> List<(Int, Int)> {
  lines.filter_map(line => (try line.animals()[place], try line.numbers[place]))
}

fn contradict(lines: [Numbered]) -> Bool {
  own = numbers_at(lines, 0)
  [1, 2].any(place => {
    parents = numbers_at(lines, place)
    parents.any(((name, number)) => {
      parents.any(it => (it.0 == name) != (it.1 == number))
        or own.any(it => it.0 == name and it.1 != number)
        or (own.any(it => it.1 == number) and not own.has((name, number)))
    })
  })
}

// A bull and a cow may share a number. A slip is a wrong or blank number, or a parent's other name.
fn numbered_lines(edit rng: Rng) -> List<Numbered> {
  share = 1 + rng.below(2)
  var lines = sound_records(edit rng).map(record => {
    animals: List<Int?> = [record.animal, record.sire, record.dam]
    Numbered { record, numbers: animals.map(animal => animal.map(it => 500 + it / share)) }
  })

  for _ in 0..rng.below(3) {
    edit line = lines[rng.below(lines.size)]
    place = rng.below(3)
    match rng.below(4) {
      0 => line.record.sire = line.record.sire.map(it => 100 + it)
      1 => line.record.dam = line.record.dam.map(it => 100 + it)
      else => if line.animals()[place] is not none {
        line.numbers[place] = usually(edit rng, 500 + rng.below(20))
      }
    }
  }

  lines
}

// The sire's name comes before his number, so names are read.
fn numbered_sheet(edit rng: Rng, lines: [Numbered], ending: Str) -> Text {
  var columns = List<List<Text>>()
  for place, whose in ["Animal", "Sire", "Dam"].map(it => "{it}") {
    columns.push(
      [whose] + lines.map(line => match line.animals()[place] {
        some(alias) if alias >= 100 => "R{alias}"
        else => cell(edit rng, :csv, line.animals()[place])
      })
    )
  }

  for place, whose in ["Animal", "Sire", "Dam"].map(it => "{it}") {
    numbers =
      lines.map(line => line.numbers[place].map(it => "{it}") else unknown_cell(edit rng, :csv))
    columns.insert(2 + rng.below(columns.size - 1), ["{whose} {ending}"] + numbers)
  }

  if rng.below(2) == 0 {
    columns.insert(0, ["#"] + List.filled_by(lines.size, at => "{500 + at}"))
  }

  as_csv(columns)
}

test "names and numbers give no figure just when they contradict, wherever they stand" (seed: u32) {
  var rng = random.new(seed), lines = numbered_lines(edit rng)
  records = lines.map(line => line.record)
  kinds: List<List<Text>> = [["ID"], ["#", "No.", "Number"], ["Reg #", "Reg No", "Registration"]]
  endings = kinds[rng.below(kinds.size)]
  for _ in 0..3 {
    rng.shuffle(edit lines)
    sheets = lines.chunks(1 + rng.below(lines.size)).list().map(part => {
      ending = one_of(edit rng, endings)
      numbered_sheet(edit rng, part, ending)
    })

    reading = read(sheets.join("\n"))
    if contradict(lines) or disagree(records) {
      expect reading is :unreadable(_)
    } else {
      expect_herd(reading, records)
    }
  }
}
