// Writes generated records out as people and spreadsheets do, for the reader's tests.
import random { Rng }
import ./records { Numbered, Record, cattle, sound_records }

pub fn one_of(edit rng: Rng, choices: [Text]) -> Text { choices[rng.below(choices.size)] }

pub table Style | gap: Str {
  commas        | ", "
  csv           | ","
  padded_commas | ",\t"
  semicolons    | ";"
  bars          | " | "
  tabs          | "\t"
  columns       | "   "
  spaces        | " "
}

pub fn Style.has_mark(self) -> Bool { self is not :spaces | :columns }

pub fn cell(edit rng: Rng, style: Style, animal: Int?) -> Text {
  known = animal else return unknown_cell(edit rng, style)
  name =
    one_of(edit rng, [cattle[known], cattle[known].upper_ascii(), cattle[known].replace("'", "’")])

  // A comma between spaces would be taken for the separator, as README.md says.
  match style {
    :spaces => name.replace(",", "").replace(" ", "")
    :columns => name.replace(",", "")
    _ if rng.below(6) == 0 or (name.has(',') and style.gap.has(',')) => "\"{name}\""
    else => name
  }
}

pub fn unknown_cell(edit rng: Rng, style: Style) -> Text {
  var choices: List<Text> = ["?", "0", "-", "N/A", "Unknown", "unregistered"]
  if style != :spaces { choices += ["not listed", "commercial cow"] }
  if style.has_mark() { choices += ["", "", "", " "] }
  one_of(edit rng, choices)
}

// A note may have any punctuation, and only needs quotes for the separator or a line break.
fn note(edit rng: Rng, style: Style) -> Text {
  if rng.below(5) == 0 { return quoted(long_note(edit rng)) }
  var text = one_of(edit rng, ["calm", "calm", `"Red" to us`])
  while rng.below(3) > 0 {
    text.add(one_of(edit rng, [", polled", "; sold", " | red", ` hip 52"`, `, "big`]))
  }

  if rng.below(6) == 0 or style.gap.trim().bytes.any(mark => text.has(mark)) {
    quoted(text)
  } else {
    text
  }
}

// None of its lines has enough separators to be an animal's.
fn long_note(edit rng: Rng) -> Text {
  var text = ""
  for _ in 0..=rng.below(3) {
    text.add(one_of(edit rng, ["calm, polled\n", "red; big\n", "hip 52\"\n", "\n", "# ask Ruth\n"]))
  }

  text + one_of(edit rng, ["sold in May", ""])
}

fn quoted(text: Str) -> Text { "\"{text.replace(`"`, `""`)}\"" }

pub type Field = animal | sire | dam | sex | notes

// Returns the text, and the record that each of its lines has, if any. It may be several sheets,
// each with its own heading.
pub fn write(edit rng: Rng, records: [Record], style: Style) -> (Text, Map<Int, Record>) {
  var lines = List<Text>(), by_line = Map<Int, Record>()
  var fields: List<Field> = [:animal, :sire, :dam]
  for at, record in records {
    add_asides(edit rng, edit lines)
    if rng.below(if at == 0 { 2 } else { 12 }) == 0 {
      fields = some_fields(edit rng, style)
      lines.push(fields.map(field => title(edit rng, field)).join(style.gap))
      add_asides(edit rng, edit lines)
    }

    cells = fields.map(field => match field {
      :animal => cell(edit rng, style, record.animal)
      :sire => cell(edit rng, style, record.sire)
      :dam => cell(edit rng, style, record.dam)
      :sex => "{record.animal % 2 + 1}"
      :notes => note(edit rng, style)
    })

    by_line[lines.size + 1] = record
    for line in cells.join(style.gap).split('\n') { lines.push(line) }
  }

  add_asides(edit rng, edit lines)
  (lines.join(one_of(edit rng, ["\n", "\r\n"])), by_line)
}

pub fn some_fields(edit rng: Rng, style: Style) -> List<Field> {
  var fields: List<Field> = [:animal, :sire, :dam]
  if rng.below(2) == 0 { fields.push(:sex) }
  if rng.below(2) == 0 and style.has_mark() { fields.push(:notes) }
  rng.shuffle(edit fields)
  fields
}

pub fn title(edit rng: Rng, field: Field) -> Text {
  match field {
    :animal => one_of(edit rng, ["Animal", "ID", "calf"])
    :sire => one_of(edit rng, ["Sire", "SIRE_ID", "father"])
    :dam => one_of(edit rng, ["Dam", "DamRegNo", "mother"])
    :sex => "Sex"
    :notes => "Notes"
  }
}

fn add_asides(edit rng: Rng, edit lines: List<Text>) {
  while rng.below(5) == 0 {
    lines.push(one_of(edit rng, ["", " \t", "# From Ruth; May, or June"]))
  }
}

// An email's marks go on every line, and a list's on each animal's and on some of the others.
pub fn with_marks(edit rng: Rng, text: Str, by_line: Map<Int, Record>) -> Text {
  quote = one_of(edit rng, ["", "", "> ", ">> ", "> > ", ">\t"])
  bullet = one_of(edit rng, ["-", "-", "*", "•", "N.", "N)", " N.", "- N."])
  gap = one_of(edit rng, [" ", " ", "  ", "\t", "\u{a0}"])
  is_list = quote.is_empty() or rng.below(2) == 0
  var marked = List<Text>()
  for at, line in text.lines() {
    is_item = is_list and (by_line.has(at + 1) or (not line.is_blank() and rng.below(2) == 0))
    marked.push(
      if is_item { "{quote}{bullet.replace("N", "{at + 1}")}{gap}{line}" } else { "{quote}{line}" }
    )
  }

  marked.join("\n")
}

// The other sheets are all put together from columns, which a test may change first.
pub data Column { title: Text, cells: List<Text> }

pub fn column_of(edit rng: Rng, titled: Str, animals: [Int?], style: Style = :csv) -> Column {
  Column { title: titled, cells: animals.map(animal => cell(edit rng, style, animal)) }
}

// The columns of the animals, the sires and the dams, under these three titles.
pub fn family_columns(
  edit rng: Rng,
  records: [Record],
  titles: [Text],
  style: Style = :csv,
) -> List<Column> {
  [
    column_of(edit rng, titles[0], records.map(record => some(record.animal)), style: style),
    column_of(edit rng, titles[1], records.map(record => record.sire), style: style),
    column_of(edit rng, titles[2], records.map(record => record.dam), style: style),
  ]
}

pub fn sheet_of(columns: [Column], style: Style = :csv) -> Text {
  rows = List.filled_by(columns[0].cells.size, at => columns.map(column => copy column.cells[at]))
  ([columns.map(column => copy column.title)] + rows).map(row => row.join(style.gap)).join("\n")
}

// A sheet from some other program, whose titles may be on no list. Returns it, and whether its
// heading leaves it clear which column is the animal's.
pub fn foreign_sheet(edit rng: Rng, records: [Record]) -> (Text, Bool) {
  style = [Style.csv, :semicolons, :tabs][rng.below(3)]
  own = one_of(edit rng, ["Animal", "Cow", "Heifer", "Offspring", "Critter", "Lot 4 yearlings"])
  titles: List<Text> = [own, title(edit rng, :sire), title(edit rng, :dam)]
  var columns = family_columns(edit rng, records, titles, style: style)
  for other in ["Born", "Weight"] {
    if rng.below(2) == 0 {
      columns.push(Column { title: other, cells: records.map(_ => "{rng.below(3)}") })
    }
  }

  has_role = rng.below(6) == 0
  if has_role {
    // With no other title, "Role,Sire,Dam,Critter" over "Sire,A,B,X" is just a textbook's lines.
    is_textbook = own is "Critter" | "Lot 4 yearlings" and columns.size == 3
    roles: List<Text> = if is_textbook { ["Heifer"] } else { ["Sire", "Dam", "Heifer"] }
    columns.push(Column { title: "Role", cells: records.map(_ => one_of(edit rng, roles)) })
  }

  if rng.below(2) == 0 { rng.shuffle(edit columns) }
  (sheet_of(columns, style: style), not has_role or own is "Animal" | "Cow")
}

// A herd book has a name and a number for each animal and each parent, in any order. Its other
// columns have any title, and hold names or numbers that may well be some parent's.
pub fn herd_book(edit rng: Rng, records: [Record]) -> List<Column> {
  var subjects: List<(Text, List<Int?>)> = [
    ("Animal", records.map(record => some(record.animal))),
    ("Sire", records.map(record => record.sire)),
    ("Dam", records.map(record => record.dam)),
  ]
  for _ in 0..rng.below(3) {
    other = one_of(edit rng, ["Mate", "Recipient", "Twin", "Lot", "Row"])
    subjects.push((other, records.map(_ => some(rng.below(cattle.size)))))
  }

  var columns = List<Column>()
  for (whose, animals) in subjects {
    numbers = animals.map(animal => animal.map(known => "R{known}") else "")
    columns.push(column_of(edit rng, "{whose} Name", animals))
    columns.push(Column { title: "{whose} ID", cells: numbers })
  }

  rng.shuffle(edit columns)
  columns
}

// A herd book whose numbers' titles end in the given way. One of its cells may be another animal's.
pub fn slipped_book(seed: u32, ending: Str) -> Text {
  var rng = random.new(seed)
  records = sound_records(edit rng)
  var columns = herd_book(edit rng, records)
  slipped = one_of(edit rng, ["Sire Name", "Sire ID", "Dam Name", "Dam ID", "none"])
  (to, from) = (rng.below(records.size), rng.below(records.size))
  name_ending = one_of(edit rng, ["", " Name"])
  for edit column in columns {
    if column.title == slipped { column.cells[to] = copy column.cells[from] }
    column.title = column.title.replace(" ID", ending).replace(" Name", name_ending)
  }

  sheet_of(columns)
}

// The sire's name comes before his number, so names are read.
pub fn numbered_sheet(edit rng: Rng, lines: [Numbered], ending: Str) -> Text {
  subjects: List<Text> = ["Animal", "Sire", "Dam"]
  var columns = List<Column>()
  for place, whose in subjects {
    cells = lines.map(line => match line.animals()[place] {
      some(alias) if alias >= 100 => "R{alias}"
      else => cell(edit rng, :csv, line.animals()[place])
    })

    columns.push(Column { title: whose, cells })
  }

  for place, whose in subjects {
    cells =
      lines.map(line => line.numbers[place].map(it => "{it}") else unknown_cell(edit rng, :csv))
    columns.insert(2 + rng.below(columns.size - 1), Column { title: "{whose} {ending}", cells })
  }

  if rng.below(2) == 0 {
    columns.insert(0, Column { title: "#", cells: List.filled_by(lines.size, at => "{500 + at}") })
  }

  sheet_of(columns)
}
