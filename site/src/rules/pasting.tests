// Writes generated records out, and reads them back.
import random
import ./herd { Role }
import ./outcomes { warnings_on }
import ./reading { read }
import ./records {
  Record, add_slips, cattle, disagree, expect_herd, has_circle, mix_sexes, number_of, sound_records,
}
import ./writing {
  Column, Field, Style, cell, column_of, family_columns, herd_book, one_of, sheet_of, some_fields,
  title, write,
}

test "each line's parents reach the herd, whatever the order, separator or heading" (seed: u32) {
  var rng = random.new(seed)
  records = sound_records(edit rng)
  for style in Style.all {
    expect_herd(read(write(edit rng, records, style).0), records)
  }
}

test "an animal with no known parents is never dropped" (seed: u32) {
  var rng = random.new(seed)
  founders = List.filled_by(cattle.size, animal => Record { animal, sire: none, dam: none })
  for style in Style.all {
    expect_herd(read(write(edit rng, founders, style).0), founders)
  }
}

test "lines that are added to a spreadsheet's may each have their own separator" (seed: u32) {
  var rng = random.new(seed), lines: List<Text> = ["Animal\tSire\tDam"]
  records = sound_records(edit rng)
  styles = Style.all.filter(style => style.has_mark())
  for record in records {
    style = styles[rng.below(styles.size)]
    animals: List<Int?> = [record.animal, record.sire, record.dam]
    lines.push(animals.map(animal => cell(edit rng, style, animal)).join(style.gap))
  }

  expect_herd(read(lines.join("\n")), records)
}

test "a blank parent between spaces is refused, and never filled from a name" (seed: u32) {
  var rng = random.new(seed)
  records = sound_records(edit rng)
  text = write(edit rng, records, :columns).0
  for parent in records.flat_map(record => Role.all.filter_map(role => record.parent(role))) {
    name = cell(edit rng, :columns, parent)
    for line in [name, "{name}      ", "{name}   ?"] {
      expect read("{text}\n{line}") is :unreadable(_)
    }
  }
}

test "a heading that lacks a parent's column is refused, wherever it is" (seed: u32) {
  var rng = random.new(seed)
  above = if rng.below(2) == 0 {
    ""
  } else {
    "{write(edit rng, sound_records(edit rng), :csv).0}\n"
  }

  for lacking in [Field.sire, Field.dam] {
    titles = some_fields(edit rng, :csv).map(field => {
      if field == lacking {
        one_of(edit rng, ["MGS", "Born", "Pen"])
      } else {
        title(edit rng, field)
      }
    })

    expect read("{above}{titles.join(",")}").faulty_lines() == [above.lines().size + 1]
  }
}

test "a herd book's other columns never change who is whose parent" (seed: u32) {
  var rng = random.new(seed)
  records = sound_records(edit rng)
  expect_herd(read(sheet_of(herd_book(edit rng, records))), records)
}

// The mates and calves are any animals at all, so they may have more of the parents' names.
test "beside Animal, a bull, a cow or a calf is ignored just as Bred to is" (seed: u32) {
  var rng = random.new(seed)
  var records = sound_records(edit rng)
  records.truncate(1 + rng.below(records.size))
  endings: List<Text> = ["", " ID", " Name", " Tag", " #", "'s Reg No"]
  (ending, theirs) = (one_of(edit rng, endings), one_of(edit rng, endings))
  title = "{one_of(edit rng, ["Bull", "Cow", "Calf"])}{theirs}"
  others = records.map(_ => some(rng.below(cattle.size)))
  var columns = family_columns(edit rng, records, ["Animal", "Sire{ending}", "Dam{ending}"])
  columns.push(column_of(edit rng, title, others))
  rng.shuffle(edit columns)

  text = sheet_of(columns)
  expect_herd(read(text), records)
  expect warnings_on(text) == warnings_on(text.replace(title, "Bred to")).replace("Bred to", title)
}

// The other column has a barn name for each animal, and one of those may be a parent's name too.
test "whatever the titles, the right column is read, or a warning says how to have it" (seed: u32) {
  var rng = random.new(seed)
  records = sound_records(edit rng)
  parents = Set.of(records.flat_map(record => Role.all.filter_map(role => record.parent(role))))
  var barn_names = records.map(record => "R{100 + record.animal}")
  namesake = rng.below(cattle.size)
  barn_names[0] = cell(edit rng, :csv, namesake)
  right_count = Set.of(records.map(record => record.animal).filter(it => parents.has(it))).size
  wrong_count = Int(parents.has(namesake))

  var titles: List<Text> = ["Animal", "ID", "Tag", "Name", "AAA", "Brand"]
  rng.shuffle(edit titles)
  ending = one_of(edit rng, ["", " ID", " Tag"])
  var columns = family_columns(edit rng, records, [titles[0], "Sire{ending}", "Dam{ending}"])
  columns.insert(1, Column { title: titles[1], cells: barn_names })
  rng.shuffle(edit columns)

  text = sheet_of(columns)
  if read(text) is :accepted(found) {
    is_misread = found.herd.records.any((name, _) => number_of(name) >= 100)
    if is_misread and right_count > wrong_count {
      expect warnings_on(text).contains("“{titles[0]}” has more than “{titles[1]}”")
    } else if is_misread or right_count >= wrong_count {
      expect not warnings_on(text).contains("has more than")
    }
  }

  for edit column in columns {
    if column.title == titles[0] {
      column.title = "Animal"
    } else if column.title == titles[1] {
      column.title = "Extra"
    }
  }

  expect_herd(read(sheet_of(columns)), records)
}

test "a slip is refused just when it makes a circle or a contradiction" (seed: u32) {
  var rng = random.new(seed)
  for style in Style.all {
    var records = sound_records(edit rng)
    add_slips(edit rng, edit records)
    (text, by_line) = write(edit rng, records, style)
    reading = read(text)
    match reading {
      :circular(links) => {
        expect not links.is_empty()
        for at, link in links {
          expect by_line[link.line].animal == number_of(link.child)
          expect by_line[link.line].parent(link.role) == number_of(link.parent)
          expect link.parent == links[(at + 1) % links.size].child
        }
      }
      // A circle goes unshown only if the lines disagree about who a parent was.
      :unreadable(_) => expect disagree(records) or (mix_sexes(records) and not has_circle(records))
      else => {
        expect not (has_circle(records) or disagree(records) or mix_sexes(records))
        expect_herd(reading, records)
      }
    }
  }
}
