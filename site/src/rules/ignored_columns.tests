import random
import ./herd { Role }
import ./outcomes { findings, warnings_on }
import ./reading { read }
import ./records { cattle, expect_herd, number_of, sound_records }
import ./rows
import ./writing { Column, cell, family_columns, one_of, sheet_of }

test "an ignored column that has more of the parents than the animal's is pointed out" {
  lines = "Rex,105,103,104\nMax,103,101,201\nBess,104,101,202"
  (figure, warned) = findings("Animal,AAA,Sire,Dam\n{lines}")
  expect figure == "Rex 0%" and warned[0].contains("“AAA” has more than “Animal”")
  expect findings("Name,Animal,Sire,Dam\n{lines}") == ("105 12.5%", [])
}

test "a column of tags is pointed out beside an ID that only numbers the rows" {
  warned = findings("ID,Tag,Sire ID,Dam ID\n1,50,3,40\n2,3,10,7\n3,40,10,8").1
  expect warned[0].contains("“Tag” has more than “ID”")
}

test "a column of mates isn't read, though it's pointed out if it has more of the parents" {
  (figure, warned) = findings("Animal,Sire,Dam,Bull\nIvy,Boone,Pearl,Duke\nJune,Duke,Pearl,Tex")
  expect figure == "Ivy 0%" and warned[0].contains("“Bull” has more than “Animal” (line 1)")
}

fn likelier(text: Str) -> List<Text> {
  rows.read(text).likelier_columns.map(it => "{it.line}: {it.ignored} over {it.chosen}")
}

test "a column is likelier by its different parents, and not by repeats, unknowns or a tie" {
  expect likelier("Animal,Sire,Dam,MGS\nX,S,D,A\nY,S,D,a\nD,A,?,?") == []
  expect likelier("Animal,Sire,Dam,MGS\nX,S,D,A\nY,S,D,s\nD,A,?") == ["1: “MGS” over “Animal”"]
  expect likelier("ID,Sire ID,Sire Tag,Dam ID\n3,1,1,2") == []
}

test "the likeliest column comes first, and one with no title goes by its number" {
  expect likelier("Animal,Pen,,Sire,Dam\nRex,3,5,3,4\nMax,9,3,1,2\nBess,9,4,1,2")
    == ["1: column 3 over “Animal”", "1: “Pen” over “Animal”"]
}

test "a column may have the parents that another sheet names" {
  expect likelier("105,103,104\nAnimal,AAA,Sire,Dam\nMax,103,101,201") == ["2: “AAA” over “Animal”"]
}

// The other column has a barn name for each animal, and one of those may be a parent's name too.
test "whatever the titles, the right column is read, or a warning says how to have it" (seed: u32) {
  var rng = random.new(seed)
  records = sound_records(edit rng)
  parents = Set.of(records.flat_map(record => Role.all.filter_map(role => record.parent(role))))
  var barn_names = records.map(record => "R{100 + record.animal}")
  namesake = rng.below(cattle.size)
  barn_names[0] = cell(edit rng, :csv, namesake)
  right_count = Set.of(records.map(record => record.animal).filter(it => parents.has(it))).size
  wrong_count = Int(parents.has(namesake))

  var titles: List<Text> = ["Animal", "ID", "Tag", "Name", "AAA", "Brand"]
  rng.shuffle(edit titles)
  ending = one_of(edit rng, ["", " ID", " Tag"])
  var columns = family_columns(edit rng, records, [titles[0], "Sire{ending}", "Dam{ending}"])
  columns.insert(1, Column { title: titles[1], cells: barn_names })
  rng.shuffle(edit columns)

  text = sheet_of(columns)
  if read(text) is :accepted(found) {
    is_misread = found.herd.records.any((name, _) => number_of(name) >= 100)
    if is_misread and right_count > wrong_count {
      expect warnings_on(text).contains("“{titles[0]}” has more than “{titles[1]}”")
    } else if is_misread or right_count >= wrong_count {
      expect not warnings_on(text).contains("has more than")
    }
  }

  for edit column in columns {
    if column.title == titles[0] {
      column.title = "Animal"
    } else if column.title == titles[1] {
      column.title = "Extra"
    }
  }

  expect_herd(read(sheet_of(columns)), records)
}
