import random
import ./analysis { analyze }
import ./outcomes { cut, figures, findings, problems_in }
import ./reading { read }
import ./records { Numbered, disagree, expect_herd, numbered_lines, sound_records }
import ./samples { accept }
import ./writing { cell, herd_book, numbered_sheet, one_of, sheet_of, slipped_book, unknown_cell }

test "a line is refused if a parent's name and number tell different stories" {
  expect cut("Reg,Sire Reg,Sire,Dam Reg,Dam\n2,,Duke,5,Rose").last() == "bad 2"

  top = "Name,Sire,Sire ID,Dam,Dam ID\nS,Duke,4,?,"
  expect cut("{top}\n{each("D,Duke,7,?,", "D,Old Duke,4,?,")}").last() == "bad 3"
  expect cut("{top}\nD,Duke,,?,") == ["S/Duke/?", "D/Duke/?"]

  // Two bulls may share a name, if it's their numbers that are read.
  expect cut("ID,Sire ID,Sire,Dam ID\n2,4,Duke,\n3,7,Duke,") == ["2/4/", "3/7/"]
}

const registered = """
  Animal,Reg #,Sire,Sire #,Dam,Dam #
  Duke,101,Chief,1,Fern,2
  Rose,7,Duke,101,Lily,3
  Bess,8,Big Duke,101,Pearl,4
  """

test "a number under Sire # can't have two names, or share one with another number" {
  expect problems_in(registered)
    == ["4: “Sire” and “Sire #” disagree on whether this is the sire on line 3."]
  lines = "Rex,Max,3,Bess,4\nMax,Duke,101,Rose,201\nBess,Duke,102,Lily,202"
  expect read("Animal,Sire,Sire #,Dam,Dam #\n{lines}").faulty_lines() == [4]
}

test "both daughters of a sire with one name and number are his" {
  lines = "Duke,101,Chief,1,Fern,2\nRose,7,Duke,101,Lily,3\nBess,8,Duke,101,Pearl,4"
  expect figures("Animal,Reg #,Sire,Sire #,Dam,Dam #\n{lines}", "Duke", ["Rose", "Bess"])
    == ["25%", "25%"]
}

const with_ids = "Name,ID,Sire,Sire ID,Dam,Dam ID"

test "a parent's number can't be that of another animal's line" {
  expect problems_in("{with_ids}\nDuke,3,Chief,1,Rose,2\nIvy,7,Big Duke,3,Lily,6")
    == ["3: The sire is Big Duke, with 3 under “Sire ID”, but line 2 has Duke with 3 under “ID”."]
}

test "a line with a parent's name can't have another number" {
  lines = "Rex,5,Max,3,Daisy,4\nMax,3,Chief,1,Rose,2\nDaisy,9,Chief,1,Lily,6\nDaisy,4,,,,"
  expect problems_in("{with_ids}\n{lines}")
    == ["2: The dam is Daisy, with 4 under “Dam ID”, but line 4 has Daisy with 9 under “ID”."]
}

test "a daughter is her sire's if her line has his own number, or none" {
  lines = "Duke,3,Chief,1,Rose,2\nIvy,7,Duke,{each("3", "", "unknown")},Lily,6"
  expect figures("{with_ids}\n{lines}", "Duke", ["Ivy"]) == ["25%"]
}

test "numbers are compared as they're written, so 007 isn't 7" {
  expect read("{with_ids}\nDuke,7,Chief,1,Rose,2\nIvy,8,Duke,007,Lily,6").faulty_lines() == [3]
}

test "a bull and a cow may share a tag, and a # may only number the rows" {
  text = each(
    "Name,Tag,Sire,Sire Tag,Dam,Dam Tag\nRex,9,Max,3,Bess,3\nMax,3,Chief,1,Rose,2\nBess,3,Chief,1,Lily,6",
    "#,Animal,Sire,Sire #,Dam,Dam #\n1,Rex,Max,30,Bess,40\n2,Max,Chief,10,Rose,20\n3,Bess,Chief,10,Lily,60",
  )
  expect findings(text) == ("Rex 12.5%", [])
}

test "if one of two that share a tag has a line with it, the other needs one too" {
  text = "Name,Tag,Sire,Sire Tag,Dam,Dam Tag\nRex,9,Max,3,Bess,3\nMax,3,Chief,1,Rose,2"
  expect read(text).faulty_lines() == [2]
  expect findings("{text}\nBess,3,,,,") == ("Rex 0%", [])
}

test "the animal's number is in the column that's titled like the parent's" {
  (own, ending, is_compared) = each(
    ("Animal ID", "ID", true),
    ("Calf ID", "ID", true),
    ("Reg #", "Reg #", true),
    ("Registration Number", "Reg No", true),
    ("Animal #", "No.", true),
    ("Tag", "ID", false),
    ("No.", "No.", false),
    ("#", "#", false),
  )
  lines = "Duke,3,Chief,1,Rose\nIvy,7,Big Duke,3,Duke's dam\nDuke's dam,8,?,,?"
  expect read("Name,{own},Sire,Sire {ending},Dam\n{lines}").faulty_lines()
    == if is_compared { [3] } else { [] }
}

test "a mate's number isn't the animal's, and nor is a row's beside Animal ID" {
  lines = "Duke,,Chief,1,Rose,9\nIvy,3,Duke,3,Lily,7"
  expect read("Animal,Bull ID,Sire,Sire ID,Dam,Extra\n{lines}") is :accepted(_)
  expect read("Cow,Bull ID,Sire,Sire ID,Dam,Extra\n{lines}") is :accepted(_)
  expect read("Name,ID,Sire,Sire ID,Dam,Animal ID\n{lines.replace("9", "3")}") is :accepted(_)
}

test "a number that's read as the animal can't be a parent's who goes by name" {
  lines = "3,Duke,Chief,1,Rose,2\n7,Ivy,Big Duke,3,Lily,6"
  expect problems_in("ID,Name,Sire,Sire ID,Dam,Dam ID\n{lines}")
    == ["3: The sire is Big Duke, with 3 under “Sire ID”, but line 2 has Duke with 3 under “ID”."]
  expect read("ID,Sire,Sire ID,Dam\nDuke,Chief,1,Rose\nIvy,Duke,3,Lily") is :accepted(_)
}

test "where numbers are read, names aren't checked against the animals' lines" {
  expect read("Name,ID,Sire ID,Sire,Dam ID\nDuke,3,1,Chief,2\nIvy,7,3,Big Duke,6") is :accepted(_)
}

test "a heading between two lines doesn't hide their contradiction" {
  top = "Animal,Sire,Sire ID,Dam,Dam ID"
  expect problems_in("{top}\nMax,Duke,101,Rose,201\n{top}\nBess,Big Duke,101,Lily,202")
    == ["4: “Sire” and “Sire ID” disagree on whether this is the sire on line 2."]
  expect problems_in("{top}\nIvy,Big Duke,3,Lily,6\nID,Name,Sire,Dam\n3,Duke,Chief,Rose")
    == ["2: The sire is Big Duke, with 3 under “Sire ID”, but line 4 has Duke with 3 under “ID”."]
}

test "a sheet whose animals are read by number can contradict a parent on another" {
  calf = "Animal,Sire,Sire ID,Dam\nIvy,Duke,3,Lily"
  expect read("{calf}\nID,Name,Sire,Dam\n4,Duke,Chief,Rose").faulty_lines() == [2]
  expect read("{calf}\nID,Sire ID,Dam ID\n3,1,2").faulty_lines() == [2]
  expect read("{calf}\nID,Name,Sire ID,Dam ID\n3,Duke,1,2") is :accepted(_)
}

test "two sheets may each count ID from 1, if no parent is contradicted" {
  text = "{with_ids}\nDuke,1,Chief,8,Rose,9\n{with_ids}\nIvy,1,Duke,1,Rose,9\nKate,2,Duke,1,Ivy,1"
  loops = analyze(accept(text).herd, "Kate")?.breakdown.loops else []
  expect findings(text) == ("Kate 37.5%", [])
  expect loops.map(found => found.contribution.text()) == ["1/4", "1/8"]
}

// README.md has this among the known limits.
test "names under Bull aren't read beside Animal #, so a sound sheet is refused" {
  lines = "Rex,7,Max,3,Bess,4\nMax,3,Chief,1,Rose,2\nBess,4,Chief,1,Lily,6"
  expect read("Bull,Animal #,Sire,Sire #,Dam,Dam #\n{lines}").faulty_lines() == [2, 2]
  expect findings("Animal,Animal #,Sire,Sire #,Dam,Dam #\n{lines}") == ("Rex 12.5%", [])
}

test "a line's faults come with the sire's first, and those that cite an animal's line last" {
  expect problems_in("{with_ids}\nDuke,3,Chief,1,Rose,2\nIvy,7,Chief,3,,2") == [
    "3: “Sire” and “Sire ID” disagree on whether this is the sire on line 2.",
    "3: The dam, 2, is missing from “Dam”, which is the column that’s read.",
    "3: The sire is Chief, with 3 under “Sire ID”, but line 2 has Duke with 3 under “ID”.",
  ]
}

test "a parent that a herd book gives by only its name or its number is never lost" (seed: u32) {
  var rng = random.new(seed)
  records = sound_records(edit rng)
  var columns = herd_book(edit rng, records)
  blanked = one_of(edit rng, ["Sire Name", "Sire ID", "Dam Name", "Dam ID"])
  at = rng.below(records.size)
  for edit column in columns {
    if column.title == blanked { column.cells[at] = unknown_cell(edit rng, :csv) }
  }

  reading = read(sheet_of(columns))
  if reading is :unreadable(_) {
    expect reading.faulty_lines() == [at + 2]
  } else {
    expect_herd(reading, records)
  }
}

test "two sires that share a name in a herd book are never joined" (seed: u32) {
  var rng = random.new(seed)
  records = sound_records(edit rng)
  var columns = herd_book(edit rng, records)
  (renamed, namesake) = (2 * rng.below(3), 2 * rng.below(3))
  for edit column in columns {
    if column.title != "Sire Name" or not records.any(record => record.sire == namesake) {
      continue
    }

    for at, record in records {
      if record.sire == renamed { column.cells[at] = cell(edit rng, :csv, namesake) }
    }
  }

  reading = read(sheet_of(columns))
  if reading is :accepted(_) { expect_herd(reading, records) }
}

test "a herd book is read or refused alike, however its titles say number" (seed: u32) {
  plain = read(slipped_book(seed, " No."))
  for ending in [" #", "#", "'s #", " Number"].map(it => "{it}") {
    reading = read(slipped_book(seed, ending))
    expect reading.faulty_lines() == plain.faulty_lines()
    if reading is :accepted(found) and plain is :accepted(wanted) {
      expect found.herd == wanted.herd
    }
  }
}

// Each animal that has a number in this place on a line, with that number.
fn numbers_at(lines: [Numbered], place: Int) -> List<(Int, Int)> {
  lines.filter_map(line => (try line.animals()[place], try line.numbers[place]))
}

fn contradict(lines: [Numbered]) -> Bool {
  own = numbers_at(lines, 0)
  [1, 2].any(place => {
    parents = numbers_at(lines, place)
    parents.any(((name, number)) => {
      parents.any(it => (it.0 == name) != (it.1 == number))
        or own.any(it => it.0 == name and it.1 != number)
        or (own.any(it => it.1 == number) and not own.has((name, number)))
    })
  })
}

test "names and numbers give no figure just when they contradict, wherever they stand" (seed: u32) {
  var rng = random.new(seed), lines = numbered_lines(edit rng)
  records = lines.map(line => line.record)
  kinds: List<List<Text>> = [["ID"], ["#", "No.", "Number"], ["Reg #", "Reg No", "Registration"]]
  endings = kinds[rng.below(kinds.size)]
  for _ in 0..3 {
    rng.shuffle(edit lines)
    sheets = lines.chunks(1 + rng.below(lines.size)).list().map(part => {
      ending = one_of(edit rng, endings)
      numbered_sheet(edit rng, part, ending)
    })

    reading = read(sheets.join("\n"))
    if contradict(lines) or disagree(records) {
      expect reading is :unreadable(_)
    } else {
      expect_herd(reading, records)
    }
  }
}
