// Which of a heading's columns are read.
import random
import ./outcomes { copied_plan, cut, figures, findings, warnings_on }
import ./reading { read }
import ./records { cattle, expect_herd, sound_records }
import ./writing {
  Field, column_of, family_columns, herd_book, one_of, sheet_of, some_fields, title, write,
}

test "a heading says which column is which" {
  expect cut("Animal, Dam, Sire\nA, C, B") == ["A/B/C"]
  expect cut("Born, Name, Sire, Dam\n2020, A, B, C") == ["A/B/C"]
  expect cut("Name,ID,Sire ID,Dam ID\nRex,3,1,2\nMax,1,0,0") == ["3/1/2", "1/0/0"]
}

test "a registry's longer titles make a heading too" {
  ending = each(" Reg No", "'s name", " number", " Registration Number", " #")
  expect cut("Animal, Dam{ending}, Sire{ending}\nA, C, B") == ["A/B/C"]
  expect cut("Calf 1, Sire 2, Dam 3") == ["Calf 1/Sire 2/Dam 3"]
}

test "a heading that doesn't name both parents is refused" {
  expect cut("{each("Animal, Sire, MGS", "Calf, Cow, Bull", "Tag, Dam, Born")}\nX, S, G")
    == ["bad 1"]
  expect cut("Calf, Bull, Cow\nBull, A, B") == ["Calf/Bull/Cow", "Bull/A/B"]
}

test "a heading that lacks a parent's column is refused, wherever it is" (seed: u32) {
  var rng = random.new(seed)
  above = if rng.below(2) == 0 {
    ""
  } else {
    "{write(edit rng, sound_records(edit rng), :csv).0}\n"
  }

  for lacking in [Field.sire, Field.dam] {
    titles = some_fields(edit rng, :csv).map(field => {
      if field == lacking {
        one_of(edit rng, ["MGS", "Born", "Pen"])
      } else {
        title(edit rng, field)
      }
    })

    expect read("{above}{titles.join(",")}").faulty_lines() == [above.lines().size + 1]
  }
}

test "a column of other relatives isn't taken for the animal's" {
  title = each("MGS", "Maternal grandsire", "Dam's sire")
  expect cut("Animal, Sire, Dam, {title}\nX, S, D, A\nY, S, D, A\nD, A, C, ?")
    == ["X/S/D", "Y/S/D", "D/A/C"]
}

test "a column of small numbers that match some tags isn't taken for the animal's" {
  expect cut("ID,Sire,Dam,Sex\n3,1,2,1") == ["3/1/2"]
  expect cut("ID,Sire,Dam,Score\n5,3,4,1\n3,1,2,1\n4,1,2,2") == ["5/3/4", "3/1/2", "4/1/2"]
  expect cut("Name,Tattoo,Sire,Dam\nRex,3,1,2\nMax,1,0,0") == ["3/1/2", "1/0/0"]
}

test "row numbers, lots and mates aren't taken for the animal" {
  expect cut("{each("Row", "", "#", "Lot")},Animal,Sire,Dam\n1,10,8,9\n2,8,3,4\n3,9,1,2")
    == ["10/8/9", "8/3/4", "9/1/2"]
  expect cut("Animal,Sire,Dam,Bred to\nD,S,C,A\nE,A,C,S") == ["D/S/C", "E/A/C"]
}

test "a bull, a cow or a calf beside Animal isn't taken for the animal" {
  expect cut(
    "Animal,Sire,Dam,{each("Bull", "Bull ID")}\nIvy,Boone,Pearl,Duke\nJune,Duke,Fern,Boone"
  ) == ["Ivy/Boone/Pearl", "June/Duke/Fern"]
  expect cut("Animal,Sire,Dam,{each("Calf", "Cow")}\nIvy,Boone,Pearl,Opal\nJune,Duke,Opal,Kate")
    == ["Ivy/Boone/Pearl", "June/Duke/Opal"]
}

test "a column of mates doesn't keep the cows out of the plan" {
  lines = "Animal,Sire,Dam,Bull\nIvy,Boone,Pearl,Duke\nJune,Duke,Pearl,Tex"
  expect figures(lines, "Duke", ["Ivy", "June"]) == ["0%", "25%"]
  copied = copied_plan(lines, "Duke", "Ivy\nJune")
  expect copied.contains("Duke has 1 cow\n- Ivy: 0%") and copied.contains("the ceiling\n- June")
}

test "a number is still read beside Animal, and a Calf without it" {
  expect findings("Animal,Reg No,Sire,Dam\nRex,105,103,104\nMax,103,101,201\nBess,104,101,202")
    == ("105 12.5%", [])
  expect findings("Sire,Dam,Calf\nMax,Bess,Rex\nChief,Rose,Max\nChief,Lily,Bess")
    == ("Rex 12.5%", [])
}

test "parents may be given by their numbers alone" {
  expect findings("Animal,Sire #,Dam #\n5,3,4\n3,1,2\n4,1,6") == ("5 12.5%", [])
}

// README.md has this among the known limits.
test "Animal # counts as Animal, so names under Cow or Bull beside it are ignored" {
  cows = "Ivy,7,Duke,Pearl\nPearl,3,Duke,Rose"
  expect findings("Cow,Animal No.,Sire,Dam\n{cows}") == ("Ivy 25%", [])
  (text, ignored) = each(
    ("Cow,Animal #,Sire,Dam\n{cows}", "Cow"),
    ("Animal #,Sire,Dam,Bull\n7,Boone,Pearl,Duke\n8,Duke,Pearl,Tex", "Bull"),
  )
  (figure, warned) = findings(text)
  expect figure == "7 0%" and warned[0].contains("“{ignored}” has more than “Animal #”")
}

// README.md has this among the known limits.
test "each sheet chooses its animal's column alone, so a repeated heading can change it" {
  (top, last) = ("ID,Name,Sire,Dam", "4,Bess,Chief,Lily")
  above = "{top}\n5,Rex,Max,Bess\n3,Max,Chief,Rose"
  expect findings("{above}\n{last}") == ("Rex 12.5%", [])
  (figure, warned) = findings("{above}\n{top}\n{last}")
  expect figure == "Rex 0%" and warned[0].contains("“Name” has more than “ID” (line 4)")
}

test "the sire, the dam and the animal are all read by name, or all by number" {
  expect cut("ID,Name,Sire ID,Sire Name,Dam Name,Dam ID\n1,X,2,S,D,3\n3,D,2,S,C,6")
    == ["1/2/3", "3/2/6"]
  expect cut("ID,Tag,Sire Tag,Dam Tag\n1,9,1,5\n2,5,1,2") == ["9/1/5", "5/1/2"]
}

test "a # after the animal's title goes with the parents' columns, with a # or without" {
  ending = each("", " #")
  expect cut("Name,Calf #,Sire{ending},Dam{ending}\nRex,5,3,4") == ["5/3/4"]
}

test "a heading is refused if either of two columns could be the animal's" {
  expect cut("ID,Tag,Sire,Dam\n1,9,1,5\n2,5,1,2") == ["bad 1"]
  expect cut("No.,Name,Sire,Dam\n1,Max,0,0\n3,Rex,1,2") == ["bad 1"]
  expect cut("Animal,Herd No,Sire,Dam\nMax,1,0,0\nRex,3,1,2") == ["1/0/0", "3/1/2"]
  expect cut("Animal,Name,Sire,Dam\n1,Max,0,0\n3,Rex,1,2") == ["1/0/0", "3/1/2"]
}

test "a herd book's other columns never change who is whose parent" (seed: u32) {
  var rng = random.new(seed)
  records = sound_records(edit rng)
  expect_herd(read(sheet_of(herd_book(edit rng, records))), records)
}

// The mates and calves are any animals at all, so they may have more of the parents' names.
test "beside Animal, a bull, a cow or a calf is ignored just as Bred to is" (seed: u32) {
  var rng = random.new(seed)
  var records = sound_records(edit rng)
  records.truncate(1 + rng.below(records.size))
  endings: List<Text> = ["", " ID", " Name", " Tag", " #", "'s Reg No"]
  (ending, theirs) = (one_of(edit rng, endings), one_of(edit rng, endings))
  title = "{one_of(edit rng, ["Bull", "Cow", "Calf"])}{theirs}"
  others = records.map(_ => some(rng.below(cattle.size)))
  var columns = family_columns(edit rng, records, ["Animal", "Sire{ending}", "Dam{ending}"])
  columns.push(column_of(edit rng, title, others))
  rng.shuffle(edit columns)

  text = sheet_of(columns)
  expect_herd(read(text), records)
  expect warnings_on(text) == warnings_on(text.replace(title, "Bred to")).replace("Bred to", title)
}
