// Which lines are headings, and which are animals with names that could be titles.
import random
import ./outcomes { copied_plan, cut, figures, findings }
import ./reading { read }
import ./records { expect_herd, sound_records }
import ./writing { foreign_sheet }

test "animals may be called Sire and Dam" {
  expect cut("Bull, Sire, Dam\nDam, Sire, ?") == ["Bull/Sire/Dam", "Dam/Sire/?"]
}

test "a later heading sets the columns for the lines under it" {
  expect cut("Animal,Sire,Dam\nX,S,D\nAnimal,Dam,Sire\nD,C,A") == ["X/S/D", "D/A/C"]
  expect cut("Sire,Dam,Critter\nS,D,X\nSire,Dam,Critter\nA,C,D") == ["X/S/D", "D/A/C"]
  expect cut("X, S, D\nSire\tDam\tCalf\nA\tC\tD") == ["X/S/D", "D/A/C"]
  expect cut("X, Calf, D\nCalf, Sire, Dam") == ["X/Calf/D", "Calf/Sire/Dam"]
}

const bull_sheet = "Bull,Sire,Dam,Born,Weight\nDuke,Chief,Rose,2018,82"

test "a later heading needs no title that the first wouldn't" {
  heifers = "{each("Heifer", "Offspring")},Born,Weight,Sire,Dam\nBess,2022,71,Duke,Lily"
  expect cut("{bull_sheet}\n{heifers}") == ["Duke/Chief/Rose", "Bess/Duke/Lily"]
  expect cut("{heifers}\n{bull_sheet}") == ["Bess/Duke/Lily", "Duke/Chief/Rose"]
}

test "a later heading is refused if it would be at the top" {
  expect cut("{bull_sheet}\nHeifer,Color,Sire,Dam\nBess,red,Duke,Lily")
    == ["Duke/Chief/Rose", "bad 3"]
}

test "a daughter under a second heading is left out" {
  lines = "Bull,Sire,Dam,Born,Weight\nDuke,Chief,Rose,2018,82\nHeifer,Born,Weight,Sire,Dam\nBess,2022,71,Duke,Lily"
  expect figures(lines, "Duke", ["Bess"]) == ["25%"]
  expect copied_plan(lines, "Duke", "Bess").ends_with("over the ceiling\n- Bess")
}

test "a title isn't an animal because a parent is described by it, or is blank" {
  (title, dam) = each(("Cow", "cow"), ("Heifer", "heifer"), ("", ""))
  for sheet in ["{title},Dam,Sire\nBess,Lily,Duke", "{title},Sire,Dam\nBess,Duke,Lily"] {
    expect cut("Bull,Sire,Dam\nDuke,Chief,{dam}\n{sheet}") == ["Duke/Chief/{dam}", "Bess/Duke/Lily"]
  }
}

test "a top title that also describes a dam doesn't make animals of Sire and Dam" {
  expect cut("Cow,Sire,Dam\nRose,Chief,cow\nHeifer,Sire,Dam\nBess,Duke,Lily")
    == ["Rose/Chief/cow", "Bess/Duke/Lily"]
}

test "a heading stays one though a dam in the first column is written as its title" {
  (title, dam) = each(("Heifer", "heifer"), ("", ""))
  sheet = "Dam,Sire,{title}\n{dam},Duke,Bess"
  expect cut("{sheet}\n{bull_sheet}") == ["Bess/Duke/{dam}", "Duke/Chief/Rose"]
  expect cut("{bull_sheet}\n{sheet}") == ["Duke/Chief/Rose", "Bess/Duke/{dam}"]
}

test "a heading stays one though an ignored column says Sire" {
  expect cut("Bull,Sire,Dam,Role\nDuke,Chief,Rose,Sire\nYearling,Sire,Dam\nBess,Duke,Lily")
    == ["Duke/Chief/Rose", "Bess/Duke/Lily"]
}

test "a heading stays one though a cell says Sire under another that's refused" {
  expect cut("Cow,Sire,Dam\nA,B,C\nSire,Critter,Dam\nS,X,D\nRole,Heifer,Sire,Dam\nSire,Y,S,D")
    == ["A/B/C", "X/S/D", "bad 5"]
}

test "a heading stays one though the line under it begins with Sire" {
  expect cut("Cow,Sire,Dam,Notes\nA,B,C,calm\nRole,Sire,Dam,Heifer\nSire,S,D,X")
    == ["A/B/C", "bad 3"]
}

test "a title such as Born makes a heading even among a textbook's animals" {
  expect cut("ID,Sire,Dam,Sex\nX,Sire,Dam,M\nSire,A,B,M\nCritter,Sire,Dam,Born\nY,A,B,2020")
    == ["X/Sire/Dam", "Sire/A/B", "Y/A/B"]
}

test "a later heading may have the separator of the one above in a title" {
  expect cut("{bull_sheet}\nHeifer;Born (d,m,y);Sire;Dam\nBess;3,5,22;Duke;Lily")
    == ["Duke/Chief/Rose", "Bess/Duke/Lily"]
  expect cut("Animal,Sire,Dam,Notes\nX,S,D,check; sire; dam") == ["X/S/D"]
}

test "a textbook's animals stay animals, with a heading or without" {
  family = each(
    "Sire/Chief/Rose Dam/Chief/Lily X/Sire/Dam",
    "Z/X/Y X/Sire/Dam Y/Sire/Dam W/Z/Y",
    "Z/X/D X/Sire/Dam Y/Sire/Dam D/A/B",
    "Q/Sire/Rose X/Sire/Dam W/A/B",
    "Q/A/B X/Sire/Dam Y/Sire/Dam",
    "Q/A/B X/Sire/Dam Dam/Sire/Rose Y/X/Z",
    "X/Sire/Dam Sire/Father/Mother Dam/Father/Rose",
  )
  layout = each("_A,_S,_D", "Animal,Sire,Dam,Sex\n_A,_S,_D,M", "Born,Dam,Sire,ID\n2020,_D,_S,_A")
  var lines = layout.lines().map(line => "{line}")
  pattern = lines.pop() else panic("it has one")
  for animal in family.split(' ') {
    parts = animal.split('/').list()
    lines.push(pattern.replace("_A", parts[0]).replace("_S", parts[1]).replace("_D", parts[2]))
  }

  expect cut(lines.join("\n")).join(" ") == family
}

test "a textbook's animals called Bull and Cow stay animals under a heading" {
  family = each("X/Bull/Cow Bull/Sire/Dam Cow/Sire/Dam", "Bull/Sire/Dam Cow/Sire/Dam X/Bull/Cow")
  expect cut("Animal/Sire/Dam {family}".replace(" ", "\n").replace("/", ",")).join(" ") == family
}

test "a textbook's Sire and Dam have their calf's figure" {
  expect findings("Sire, Chief, Rose\nDam, Chief, Lily\nX, Sire, Dam") == ("X 12.5%", [])
}

test "a lone X, Sire, Dam is a heading if it has lines under it, and otherwise an animal's" {
  expect findings("Q, A, B\nX, Sire, Dam\nY, Q, C") == ("Y 0%", [])
  expect findings("Q, A, B\nY, Q, C\nX, Sire, Dam").1
    == ["Not among Y’s ancestors, so not counted: X. If that’s a surprise, check the spelling."]
}

test "an animal's line may have words that are also titles" {
  expect cut("ID,Sire,Dam,Sex,Class\nX,S,D,Bull,Calf") == ["X/S/D"]
  expect cut("ID,Sire,Dam,Sex,Class,Role\nX,S,D,Bull,Bull,Sire") == ["X/S/D"]
  expect cut("X, bull, cow") == ["X/bull/cow"]
  expect cut("Bull, Sire, Dam\nSire, PGS, PGD") == ["Bull/Sire/Dam", "Sire/PGS/PGD"]
}

test "the order of the sheets changes no parent, and no heading that's refused" (seed: u32) {
  var rng = random.new(seed)
  records = sound_records(edit rng)
  var sheets = records.chunks(2 + rng.below(6)).list().map(part => foreign_sheet(edit rng, part))
  for _ in 0..4 {
    rng.shuffle(edit sheets)
    var lines = List<Text>(), unclear = List<Size>()
    for (sheet, is_clear) in sheets {
      if not is_clear { unclear.push(lines.size + 1) }
      for line in sheet.lines() { lines.push(line) }
    }

    reading = read(lines.join("\n"))
    expect reading.faulty_lines() == unclear
    if unclear.is_empty() { expect_herd(reading, records) }
  }
}
