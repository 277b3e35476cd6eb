import ./outcomes { cut }

test "names are separated as a person or a spreadsheet would" {
  line = each(
    "Big Sky, Duke, Rose 4",
    "Big Sky\tDuke\tRose 4\t\t",
    "Big Sky;Duke;Rose 4\r\n",
    "Big Sky | Duke | Rose 4",
    "Big Sky   Duke  Rose 4",
    `"Big Sky", "Duke",Rose 4`,
    "\tBig Sky, Duke, Rose 4",
  )
  expect cut(line) == ["Big Sky/Duke/Rose 4"]
}

test "a name can have a comma if it's quoted, or if tabs separate" {
  expect cut(each(`"Duke, Jr.",Duke,?`, "Duke, Jr.\tDuke\t?")) == ["Duke, Jr./Duke/?"]
}

test "single spaces separate only when nothing else does" {
  expect cut("3 1 2\n4 3 0") == ["3/1/2", "4/3/0"]
  expect cut("Big Sky Duke\nA, B, C") == ["A/B/C", "bad 1"]
}

test "comments and blank lines are skipped, but an ear tag isn't" {
  expect cut("# From Ruth, in May\n\n,,\n#12, #3,\n#3\t\t") == ["#12/#3/", "#3//"]
}

test "a line with too few or too many names is never guessed at" {
  expect cut("A, B\nA, B, C, D\n\"A, B, C") == ["bad 3", "bad 1", "bad 2"]
}

test "a heading says which column is which" {
  expect cut("Animal, Dam, Sire\nA, C, B") == ["A/B/C"]
  expect cut("Born, Name, Sire, Dam\n2020, A, B, C") == ["A/B/C"]
  expect cut("Name,ID,Sire ID,Dam ID\nRex,3,1,2\nMax,1,0,0") == ["3/1/2", "1/0/0"]
}

test "animals may be called Sire and Dam" {
  expect cut("Bull, Sire, Dam\nDam, Sire, ?") == ["Bull/Sire/Dam", "Dam/Sire/?"]
}

test "a spreadsheet's line may have all of its tabs at the ends" {
  expect cut("Sire\tDam\tAnimal\n\t\tA\nA\t\tB") == ["A//", "B/A/"]
  expect cut("Sire\tAnimal\tDam\n\tA\t\nA\tB\t") == ["A//", "B/A/"]
  expect cut("Duke, Jr., II\t\t\nB\tDuke, Jr., II\t") == ["Duke, Jr., II//", "B/Duke, Jr., II/"]
}

test "blanks that only line things up aren't separators, or part of a name" {
  line = each("A,\tB,\t\tC", "A\t| B\t| C", "\t\tA, B, C", "A, B, C\t\t", `A |  "B" | C`)
  expect cut(line) == ["A/B/C"]
}

test "a column of other relatives isn't taken for the animal's" {
  title = each("MGS", "Maternal grandsire", "Dam's sire")
  expect cut("Animal, Sire, Dam, {title}\nX, S, D, A\nY, S, D, A\nD, A, C, ?")
    == ["X/S/D", "Y/S/D", "D/A/C"]
}

test "nor is a column of small numbers that match some tags" {
  expect cut("ID,Sire,Dam,Sex\n3,1,2,1") == ["3/1/2"]
  expect cut("ID,Sire,Dam,Score\n5,3,4,1\n3,1,2,1\n4,1,2,2") == ["5/3/4", "3/1/2", "4/1/2"]
  expect cut("Name,Tattoo,Sire,Dam\nRex,3,1,2\nMax,1,0,0") == ["3/1/2", "1/0/0"]
}

test "a registry's longer titles make a heading too" {
  ending = each(" Reg No", "'s name", " number", " Registration Number", " #")
  expect cut("Animal, Dam{ending}, Sire{ending}\nA, C, B") == ["A/B/C"]
  expect cut("Calf 1, Sire 2, Dam 3") == ["Calf 1/Sire 2/Dam 3"]
}

test "a gap between spaces never moves another column into a parent's place" {
  expect cut("Animal  Sire  Dam  Born\nS       A          2020\nD       B     ?    2020")
    == ["D/B/?", "bad 2"]
  expect cut("Animal, Sire, Dam, Born\nS, A, M") == ["S/A/M"]
}

test "an ear tag with a space after its # isn't a comment" {
  expect cut("X, # 12, # B14\n# 12, A, B\n# B14, A, C") == ["X/# 12/# B14", "# 12/A/B", "# B14/A/C"]
  expect cut("# 2026 calf crop\n# Duke,12,14\nA, B, C") == ["A/B/C"]
}

test "nor is one whose parents' cells are blank" {
  expect cut("Sire\tAnimal\tDam\n\t# 40\t") == ["# 40//"]
  expect cut("# 40\t \t\nX\t# 40\t") == ["# 40//", "X/# 40/"]
}

test "punctuation in a note or between quotes isn't the separator" {
  note = each("calm; polled; sold", "calm | polled", `"calm; polled"`)
  expect cut("Animal,Sire,Dam,Notes\nS,A,B,{note}") == ["S/A/B"]
  expect cut(`S,"A|1",B`) == ["S/A|1/B"]
  expect cut(`"S, A, B"`) == ["bad 1"]
}

test "a line that's typed under a spreadsheet's keeps its own separator" {
  expect cut("X\tS\tD\nS,\tA,\tB") == ["X/S/D", "S/A/B"]
  expect cut("Animal,Sire,Dam\nS; A; B\nDuke, Jr.\tDuke, Sr.\tC")
    == ["S/A/B", "Duke, Jr./Duke, Sr./C"]
}

test "a line whose names could be cut in two ways is refused" {
  expect cut("Animal,Sire,Dam\nS, A, B;\nDuke, Jr.; Duke, Sr.; C") == ["bad 2", "bad 3"]
}

test "a name of three words isn't a family, where other names have spaces" {
  expect cut("S  Duke Baron 12  ?\nDuke Baron 12") == ["S/Duke Baron 12/?", "bad 2"]
  expect cut(" 9  1  2\n12 10 11") == ["9/1/2", "12/10/11"]
}

test "a later heading sets the columns for the lines under it" {
  expect cut("Animal,Sire,Dam\nX,S,D\nAnimal,Dam,Sire\nD,C,A") == ["X/S/D", "D/A/C"]
  expect cut("Sire,Dam,Critter\nS,D,X\nSire,Dam,Critter\nA,C,D") == ["X/S/D", "D/A/C"]
  expect cut("X, S, D\nSire\tDam\tCalf\nA\tC\tD") == ["X/S/D", "D/A/C"]
  expect cut("X, Calf, D\nCalf, Sire, Dam") == ["X/Calf/D", "Calf/Sire/Dam"]
}

const bull_sheet = "Bull,Sire,Dam,Born,Weight\nDuke,Chief,Rose,2018,82"

test "a later heading needs no title that the first wouldn't" {
  heifers = "{each("Heifer", "Offspring")},Born,Weight,Sire,Dam\nBess,2022,71,Duke,Lily"
  expect cut("{bull_sheet}\n{heifers}") == ["Duke/Chief/Rose", "Bess/Duke/Lily"]
  expect cut("{heifers}\n{bull_sheet}") == ["Bess/Duke/Lily", "Duke/Chief/Rose"]
}

test "and it's refused if the first would be" {
  expect cut("{bull_sheet}\nHeifer,Color,Sire,Dam\nBess,red,Duke,Lily")
    == ["Duke/Chief/Rose", "bad 3"]
}

test "a title isn't an animal because a parent is described by it, or is blank" {
  (title, dam) = each(("Cow", "cow"), ("Heifer", "heifer"), ("", ""))
  for sheet in ["{title},Dam,Sire\nBess,Lily,Duke", "{title},Sire,Dam\nBess,Duke,Lily"] {
    expect cut("Bull,Sire,Dam\nDuke,Chief,{dam}\n{sheet}") == ["Duke/Chief/{dam}", "Bess/Duke/Lily"]
  }
}

test "nor does such a title at the top make animals of Sire and Dam" {
  expect cut("Cow,Sire,Dam\nRose,Chief,cow\nHeifer,Sire,Dam\nBess,Duke,Lily")
    == ["Rose/Chief/cow", "Bess/Duke/Lily"]
}

test "nor is the top line an animal's because a dam in the first column is written as its title" {
  (title, dam) = each(("Heifer", "heifer"), ("", ""))
  sheet = "Dam,Sire,{title}\n{dam},Duke,Bess"
  expect cut("{sheet}\n{bull_sheet}") == ["Bess/Duke/{dam}", "Duke/Chief/Rose"]
  expect cut("{bull_sheet}\n{sheet}") == ["Duke/Chief/Rose", "Bess/Duke/{dam}"]
}

test "nor is a heading an animal's line because another column says Sire" {
  expect cut("Bull,Sire,Dam,Role\nDuke,Chief,Rose,Sire\nYearling,Sire,Dam\nBess,Duke,Lily")
    == ["Duke/Chief/Rose", "Bess/Duke/Lily"]
}

test "or because one says so under a heading that's refused" {
  expect cut("Cow,Sire,Dam\nA,B,C\nSire,Critter,Dam\nS,X,D\nRole,Heifer,Sire,Dam\nSire,Y,S,D")
    == ["A/B/C", "X/S/D", "bad 5"]
}

test "or under the very line that's in doubt" {
  expect cut("Cow,Sire,Dam,Notes\nA,B,C,calm\nRole,Sire,Dam,Heifer\nSire,S,D,X")
    == ["A/B/C", "bad 3"]
}

test "a title such as Born makes a heading even among a textbook's animals" {
  expect cut("ID,Sire,Dam,Sex\nX,Sire,Dam,M\nSire,A,B,M\nCritter,Sire,Dam,Born\nY,A,B,2020")
    == ["X/Sire/Dam", "Sire/A/B", "Y/A/B"]
}

test "a later heading may have the separator of the one above in a title" {
  expect cut("{bull_sheet}\nHeifer;Born (d,m,y);Sire;Dam\nBess;3,5,22;Duke;Lily")
    == ["Duke/Chief/Rose", "Bess/Duke/Lily"]
  expect cut("Animal,Sire,Dam,Notes\nX,S,D,check; sire; dam") == ["X/S/D"]
}

test "a textbook's animals stay animals, with a heading or without" {
  family = each(
    "Sire/Chief/Rose Dam/Chief/Lily X/Sire/Dam",
    "Z/X/Y X/Sire/Dam Y/Sire/Dam W/Z/Y",
    "Z/X/D X/Sire/Dam Y/Sire/Dam D/A/B",
    "Q/Sire/Rose X/Sire/Dam W/A/B",
    "Q/A/B X/Sire/Dam Y/Sire/Dam",
    "Q/A/B X/Sire/Dam Dam/Sire/Rose Y/X/Z",
    "X/Sire/Dam Sire/Father/Mother Dam/Father/Rose",
  )
  layout = each("_A,_S,_D", "Animal,Sire,Dam,Sex\n_A,_S,_D,M", "Born,Dam,Sire,ID\n2020,_D,_S,_A")
  var lines = layout.lines().map(line => "{line}")
  pattern = lines.pop() else panic("it has one")
  for animal in family.split(' ') {
    parts = animal.split('/').list()
    lines.push(pattern.replace("_A", parts[0]).replace("_S", parts[1]).replace("_D", parts[2]))
  }

  expect cut(lines.join("\n")).join(" ") == family
}

test "so do those called Bull and Cow" {
  family = each("X/Bull/Cow Bull/Sire/Dam Cow/Sire/Dam", "Bull/Sire/Dam Cow/Sire/Dam X/Bull/Cow")
  expect cut("Animal/Sire/Dam {family}".replace(" ", "\n").replace("/", ",")).join(" ") == family
}

test "a heading that doesn't name both parents is refused" {
  expect cut("{each("Animal, Sire, MGS", "Calf, Cow, Bull", "Tag, Dam, Born")}\nX, S, G")
    == ["bad 1"]
  expect cut("Calf, Bull, Cow\nBull, A, B") == ["Calf/Bull/Cow", "Bull/A/B"]
}

test "an animal's line may have words that are also titles" {
  expect cut("ID,Sire,Dam,Sex,Class\nX,S,D,Bull,Calf") == ["X/S/D"]
  expect cut("ID,Sire,Dam,Sex,Class,Role\nX,S,D,Bull,Bull,Sire") == ["X/S/D"]
  expect cut("X, bull, cow") == ["X/bull/cow"]
  expect cut("Bull, Sire, Dam\nSire, PGS, PGD") == ["Bull/Sire/Dam", "Sire/PGS/PGD"]
}

test "row numbers, lots and mates aren't taken for the animal" {
  expect cut("{each("Row", "", "#", "Lot")},Animal,Sire,Dam\n1,10,8,9\n2,8,3,4\n3,9,1,2")
    == ["10/8/9", "8/3/4", "9/1/2"]
  expect cut("Animal,Sire,Dam,Bred to\nD,S,C,A\nE,A,C,S") == ["D/S/C", "E/A/C"]
}

test "nor is a bull, a cow or a calf beside Animal" {
  expect cut(
    "Animal,Sire,Dam,{each("Bull", "Bull ID")}\nIvy,Boone,Pearl,Duke\nJune,Duke,Fern,Boone"
  ) == ["Ivy/Boone/Pearl", "June/Duke/Fern"]
  expect cut("Animal,Sire,Dam,{each("Calf", "Cow")}\nIvy,Boone,Pearl,Opal\nJune,Duke,Opal,Kate")
    == ["Ivy/Boone/Pearl", "June/Duke/Opal"]
}

test "the sire, the dam and the animal are all read by name, or all by number" {
  expect cut("ID,Name,Sire ID,Sire Name,Dam Name,Dam ID\n1,X,2,S,D,3\n3,D,2,S,C,6")
    == ["1/2/3", "3/2/6"]
  expect cut("ID,Tag,Sire Tag,Dam Tag\n1,9,1,5\n2,5,1,2") == ["9/1/5", "5/1/2"]
}

test "a # after the animal's title goes with the parents' columns, with a # or without" {
  ending = each("", " #")
  expect cut("Name,Calf #,Sire{ending},Dam{ending}\nRex,5,3,4") == ["5/3/4"]
}

test "a heading is refused if either of two columns could be the animal's" {
  expect cut("ID,Tag,Sire,Dam\n1,9,1,5\n2,5,1,2") == ["bad 1"]
  expect cut("No.,Name,Sire,Dam\n1,Max,0,0\n3,Rex,1,2") == ["bad 1"]
  expect cut("Animal,Herd No,Sire,Dam\nMax,1,0,0\nRex,3,1,2") == ["1/0/0", "3/1/2"]
  expect cut("Animal,Name,Sire,Dam\n1,Max,0,0\n3,Rex,1,2") == ["1/0/0", "3/1/2"]
}

fn likelier(text: Str) -> List<Text> {
  read(text).2.map(it => "{it.line}: {it.ignored} over {it.chosen}")
}

test "a column is likelier by its different parents, and not by repeats, unknowns or a tie" {
  expect likelier("Animal,Sire,Dam,MGS\nX,S,D,A\nY,S,D,a\nD,A,?,?") == []
  expect likelier("Animal,Sire,Dam,MGS\nX,S,D,A\nY,S,D,s\nD,A,?") == ["1: “MGS” over “Animal”"]
  expect likelier("ID,Sire ID,Sire Tag,Dam ID\n3,1,1,2") == []
}

test "the likeliest column comes first, and one with no title goes by its number" {
  expect likelier("Animal,Pen,,Sire,Dam\nRex,3,5,3,4\nMax,9,3,1,2\nBess,9,4,1,2")
    == ["1: column 3 over “Animal”", "1: “Pen” over “Animal”"]
}

test "a column may have the parents that another sheet names" {
  expect likelier("105,103,104\nAnimal,AAA,Sire,Dam\nMax,103,101,201") == ["2: “AAA” over “Animal”"]
}
