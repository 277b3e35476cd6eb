import ./outcomes { cut }

test "names are separated as a person or a spreadsheet would" {
  line = each(
    "Big Sky, Duke, Rose 4",
    "Big Sky\tDuke\tRose 4\t\t",
    "Big Sky;Duke;Rose 4\r\n",
    "Big Sky | Duke | Rose 4",
    "Big Sky   Duke  Rose 4",
    `"Big Sky", "Duke",Rose 4`,
    "\tBig Sky, Duke, Rose 4",
  )
  expect cut(line) == ["Big Sky/Duke/Rose 4"]
}

test "a name can have a comma if it's quoted, or if tabs separate" {
  expect cut(each(`"Duke, Jr.",Duke,?`, "Duke, Jr.\tDuke\t?")) == ["Duke, Jr./Duke/?"]
}

test "single spaces separate only when nothing else does" {
  expect cut("3 1 2\n4 3 0") == ["3/1/2", "4/3/0"]
  expect cut("Big Sky Duke\nA, B, C") == ["A/B/C", "bad 1"]
}

test "comments and blank lines are skipped, but an ear tag isn't" {
  expect cut("# From Ruth, in May\n\n,,\n#12, #3,\n#3\t\t") == ["#12/#3/", "#3//"]
}

test "a line with too few or too many names is never guessed at" {
  expect cut("A, B\nA, B, C, D\n\"A, B, C") == ["bad 3", "bad 1", "bad 2"]
}

test "a heading says which column is which" {
  expect cut("Animal, Dam, Sire\nA, C, B") == ["A/B/C"]
  expect cut("Born, Name, Sire, Dam\n2020, A, B, C") == ["A/B/C"]
  expect cut("Name,ID,Sire ID,Dam ID\nRex,3,1,2\nMax,1,0,0") == ["3/1/2", "1/0/0"]
}

test "a spreadsheet's line may have all of its tabs at the ends" {
  expect cut("Sire\tDam\tAnimal\n\t\tA\nA\t\tB") == ["A//", "B/A/"]
  expect cut("Sire\tAnimal\tDam\n\tA\t\nA\tB\t") == ["A//", "B/A/"]
  expect cut("Duke, Jr., II\t\t\nB\tDuke, Jr., II\t") == ["Duke, Jr., II//", "B/Duke, Jr., II/"]
}

test "blanks that only line things up aren't separators, or part of a name" {
  line = each("A,\tB,\t\tC", "A\t| B\t| C", "\t\tA, B, C", "A, B, C\t\t", `A |  "B" | C`)
  expect cut(line) == ["A/B/C"]
}

test "a column of other relatives isn't taken for the animal's" {
  title = each("MGS", "Maternal grandsire", "Dam's sire")
  expect cut("Animal, Sire, Dam, {title}\nX, S, D, A\nY, S, D, A\nD, A, C, ?")
    == ["X/S/D", "Y/S/D", "D/A/C"]
}

test "nor is a column of small numbers that match some tags" {
  expect cut("ID,Sire,Dam,Sex\n3,1,2,1") == ["3/1/2"]
  expect cut("ID,Sire,Dam,Score\n5,3,4,1\n3,1,2,1\n4,1,2,2") == ["5/3/4", "3/1/2", "4/1/2"]
  expect cut("Name,Tattoo,Sire,Dam\nRex,3,1,2\nMax,1,0,0") == ["3/1/2", "1/0/0"]
}

test "a registry's longer titles make a heading too" {
  ending = each(" Reg No", "'s name", " number", " Registration Number", " #")
  expect cut("Animal, Dam{ending}, Sire{ending}\nA, C, B") == ["A/B/C"]
  expect cut("Calf 1, Sire 2, Dam 3") == ["Calf 1/Sire 2/Dam 3"]
}

test "a gap between spaces never moves another column into a parent's place" {
  expect cut("Animal  Sire  Dam  Born\nS       A          2020\nD       B     ?    2020")
    == ["D/B/?", "bad 2"]
  expect cut("Animal, Sire, Dam, Born\nS, A, M") == ["S/A/M"]
}

test "an ear tag with a space after its # isn't a comment" {
  expect cut("X, # 12, # B14\n# 12, A, B\n# B14, A, C") == ["X/# 12/# B14", "# 12/A/B", "# B14/A/C"]
  expect cut("# 2026 calf crop\n# Duke,12,14\nA, B, C") == ["A/B/C"]
}

test "nor is one whose parents' cells are blank" {
  expect cut("Sire\tAnimal\tDam\n\t# 40\t") == ["# 40//"]
  expect cut("# 40\t \t\nX\t# 40\t") == ["# 40//", "X/# 40/"]
}

test "punctuation in a note or between quotes isn't the separator" {
  note = each("calm; polled; sold", "calm | polled", `"calm; polled"`)
  expect cut("Animal,Sire,Dam,Notes\nS,A,B,{note}") == ["S/A/B"]
  expect cut(`S,"A|1",B`) == ["S/A|1/B"]
  expect cut(`"S, A, B"`) == ["bad 1"]
}

test "a line that's typed under a spreadsheet's keeps its own separator" {
  expect cut("X\tS\tD\nS,\tA,\tB") == ["X/S/D", "S/A/B"]
  expect cut("Animal,Sire,Dam\nS; A; B\nDuke, Jr.\tDuke, Sr.\tC")
    == ["S/A/B", "Duke, Jr./Duke, Sr./C"]
}

test "a line whose names could be cut in two ways is refused" {
  expect cut("Animal,Sire,Dam\nS, A, B;\nDuke, Jr.; Duke, Sr.; C") == ["bad 2", "bad 3"]
}

test "a name of three words isn't a family, where other names have spaces" {
  expect cut("S  Duke Baron 12  ?\nDuke Baron 12") == ["S/Duke Baron 12/?", "bad 2"]
  expect cut(" 9  1  2\n12 10 11") == ["9/1/2", "12/10/11"]
}

test "a heading that doesn't name both parents is refused" {
  expect cut("{each("Animal, Sire, MGS", "Calf, Cow, Bull", "Tag, Dam, Born")}\nX, S, G")
    == ["bad 1"]
  expect cut("Calf, Bull, Cow\nBull, A, B") == ["Calf/Bull/Cow", "Bull/A/B"]
}

test "row numbers, lots and mates aren't taken for the animal" {
  expect cut("{each("Row", "", "#", "Lot")},Animal,Sire,Dam\n1,10,8,9\n2,8,3,4\n3,9,1,2")
    == ["10/8/9", "8/3/4", "9/1/2"]
  expect cut("Animal,Sire,Dam,Bred to\nD,S,C,A\nE,A,C,S") == ["D/S/C", "E/A/C"]
}

test "nor is a bull, a cow or a calf beside Animal" {
  expect cut(
    "Animal,Sire,Dam,{each("Bull", "Bull ID")}\nIvy,Boone,Pearl,Duke\nJune,Duke,Fern,Boone"
  ) == ["Ivy/Boone/Pearl", "June/Duke/Fern"]
  expect cut("Animal,Sire,Dam,{each("Calf", "Cow")}\nIvy,Boone,Pearl,Opal\nJune,Duke,Opal,Kate")
    == ["Ivy/Boone/Pearl", "June/Duke/Opal"]
}

test "the sire, the dam and the animal are all read by name, or all by number" {
  expect cut("ID,Name,Sire ID,Sire Name,Dam Name,Dam ID\n1,X,2,S,D,3\n3,D,2,S,C,6")
    == ["1/2/3", "3/2/6"]
  expect cut("ID,Tag,Sire Tag,Dam Tag\n1,9,1,5\n2,5,1,2") == ["9/1/5", "5/1/2"]
}

test "a # after the animal's title goes with the parents' columns, with a # or without" {
  ending = each("", " #")
  expect cut("Name,Calf #,Sire{ending},Dam{ending}\nRex,5,3,4") == ["5/3/4"]
}

test "a heading is refused if either of two columns could be the animal's" {
  expect cut("ID,Tag,Sire,Dam\n1,9,1,5\n2,5,1,2") == ["bad 1"]
  expect cut("No.,Name,Sire,Dam\n1,Max,0,0\n3,Rex,1,2") == ["bad 1"]
  expect cut("Animal,Herd No,Sire,Dam\nMax,1,0,0\nRex,3,1,2") == ["1/0/0", "3/1/2"]
  expect cut("Animal,Name,Sire,Dam\n1,Max,0,0\n3,Rex,1,2") == ["1/0/0", "3/1/2"]
}

fn likelier(text: Str) -> List<Text> {
  read(text).2.map(it => "{it.line}: {it.ignored} over {it.chosen}")
}

test "a column is likelier by its different parents, and not by repeats, unknowns or a tie" {
  expect likelier("Animal,Sire,Dam,MGS\nX,S,D,A\nY,S,D,a\nD,A,?,?") == []
  expect likelier("Animal,Sire,Dam,MGS\nX,S,D,A\nY,S,D,s\nD,A,?") == ["1: “MGS” over “Animal”"]
  expect likelier("ID,Sire ID,Sire Tag,Dam ID\n3,1,1,2") == []
}

test "the likeliest column comes first, and one with no title goes by its number" {
  expect likelier("Animal,Pen,,Sire,Dam\nRex,3,5,3,4\nMax,9,3,1,2\nBess,9,4,1,2")
    == ["1: column 3 over “Animal”", "1: “Pen” over “Animal”"]
}

test "a column may have the parents that another sheet names" {
  expect likelier("105,103,104\nAnimal,AAA,Sire,Dam\nMax,103,101,201") == ["2: “AAA” over “Animal”"]
}
