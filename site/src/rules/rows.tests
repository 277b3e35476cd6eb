import ./outcomes { cut }

test "names are separated as a person or a spreadsheet would" {
  line = each(
    "Big Sky, Duke, Rose 4",
    "Big Sky\tDuke\tRose 4\t\t",
    "Big Sky;Duke;Rose 4\r\n",
    "Big Sky | Duke | Rose 4",
    "Big Sky   Duke  Rose 4",
    `"Big Sky", "Duke",Rose 4`,
    "\tBig Sky, Duke, Rose 4",
  )
  expect cut(line) == ["Big Sky/Duke/Rose 4"]
}

test "a name can have a comma if it's quoted, or if tabs separate" {
  expect cut(each(`"Duke, Jr.",Duke,?`, "Duke, Jr.\tDuke\t?")) == ["Duke, Jr./Duke/?"]
}

test "single spaces separate only when nothing else does" {
  expect cut("3 1 2\n4 3 0") == ["3/1/2", "4/3/0"]
  expect cut("Big Sky Duke\nA, B, C") == ["A/B/C", "bad 1"]
}

test "comments and blank lines are skipped, but an ear tag isn't" {
  expect cut("# From Ruth, in May\n\n,,\n#12, #3,\n#3\t\t") == ["#12/#3/", "#3//"]
}

test "a line with too few or too many names is never guessed at" {
  expect cut("A, B\nA, B, C, D\n\"A, B, C") == ["bad 3", "bad 1", "bad 2"]
}

test "a spreadsheet's line may have all of its tabs at the ends" {
  expect cut("Sire\tDam\tAnimal\n\t\tA\nA\t\tB") == ["A//", "B/A/"]
  expect cut("Sire\tAnimal\tDam\n\tA\t\nA\tB\t") == ["A//", "B/A/"]
  expect cut("Duke, Jr., II\t\t\nB\tDuke, Jr., II\t") == ["Duke, Jr., II//", "B/Duke, Jr., II/"]
}

test "blanks that only line things up aren't separators, or part of a name" {
  line = each("A,\tB,\t\tC", "A\t| B\t| C", "\t\tA, B, C", "A, B, C\t\t", `A |  "B" | C`)
  expect cut(line) == ["A/B/C"]
}

test "a gap between spaces never moves another column into a parent's place" {
  expect cut("Animal  Sire  Dam  Born\nS       A          2020\nD       B     ?    2020")
    == ["D/B/?", "bad 2"]
  expect cut("Animal, Sire, Dam, Born\nS, A, M") == ["S/A/M"]
}

test "an ear tag with a space after its # isn't a comment" {
  expect cut("X, # 12, # B14\n# 12, A, B\n# B14, A, C") == ["X/# 12/# B14", "# 12/A/B", "# B14/A/C"]
  expect cut("# 2026 calf crop\n# Duke,12,14\nA, B, C") == ["A/B/C"]
}

test "a tag such as # 40 isn't a comment where its parents' cells are blank" {
  expect cut("Sire\tAnimal\tDam\n\t# 40\t") == ["# 40//"]
  expect cut("# 40\t \t\nX\t# 40\t") == ["# 40//", "X/# 40/"]
}

test "punctuation in a note or between quotes isn't the separator" {
  note = each("calm; polled; sold", "calm | polled", `"calm; polled"`)
  expect cut("Animal,Sire,Dam,Notes\nS,A,B,{note}") == ["S/A/B"]
  expect cut(`S,"A|1",B`) == ["S/A|1/B"]
  expect cut(`"S, A, B"`) == ["bad 1"]
}

test "a line that's typed under a spreadsheet's keeps its own separator" {
  expect cut("X\tS\tD\nS,\tA,\tB") == ["X/S/D", "S/A/B"]
  expect cut("Animal,Sire,Dam\nS; A; B\nDuke, Jr.\tDuke, Sr.\tC")
    == ["S/A/B", "Duke, Jr./Duke, Sr./C"]
}

test "a line whose names could be cut in two ways is refused" {
  expect cut("Animal,Sire,Dam\nS, A, B;\nDuke, Jr.; Duke, Sr.; C") == ["bad 2", "bad 3"]
}

test "a name of three words isn't a family, where other names have spaces" {
  expect cut("S  Duke Baron 12  ?\nDuke Baron 12") == ["S/Duke Baron 12/?", "bad 2"]
  expect cut(" 9  1  2\n12 10 11") == ["9/1/2", "12/10/11"]
}
