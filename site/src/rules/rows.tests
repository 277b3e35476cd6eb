fn cut(text: Str) -> List<Text> {
  (rows, problems) = read(text)
  rows.map(row => "{row.animal}/{row.sire}/{row.dam}")
    + problems.map(problem => "bad {problem.line}")
}

test "names are separated as a person or a spreadsheet would" {
  line = each(
    "Big Sky, Duke, Rose 4",
    "Big Sky\tDuke\tRose 4\t\t",
    "Big Sky;Duke;Rose 4\r\n",
    "Big Sky | Duke | Rose 4",
    "Big Sky   Duke  Rose 4",
    `"Big Sky", "Duke",Rose 4`,
    "\tBig Sky, Duke, Rose 4",
  )
  expect cut(line) == ["Big Sky/Duke/Rose 4"]
}

test "a name can have a comma if it's quoted, or if tabs separate" {
  expect cut(each(`"Duke, Jr.",Duke,?`, "Duke, Jr.\tDuke\t?")) == ["Duke, Jr./Duke/?"]
}

test "single spaces separate only when nothing else does" {
  expect cut("3 1 2\n4 3 0") == ["3/1/2", "4/3/0"]
  expect cut("Big Sky Duke\nA, B, C") == ["A/B/C", "bad 1"]
}

test "comments and blank lines are skipped, but an ear tag isn't" {
  expect cut("# From Ruth, in May\n\n,,\n#12, #3,\n#3\t\t") == ["#12/#3/", "#3//"]
}

test "a line with too few or too many names is never guessed at" {
  expect cut("A, B\nA, B, C, D\n\"A, B, C") == ["bad 3", "bad 1", "bad 2"]
}

test "a heading says which column is which" {
  expect cut("Animal, Dam, Sire\nA, C, B") == ["A/B/C"]
  expect cut("Born, Name, Sire, Dam\n2020, A, B, C") == ["A/B/C"]
  expect cut("Name,ID,Sire ID,Dam ID\nRex,3,1,2\nMax,1,0,0") == ["3/1/2", "1/0/0"]
}

test "animals may be called Sire and Dam" {
  expect cut("Bull, Sire, Dam\nDam, Sire, ?") == ["Bull/Sire/Dam", "Dam/Sire/?"]
}
