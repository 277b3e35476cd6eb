import ./samples { accept }

fn problems_in(text: Str) -> List<Text> {
  :unreadable(problems) = read(text) else return []
  problems.map(problem => "{problem.line}: {problem.message}")
}

expect read(each("", " \n", "# Nothing yet", "animal, sire, dam")) is :blank

test "case, spacing and curled apostrophes don't make a second animal" {
  herd = accept("S, Ed's Duke, ?\nD, ED’S  duke, unknown").herd
  expect herd.records.values() == [Parents { sire: "Ed's Duke" }, Parents { sire: "Ed's Duke" }]
}

test "the subject has the longest ancestry, wherever its line is" {
  expect accept("Z, A, ?\nS, A, B\nX, S, D\nD, A, C").likely_subject == "X"
}

test "a repeated line may fill a gap, but not contradict" {
  expect accept("X, S, ?\nX, S, D\nX, ?, ?").herd.records["X"] == Parents { sire: "S", dam: "D" }
  expect problems_in("X, S, D\n\nX, T, D") == ["3: X’s sire is T here, but S on line 1."]
}

test "an animal can't be both a sire and a dam" {
  expect problems_in("X, S, D\nD, A, S") == ["2: S is a dam here, but a sire on line 1."]
  expect problems_in("X, S, S") == ["1: S is a dam here, but a sire on line 1."]
}

test "an unknown animal can't be given parents" {
  expect problems_in("X, Unknown, D\nUnknown, A, B")
    == ["2: The animal needs a name or a tag of its own. Only a parent can be unknown."]
}

test "a circle comes with its lines, ahead of any other problem" {
  expect read("X, S, D\nS, A, X\nnonsense") == :circular([
    Link { child: "X", role: :sire, parent: "S", line: 1 },
    Link { child: "S", role: :dam, parent: "X", line: 2 },
  ])
}

test "names that nearly match are pointed out, and kept apart" {
  expect accept("X, S, D\nS, Duke 12, ?\nD, Duke-12, ?").lookalikes == [("Duke 12", "Duke-12")]
}

const registered = """
  Animal,Reg #,Sire,Sire #,Dam,Dam #
  Duke,101,Chief,1,Fern,2
  Rose,7,Duke,101,Lily,3
  Bess,8,Big Duke,101,Pearl,4
  """

test "a number under Sire # can't have two names, or share one with another number" {
  expect problems_in(registered)
    == ["4: “Sire” and “Sire #” disagree on whether this is the sire on line 3."]
  lines = "Rex,Max,3,Bess,4\nMax,Duke,101,Rose,201\nBess,Duke,102,Lily,202"
  expect read("Animal,Sire,Sire #,Dam,Dam #\n{lines}").faulty_lines() == [4]
}

const with_ids = "Name,ID,Sire,Sire ID,Dam,Dam ID"

test "a parent's number can't be that of another animal's line" {
  expect problems_in("{with_ids}\nDuke,3,Chief,1,Rose,2\nIvy,7,Big Duke,3,Lily,6")
    == ["3: The sire is Big Duke, with 3 under “Sire ID”, but line 2 has Duke with 3 under “ID”."]
}

test "nor can a line with its name have another number" {
  lines = "Rex,5,Max,3,Daisy,4\nMax,3,Chief,1,Rose,2\nDaisy,9,Chief,1,Lily,6\nDaisy,4,,,,"
  expect problems_in("{with_ids}\n{lines}")
    == ["2: The dam is Daisy, with 4 under “Dam ID”, but line 4 has Daisy with 9 under “ID”."]
}

test "the animal's number is in the column that's titled like the parent's" {
  (own, ending, is_compared) = each(
    ("Animal ID", "ID", true),
    ("Calf ID", "ID", true),
    ("Reg #", "Reg #", true),
    ("Registration Number", "Reg No", true),
    ("Animal #", "No.", true),
    ("Tag", "ID", false),
    ("No.", "No.", false),
    ("#", "#", false),
  )
  lines = "Duke,3,Chief,1,Rose\nIvy,7,Big Duke,3,Duke's dam\nDuke's dam,8,?,,?"
  expect read("Name,{own},Sire,Sire {ending},Dam\n{lines}").faulty_lines()
    == if is_compared { [3] } else { [] }
}

test "a mate's number isn't the animal's, and nor is a row's beside Animal ID" {
  lines = "Duke,,Chief,1,Rose,9\nIvy,3,Duke,3,Lily,7"
  expect read("Animal,Bull ID,Sire,Sire ID,Dam,Extra\n{lines}") is :accepted(_)
  expect read("Cow,Bull ID,Sire,Sire ID,Dam,Extra\n{lines}") is :accepted(_)
  expect read("Name,ID,Sire,Sire ID,Dam,Animal ID\n{lines.replace("9", "3")}") is :accepted(_)
}

test "a number that's read as the animal can't be a parent's who goes by name" {
  lines = "3,Duke,Chief,1,Rose,2\n7,Ivy,Big Duke,3,Lily,6"
  expect problems_in("ID,Name,Sire,Sire ID,Dam,Dam ID\n{lines}")
    == ["3: The sire is Big Duke, with 3 under “Sire ID”, but line 2 has Duke with 3 under “ID”."]
  expect read("ID,Sire,Sire ID,Dam\nDuke,Chief,1,Rose\nIvy,Duke,3,Lily") is :accepted(_)
}

test "where numbers are read, names aren't checked against the animals' lines" {
  expect read("Name,ID,Sire ID,Sire,Dam ID\nDuke,3,1,Chief,2\nIvy,7,3,Big Duke,6") is :accepted(_)
}

test "a heading between two lines doesn't hide their contradiction" {
  top = "Animal,Sire,Sire ID,Dam,Dam ID"
  expect problems_in("{top}\nMax,Duke,101,Rose,201\n{top}\nBess,Big Duke,101,Lily,202")
    == ["4: “Sire” and “Sire ID” disagree on whether this is the sire on line 2."]
  expect problems_in("{top}\nIvy,Big Duke,3,Lily,6\nID,Name,Sire,Dam\n3,Duke,Chief,Rose")
    == ["2: The sire is Big Duke, with 3 under “Sire ID”, but line 4 has Duke with 3 under “ID”."]
}

test "nor does a sheet whose animals are read by number" {
  calf = "Animal,Sire,Sire ID,Dam\nIvy,Duke,3,Lily"
  expect read("{calf}\nID,Name,Sire,Dam\n4,Duke,Chief,Rose").faulty_lines() == [2]
  expect read("{calf}\nID,Sire ID,Dam ID\n3,1,2").faulty_lines() == [2]
  expect read("{calf}\nID,Name,Sire ID,Dam ID\n3,Duke,1,2") is :accepted(_)
}

const with_notes = """
  Animal,Sire,Dam,Notes
  Rusty,Boone,Hazel,"calm
  sold in May"
  Boone,Chief,Dolly,hip 52"
  Hazel,Chief,?,
  """

test "a note may have an inch mark, or a line break between quotes" {
  expect accept(with_notes).herd
    == accept("Rusty,Boone,Hazel\nBoone,Chief,Dolly\nHazel,Chief,?").herd
}

test "lines keep their numbers below such a note" {
  reading = read(with_notes.replace("Boone,Chief", "Boone,Rusty"))
  expect reading is :circular(_) and reading.faulty_lines() == [2, 4]
}

test "a quote that would take in an animal's line is refused" {
  expect problems_in(with_notes.replace("sold in May\"\n", "")) == [
    "2: A quotation mark is out of place. It runs on over line 3, which could be an animal’s. Close it, or put the note on one line.",
  ]
}

test "any text can be read without a panic" (pieces: List<u8>, noise: Text) {
  choices: List<Text> = ["A", "b", "?", ",", ",", "\t", "\n", "\r", " ", "\"", "sire", "dam", noise]
  _ = read(pieces.map(piece => copy choices[Int(piece) % choices.size]).join(""))
}
