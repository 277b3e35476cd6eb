import ./outcomes { problems_in }
import ./samples { accept }

expect read(each("", " \n", "# Nothing yet", "animal, sire, dam")) is :blank

test "case, spacing and curled apostrophes don't make a second animal" {
  herd = accept("S, Ed's Duke, ?\nD, ED’S  duke, unknown").herd
  expect herd.records.values() == [Parents { sire: "Ed's Duke" }, Parents { sire: "Ed's Duke" }]
}

test "the subject has the longest ancestry, wherever its line is" {
  expect accept("Z, A, ?\nS, A, B\nX, S, D\nD, A, C").likely_subject == "X"
}

test "a repeated line may fill a gap, but not contradict" {
  expect accept("X, S, ?\nX, S, D\nX, ?, ?").herd.records["X"] == Parents { sire: "S", dam: "D" }
  expect problems_in("X, S, D\n\nX, T, D") == ["3: X’s sire is T here, but S on line 1."]
}

test "an animal can't be both a sire and a dam" {
  expect problems_in("X, S, D\nD, A, S") == ["2: S is a dam here, but a sire on line 1."]
  expect problems_in("X, S, S") == ["1: S is a dam here, but a sire on line 1."]
}

test "an unknown animal can't be given parents" {
  expect problems_in("X, Unknown, D\nUnknown, A, B")
    == ["2: The animal needs a name or a tag of its own. Only a parent can be unknown."]
}

test "a circle comes with its lines, ahead of any other problem" {
  expect read("X, S, D\nS, A, X\nnonsense") == :circular([
    Link { child: "X", role: :sire, parent: "S", line: 1 },
    Link { child: "S", role: :dam, parent: "X", line: 2 },
  ])
}

test "names that nearly match are pointed out, and kept apart" {
  expect accept("X, S, D\nS, Duke 12, ?\nD, Duke-12, ?").lookalikes == [("Duke 12", "Duke-12")]
}

test "any text can be read without a panic" (pieces: List<u8>, noise: Text) {
  choices: List<Text> = ["A", "b", "?", ",", ",", "\t", "\n", "\r", " ", "\"", "sire", "dam", noise]
  _ = read(pieces.map(piece => copy choices[Int(piece) % choices.size]).join(""))
}
