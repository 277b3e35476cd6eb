import random
import ./outcomes { cut, findings }
import ./reading { read }
import ./records { expect_herd, sound_records }
import ./writing { Style, with_marks, write }

test "the marks of an email or a list are no part of a name" {
  mark = each("N. ", "- ", "* ", "• ", "N) ", "> ", "> N. ", "N.\t")
  lines: List<Text> = ["Rusty, Boone, Hazel", "Boone, Chief, Dolly", "Hazel, Chief, ?"]
  text = List.filled_by(3, at => "{mark.replace("N", "{at + 1}")}{lines[at]}").join("\n")
  expect findings(text) == ("Rusty 12.5%", [])
}

test "a dash for an unknown parent isn't a mark, and nor is a tag before a name" {
  text = each(
    "Sire Dam Animal\n- - Chief\nChief - Boone\nChief - Hazel\nBoone Hazel Rusty",
    "Sire Dam Animal\n> - - Chief\n> Chief - Boone\n> Chief - Hazel\n> Boone Hazel Rusty",
  )
  expect findings(text) == ("Rusty 12.5%", [])
  expect findings("Sire Dam Animal\n- Hazel Rusty\n- - Hazel") == ("Rusty 0%", [])
  expect findings("12 Rusty, 7 Boone, 9 Hazel\n7 Boone, Chief, ?\n9 Hazel, Chief, ?")
    == ("12 Rusty 12.5%", [])
}

test "marks stay in the names unless every animal's line has one" {
  expect cut("1. X, S, D\nS, A, B") == ["1. X/S/D", "S/A/B"]
  expect cut("Animal, Sire, Dam\n1. X, S, D\nAnimal, Sire, Dam\nS, A, B") == ["1. X/S/D", "S/A/B"]
  name = each("1.5", "-X", "*X", ">X", "12 X", "A. X", "(1) X")
  expect cut("{name}, S, D") == ["{name}/S/D"]
}

test "a heading, a comment or a blank line may have marks or not" {
  mark = each("", "> ", "- ", "> 1. ")
  expect cut("{mark}Dam, Sire, Animal\n{mark.trim()}\n{mark}# From Ruth\n> 1. D, S, X\n> 2. oops")
    == ["X/S/D", "bad 5"]
}

test "a dash stays where it's an unknown parent" {
  (gap, mark) = (each(" ", "   ", "\t", " , "), each("", "> ", "- ", "-\t", "1. ", "> - "))
  lines = "Sire_Dam_Animal\n{mark}-_Hazel_Rusty\n{mark}-_-_Hazel".replace("_", gap)
  expect cut(lines).map(row => row.replace("-", "")) == ["Rusty//Hazel", "Hazel//"]
}

test "dashes before a name never make it a comment or a family" {
  expect cut("Sire\tDam\tAnimal\n> -\t-\t# 40\n> -\t-\tDuke, Jr., II")
    == ["# 40/-/-", "Duke, Jr., II/-/-"]
  expect cut("Sire\tDam\tAnimal\n-\t-\t# 40") == ["# 40/-/-"]
  expect cut("Sire  Dam  Animal\n> -  -  Big Sky Duke") == ["Big Sky Duke/-/-"]
}

test "a mark that has a column of its own doesn't move the others" {
  gap = each(" ", "\t")
  (title, mark) = (each("No.", "Sex"), each("1.", "-", "*", "> 1."))
  expect cut("{title}_Animal_Sire_Dam_Born\n{mark}_X_S_D_2020".replace("_", gap)) == ["X/S/D"]
}

test "a mark keeps its column where every line has trailing tabs that the heading lacks" {
  (title, mark, end) = (each("No.", "#", "Pen"), each("1.", "1)", "-", "> 1."), each("_", "__"))
  text = "{title}_Animal_Sire_Dam\n{mark}_X_S_D{end}\n{mark}_S_A_B{end}"
  expect cut(text.replace("_", "\t")) == ["X/S/D", "S/A/B"]
}

test "a numbered sheet is read rightly though only its heading lacks a trailing tab" {
  lines = "1.\tRusty\tBoone\tHazel\t\n2.\tBoone\tChief\tDolly\t\n3.\tHazel\tDuke\tDolly\t"
  expect findings("No.\tAnimal\tSire\tDam\n{lines}") == ("Rusty 12.5%", [])
}

test "if no parent has a line, a number stays under a title for numbers" {
  title = each("No.", "#", "", "Row", "Lot No")
  expect cut("{title}\tAnimal\tSire\tDam\n1.\tX\tS\tD\t") == ["X/S/D"]
}

test "a list whose last column is all blank is still a list" {
  mark = each("1.", "-")
  expect cut("Animal\tSire\tDam\n{mark}\tX\tS\t") == ["X/S/"]
  expect cut("Breed\tAnimal\tSire\tDam\tNotes\n{mark}\tAngus\tX\tS\tD\t") == ["X/S/D"]
  expect cut("Tag\tName\tSire\tDam\tNotes\n{mark}\t7\tX\tS\tD\t") == ["7/S/D"]
  expect cut("No.\tAnimal\tSire\tDam\n{mark}\t7\tX\tS\t\n{mark}\t8\tS\tA\t") == ["X/S/", "S/A/"]
}

test "a bullet isn't taken for a cell where a line has a blank one, or lacks its note" {
  expect cut("Sire\tDam\tAnimal\n- \tD\tX\n- A\tB\tD") == ["X//D", "D/A/B"]
  expect cut("Sex\tID\tSire\tDam\tNotes\n- 1.\tM\tX\tS\tD\n- 2.\tF\tD\tA\tB\tcalm")
    == ["X/S/D", "D/A/B"]
}

test "a mark doesn't fill a short line, and a line of marks isn't dropped" {
  expect cut("{each("1.", "-", ">")} Rusty Boone") == ["bad 1"]
  expect cut("Sire Dam Animal\n{each("1.", "*", ">")} Hazel Rusty") == ["bad 2"]
  expect cut("Sire Dam Animal\n> - Boone Hazel Rusty\n> - Chief Boone")
    == ["Rusty/Boone/Hazel", "bad 3"]
  expect cut("3. 1. 2.") == ["3./1./2."]
}

test "a note can run on in a list" {
  expect cut("Notes\tID\tSire\tDam\n1.\t\"calm\nsold\"\tX\tS\tD") == ["X/S/D"]
}

test "marks on every animal's line change nothing that's read" (seed: u32) {
  var rng = random.new(seed)
  records = sound_records(edit rng)
  for style in Style.all {
    (text, by_line) = write(edit rng, records, style)
    expect_herd(read(with_marks(edit rng, text, by_line)), records)
  }
}
