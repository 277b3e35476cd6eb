import ./samples { accept, ranch, ranch_bulls, ranch_cows }

// Returns the entries, or else the faults.
fn listed(bulls: Str, cows: Str, lines: Str = ranch, ceiling: Str = "6.25") -> List<Text> {
  match read(accept(lines).herd, Lists { bulls, cows, ceiling }) {
    :faulty(faults) => faults.map(fault => "{fault.place.text()}: {fault.message}")
    :sound(roster) => (roster.bulls + roster.cows).map(entry => {
      if entry.limit is some(limit) { "{entry.name}={limit}" } else { "{entry.name}" }
    })
  }
}

test "names match as in the pedigree, even those that are only parents" {
  expect listed("\n RUSTY \r\n\u{a0}\nchief", "pearl\t\n\n\"Ivy\"")
    == ["Rusty", "Chief", "Pearl", "Ivy"]
  expect listed("ed’s  pride", "# 40", lines: "X, Ed's Pride, # 40") == ["Ed's Pride", "# 40"]
}

test "a limit follows a comma or a tab" {
  expect listed("Rusty{each(",", " , ", "\t", ",\t", "\t\t")}4\nTex,0", "Ivy")
    == ["Rusty=4", "Tex=0", "Ivy"]
  expect listed("Rusty{each("", ",", "\t", ", {"9".repeat(30)}")}", "Ivy") == ["Rusty", "Ivy"]
}

test "a comma or a number in a name isn't a limit, and a limit isn't part of a name" {
  lines = "Duke, Jr.\tDuke\tRose, II\nDuke 4\tDuke\t?"
  expect listed("Duke, Jr.\nDuke\t4\nDuke 4", "Rose, II", lines: lines)
    == ["Duke, Jr.", "Duke=4", "Duke 4", "Rose, II"]
  bull = each("Duke, Jr., 3", `"Duke, Jr.",3`, "Duke, Jr.\t3")
  expect listed(bull, "Rose, II", lines: lines)[0] == "Duke, Jr.=3"
}

test "a cow that's missing, unknown, listed twice or a sire is refused on her line" {
  (cow, message) = each(
    ("Ivvy", "“Ivvy” isn’t in the pedigree."),
    ("Pearl, 2", "“Pearl, 2” isn’t in the pedigree."),
    ("unknown", "“unknown” means unknown. List only animals that the pedigree names."),
    ("IVY", "Ivy is already listed, on line 1 of the cows."),
    ("Tex", "Tex is already listed, on line 2 of the bulls."),
    ("Duke", "Duke is a sire in the pedigree, so can’t be among the cows."),
  )
  expect listed(ranch_bulls, "{ranch_cows}\n{cow}") == ["Cows, line 7: {message}"]
}

test "so is a dam among the bulls, or a bad limit" {
  expect listed("Rusty\nTex\nHazel", ranch_cows)
    == ["Bulls, line 3: Hazel is a dam in the pedigree, so can’t be among the bulls."]
  limit = each("2.5", "-1", "+1", "two", "1,000", "2 3")
  expect listed("Rusty\n\nTex, {limit}", ranch_cows)
    == ["Bulls, line 3: Tex’s limit is “{limit}”. Write a whole number from 0 up."]
}

test "every fault is given at once" {
  expect listed(" \n", "?\nIvy\nZed", ceiling: "low").map(fault => "{fault.cut(':').0}")
    == ["Ceiling", "Bulls", "Cows, line 1", "Cows, line 3"]
}

fn numbered(prefix: Str, count: Size, ending: Str = "") -> Text {
  List.filled_by(count, n => "{prefix}{n}{ending}\n").join("")
}

test "there may be 30 bulls and 1,000 cows, and no more" {
  lines = numbered("B", 31, ending: ",,") + numbered("C", 1001, ending: ",,")
  expect listed(numbered("B", 30, ending: "\n"), numbered("C", 1000), lines: lines).size == 1030
  expect listed(numbered("B", 31, ending: "\n"), numbered("C", 1001), lines: lines) == [
    "Bulls, line 61: A plan can have 30 bulls at most.",
    "Cows, line 1001: A plan can have 1,000 cows at most.",
  ]
}

test "no text makes the reader panic" (lists: Lists) { _ = read(accept("X, S, D").herd, lists) }
