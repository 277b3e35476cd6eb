import ./samples { accept, ranch, ranch_bulls, ranch_cows }

// Returns the entries, or else the faults.
fn listed(bulls: Str, cows: Str, lines: Str = ranch, ceiling: Str = "6.25") -> List<Text> {
  match read(accept(lines).herd, Lists { bulls, cows, ceiling }) {
    :faulty(faults) => faults.map(fault => "{fault.place.text()}: {fault.message}")
    :sound(roster) => (roster.bulls + roster.cows).map(entry => {
      if entry.choice is some(bull) { return "{entry.name}>{roster.bulls[bull].name}" }
      if entry.limit is some(limit) { "{entry.name}={limit}" } else { "{entry.name}" }
    })
  }
}

test "names match as in the pedigree, even those that are only parents" {
  expect listed("\n RUSTY \r\n\u{a0}\nchief", "pearl\t\n\n\"Ivy\"")
    == ["Rusty", "Chief", "Pearl", "Ivy"]
  expect listed("ed’s  pride", "# 40", lines: "X, Ed's Pride, # 40") == ["Ed's Pride", "# 40"]
}

test "a limit follows a comma or a tab" {
  expect listed("Rusty{each(",", " , ", "\t", ",\t", "\t\t")}4\nTex,0", "Ivy")
    == ["Rusty=4", "Tex=0", "Ivy"]
  expect listed("Rusty{each("", ",", "\t", ", {"9".repeat(30)}")}", "Ivy") == ["Rusty", "Ivy"]
}

test "a comma or a number in a name isn't a limit, and a limit isn't part of a name" {
  lines = "Duke, Jr.\tDuke\tRose, II\nDuke 4\tDuke\t?"
  expect listed("Duke, Jr.\nDuke\t4\nDuke 4", "Rose, II", lines: lines)
    == ["Duke, Jr.", "Duke=4", "Duke 4", "Rose, II"]
  bull = each("Duke, Jr., 3", `"Duke, Jr.",3`, "Duke, Jr.\t3")
  expect listed(bull, "Rose, II", lines: lines)[0] == "Duke, Jr.=3"
}

test "a chosen bull follows a comma or a tab, and matches as other names do" {
  line = "Nan{each(",", " , ", "\t", ",\t", "\t\t")}{each("Tex", " tEX ", `"Tex"`)}"
  expect listed("\nRusty, 4\n\nTex", "{line}\nIvy\nLulu\trusty")
    == ["Rusty=4", "Tex", "Nan>Tex", "Ivy", "Lulu>Rusty"]
}

test "a cow with nothing after her comma or tab has no chosen bull" {
  expect listed("Tex", "Nan{each(",", "\t", " , ", ",\t", ",\u{a0}", `, ""`)}") == ["Tex", "Nan"]
}

const commas = "Olga, Jr\tDuke, Jr\tOlga\nJr\t12\tRose\nRose 12\tRose, Jr\tBig Sky"

test "the longest cow's name is read, and her bull's may have commas too" {
  (line, meant) = each(
    ("Olga, Jr", "Olga, Jr"),
    ("Olga, Jr,", "Olga, Jr"),
    ("Olga, Jr, Jr", "Olga, Jr>Jr"),
    ("Olga, Jr, Duke, Jr", "Olga, Jr>Duke, Jr"),
    (`"Olga, Jr", "Duke, Jr"`, "Olga, Jr>Duke, Jr"),
    ("Olga, Duke, Jr", "Olga>Duke, Jr"),
    (`"Olga", Jr`, "Olga>Jr"),
    ("Olga\tJr", "Olga>Jr"),
    ("Rose 12", "Rose 12"),
    ("Rose\t12", "Rose>12"),
    // "Rose, Jr" is a sire, and "Big" is nobody.
    ("Rose, Jr", "Rose>Jr"),
    ("Big\tSky", "Big Sky"),
  )
  expect listed("Jr\nDuke, Jr\n12", line, lines: commas) == ["Jr", "Duke, Jr", "12", meant]
}

test "a sire with a comma in his name is still refused as a sire" {
  expect listed("Jr", "Duke, Jr", lines: commas)
    == ["Cows, line 1: Duke, Jr is a sire in the pedigree, so can’t be among the cows."]
}

test "a chosen bull has to be in the list of bulls" {
  (bulls, chosen) = each(
    (ranch_bulls, "Duke"),
    (ranch_bulls, "Texx"),
    (ranch_bulls, "?"),
    (ranch_bulls, "3"),
    (ranch_bulls, "Ivy"),
    (ranch_bulls, "Tex, Rusty"),
    ("Rusty", "Tex"),
  )
  expect listed(bulls, "{ranch_cows}, {chosen}")
    == ["Cows, line 6: Nan’s chosen bull, “{chosen}”, isn’t in the list of bulls."]
}

test "a fault on a bull's own line isn't blamed on the cow that chose him" {
  expect listed("Texx", "Nan, Texx") == ["Bulls, line 1: “Texx” isn’t in the pedigree."]
}

test "a cow can't be listed again for another bull" {
  expect listed(ranch_bulls, "{ranch_cows}, Tex\nNan, Rusty")
    == ["Cows, line 7: Nan is already listed, on line 6 of the cows."]
}

test "a cow that's missing, unknown, listed twice or a sire is refused on her line" {
  (cow, message) = each(
    ("Ivvy", "“Ivvy” isn’t in the pedigree."),
    ("Pearl, 2", "Pearl’s chosen bull, “2”, isn’t in the list of bulls."),
    ("Ivvy, Tex", "“Ivvy” isn’t in the pedigree."),
    (`"Olga, Jr"`, "“Olga, Jr” isn’t in the pedigree."),
    ("Duke, Tex", "Duke is a sire in the pedigree, so can’t be among the cows."),
    ("unknown", "“unknown” means unknown. List only animals that the pedigree names."),
    ("IVY", "Ivy is already listed, on line 1 of the cows."),
    ("Tex", "Tex is already listed, on line 2 of the bulls."),
    ("Duke", "Duke is a sire in the pedigree, so can’t be among the cows."),
  )
  expect listed(ranch_bulls, "{ranch_cows}\n{cow}") == ["Cows, line 7: {message}"]
}

test "a dam among the bulls, or a bad limit, is refused on its line" {
  expect listed("Rusty\nTex\nHazel", ranch_cows)
    == ["Bulls, line 3: Hazel is a dam in the pedigree, so can’t be among the bulls."]
  limit = each("2.5", "-1", "+1", "two", "1,000", "2 3")
  expect listed("Rusty\n\nTex, {limit}", ranch_cows)
    == ["Bulls, line 3: Tex’s limit is “{limit}”. Write a whole number from 0 up."]
}

test "every fault is given at once" {
  expect listed(" \n", "?\nIvy\nZed", ceiling: "low").map(fault => "{fault.cut(':').0}")
    == ["Ceiling", "Bulls", "Cows, line 1", "Cows, line 3"]
}

fn numbered(prefix: Str, count: Size, ending: Str = "") -> Text {
  List.filled_by(count, n => "{prefix}{n}{ending}\n").join("")
}

test "there may be 30 bulls and 1,000 cows, and no more" {
  lines = numbered("B", 31, ending: ",,") + numbered("C", 1001, ending: ",,")
  expect listed(numbered("B", 30, ending: "\n"), numbered("C", 1000), lines: lines).size == 1030
  expect listed(numbered("B", 31, ending: "\n"), numbered("C", 1001), lines: lines) == [
    "Bulls, line 61: A plan can have 30 bulls at most.",
    "Cows, line 1001: A plan can have 1,000 cows at most.",
  ]
}

test "no text makes the reader panic" (lists: Lists) { _ = read(accept("X, S, D").herd, lists) }
