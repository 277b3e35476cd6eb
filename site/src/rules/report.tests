import random
import ./outcomes { copied_plan }
import ./samples { ranch, ranch_bulls, ranch_cows }

// What the note says between its opening words and its advice.
fn noted(copied: Str) -> Text? {
  "{(try copied.cut_text("Sires with no line of their own: ").1).cut_text(". Each was").0}"
}

test "a sire is in the plan's note until he has a line, or his name is mended" {
  lines = "Tex, Chief, Hazel\nIvy, Txe, Pearl"
  slipped = copied_plan(lines, "Tex", "Ivy")
  expect slipped.contains("Tex has 1 cow\n- Ivy: 0%")
  expect noted(slipped) == "“Chief” (sire of Tex), “Txe” (sire of Ivy)"
  expect noted(copied_plan("{lines}\nChief, ?, ?", "Tex", "Ivy")) == "“Txe” (sire of Ivy)"

  mended = copied_plan("{lines.replace("Txe", "Tex")}\nChief, ?, ?", "Tex", "Ivy")
  expect mended.ends_with("over the ceiling\n- Ivy") and noted(mended) is none
  expect noted(copied_plan("2104, ?, ?\n31, 2140, ?", "2104", "31")) == "“2140” (sire of 31)"
}

test "a cow that's left out counts for the note, and a listed bull isn't in it" {
  copied = copied_plan(ranch, ranch_bulls, ranch_cows)
  expect copied.starts_with("Mating plan: 5 of 6 cows placed, with an average of 3.13%.")
  both = "“Chief” (sire of Kate), “Duke” (sire of Tex, June)"
  expect noted(copied) == "{both}, “Major” (sire of Meg, Nan)"
  expect noted(copied_plan(ranch, "{ranch_bulls}\nMajor", ranch_cows)) == both
}

test "the note names every sire, and five calves at most for each" {
  cows = List.filled_by(7, n => "A{n + 1}") + List.filled_by(6, n => "B{n + 1}")
  lines = cows.map(cow => "{cow}, {if cow[0] == 'A' { "Old" } else { cow.replace("B", "S") }}, ?")
  singles = List.filled_by(6, n => "“S{n + 1}” (sire of B{n + 1})").join(", ")
  expect noted(copied_plan("Al, ?, ?\n{lines.join("\n")}", "Al", cows.join("\n")))
    == "{singles}, “Old” (sire of A1, A2, A3, A4, A5 and 2 more)"
}

// The note as the rules give it. Each listed animal comes with its sire as he was written.
fn expected_note(listed: [(Text, Text)], bulls: [Text], with_lines: [Text]) -> Text? {
  var entries = List<Text>()
  for count in 1..=listed.size {
    for (calf, sire) in listed {
      calves = listed.filter(it => it.1 == sire).map(it => copy it.0)
      if sire == "?" or bulls.has(sire) or with_lines.has(sire) { continue }
      if calves.size != count or calves[0] != calf { continue }
      rest = if count > 5 { " and {count - 5} more" } else { "" }
      entries.push("“{sire}” (sire of {calves[..min(count, 5)].join(", ")}{rest})")
    }
  }

  if entries.is_empty() { none } else { entries.join(", ") }
}

// Bulls have even numbers. A sire is an older bull, or a slip that's no other animal's name.
test "a listed animal's known sire has a line, is listed, or is in the note" (seed: u32) {
  var rng = random.new(seed), lines = List<Text>(), with_lines = List<Text>()
  var bulls: List<(Text, Text)> = [("T0", "?")], cows = List<(Text, Text)>()
  slips = 1 + rng.below(8)
  for n in 1..40 {
    sires: List<Text> = ["?", "T{2 * rng.below((n + 1) / 2)}", "X{rng.below(slips)}"]
    sire = sires[min(rng.below(4), 2)]
    if n > 1 and rng.below(5) == 0 { continue }
    lines.push("T{n}, {if n == 1 { "T0" } else { sire }}, D{rng.below(5)}")
    with_lines.push("T{n}")
    if n == 1 {
      cows.push(("T1", "T0"))
    } else if rng.below(4) > 0 {
      if n % 2 == 0 { bulls.push(("T{n}", sire)) } else { cows.push(("T{n}", sire)) }
    }
  }

  rng.shuffle(edit lines)
  rng.shuffle(edit bulls)
  rng.shuffle(edit cows)
  bull_names = bulls.map(it => copy it.0)
  copied =
    copied_plan(lines.join("\n"), bull_names.join("\n"), cows.map(it => copy it.0).join("\n"))
  expect noted(copied) == expected_note(bulls + cows, bull_names, with_lines)
}
