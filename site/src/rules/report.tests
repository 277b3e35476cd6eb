import ./pairs { pair_up }
import ./ceiling { Ceiling }
import ./samples { accept, ranch, ranch_bulls, ranch_cows }

fn copied_plan(lines: Str, bulls: Str, cows: Str) -> Text {
  accepted = accept(lines)
  (males, females) = (bulls.lines().map(it => "{it}"), cows.lines().map(it => "{it}"))
  :figured(found) = pair_up(accepted.herd, males, females) else panic("it's small")
  plan_report(
    accepted,
    Plan(found, Ceiling { hundredths: 625 }, males.map(_ => none), females.map(_ => none)),
  )
}

// What the note says between its opening words and its advice.
fn noted(copied: Str) -> Text? {
  "{(try copied.cut_text("Sires with no line of their own: ").1).cut_text(". Each was").0}"
}

test "a sire is in the plan's note until he has a line, or his name is mended" {
  lines = "Tex, Chief, Hazel\nIvy, Txe, Pearl"
  slipped = copied_plan(lines, "Tex", "Ivy")
  expect slipped.contains("Tex has 1 cow\n- Ivy: 0%")
  expect noted(slipped) == "“Chief” (sire of Tex), “Txe” (sire of Ivy)"
  expect noted(copied_plan("{lines}\nChief, ?, ?", "Tex", "Ivy")) == "“Txe” (sire of Ivy)"

  mended = copied_plan("{lines.replace("Txe", "Tex")}\nChief, ?, ?", "Tex", "Ivy")
  expect mended.ends_with("over the ceiling\n- Ivy") and noted(mended) is none
  expect noted(copied_plan("2104, ?, ?\n31, 2140, ?", "2104", "31")) == "“2140” (sire of 31)"
}

test "a cow that's left out counts for the note, and a listed bull isn't in it" {
  copied = copied_plan(ranch, ranch_bulls, ranch_cows)
  expect copied.starts_with("Mating plan: 5 of 6 cows placed, with an average of 3.13%.")
  both = "“Chief” (sire of Kate), “Duke” (sire of Tex, June)"
  expect noted(copied) == "{both}, “Major” (sire of Meg, Nan)"
  expect noted(copied_plan(ranch, "{ranch_bulls}\nMajor", ranch_cows)) == both
}

test "the note names every sire, and five calves at most for each" {
  cows = List.filled_by(7, n => "A{n + 1}") + List.filled_by(6, n => "B{n + 1}")
  lines = cows.map(cow => "{cow}, {if cow[0] == 'A' { "Old" } else { cow.replace("B", "S") }}, ?")
  singles = List.filled_by(6, n => "“S{n + 1}” (sire of B{n + 1})").join(", ")
  expect noted(copied_plan("Al, ?, ?\n{lines.join("\n")}", "Al", cows.join("\n")))
    == "{singles}, “Old” (sire of A1, A2, A3, A4, A5 and 2 more)"
}
