import test_tabs { BrowserTab, css }
import ./rules/samples { large_ranch, large_ranch_bulls, large_ranch_cows, ranch }
import ./visit { enter, fill, lots, open_ranch, table_rows }

with test_tabs

test "the plan has each bull's cows, and a reason for each that's left out" {
  tab = open_ranch(bulls: "Rusty, 1\nTex, 3")
  expect lots(tab)
    == [
      "Rusty has 1 cow (limit 1) / Nan 3.13%",
      "Tex has 3 cows (limit 3) / Ivy 0% / Lulu 0% thin records / Meg 6.25%",
      "Left out, because every bull is over the ceiling / Kate",
      "Left out, because the bulls within the ceiling are full / June",
    ].join(" / ")
  expect tab.has_text(css(".plan"), "The ceiling is 6.25%.")

  fill(tab, "Bulls", "Rusty, 0\nTex")
  fill(tab, "Cows", "Nan\nIvy")
  expect lots(tab) == "Rusty has 0 cows (limit 0) / Tex has 2 cows / Nan 6.25% / Ivy 0%"
}

test "the plan is copied as text" {
  tab = open_ranch(bulls: "Rusty, 4\nTex, 1")
  tab.click("Copy plan")
  expect tab.copied() == """
    Mating plan: 5 of 6 cows placed, with an average of 4.38%.
    Each figure is the calf’s inbreeding coefficient. The ceiling is 6.25%.

    Sires with no line of their own: “Chief” (sire of Kate), “Duke” (sire of Tex, June), “Major” (sire of Meg, Nan). Each was taken for a separate bull with unknown parents. Check the spelling, or give him a line.

    Rusty has 4 cows (limit 4)
    - June: 6.25%
    - Lulu: 6.25%, thin records
    - Meg: 6.25%
    - Nan: 3.13%

    Tex has 1 cow (limit 1)
    - Ivy: 0%

    Left out, because every bull is over the ceiling
    - Kate

    “Thin records” means that the bull or the cow has an unknown parent, so she could be his daughter.
    """
}

fn expect_warning(tab: BrowserTab, words: Str) {
  tab.click("Copy plan")
  shown = tab.texts(css(".plan .warning"))
  expect shown.size == 1 and shown[0].contains(words) and tab.copied()?.contains(shown[0]) == true
}

test "the plan and its copy warn of a misspelled sire" {
  tab = open_ranch(bulls: "Rusty", cows: "Ivy")
  expect tab.count(css(".plan .warning")) == 0
  enter(tab, ranch.replace("Ivy, Boone", "Ivy, Boonne"))
  expect lots(tab) == "Rusty has 1 cow / Ivy 0%"
  expect_warning(
    tab,
    "Spelled nearly alike, but counted as different animals: “Boone” and “Boonne”.",
  )
}

test "the plan and its copy warn of a wrong column" {
  lines = "Animal,AAA,Sire,Dam\nRex,105,103,104\nMax,103,101,201\nBess,104,101,202"
  expect_warning(
    open_ranch(bulls: "Rex", cows: "Bess", lines: lines),
    "“AAA” has more than “Animal”",
  )
}

test "a plan names every look-alike pair, where one animal's warning and report keep to five" {
  bars = List.filled_by(6, n => "K{n + 1}, Bar {n + 1}, ?\nL{n + 1}, Bar-{n + 1}, ?")
  tab = open_ranch(lines: "{ranch}\n{bars.join("\n")}\nOlga, Rustty, Pearl")
  five = List.filled_by(5, n => "“Bar {n + 1}” and “Bar-{n + 1}”").join(", ")
  expect_warning(tab, "animals: {five}, “Bar 6” and “Bar-6”, “Rusty” and “Rustty”.")

  tab.type("Choose another animal", "Rusty")
  tab.press("enter")
  tab.click("Copy report")
  short = "Spelled nearly alike, but counted as different animals: {five} and 2 more."
  expect tab.is_visible(short) and tab.copied()?.contains(short) == true
  expect tab.copied()?.starts_with("Inbreeding coefficient of Rusty:") == true
}

test "a slip in a sire's name is in a quiet note, in the plan, its copy and its printout" {
  note = "Sires with no line of their own: “Chief” (sire of Tex), “Txe” (sire of Ivy). Each was taken for a separate bull with unknown parents. Check the spelling, or give him a line."
  tab = open_ranch(bulls: "Tex", cows: "Ivy", lines: "Tex, Chief, Hazel\nIvy, Txe, Pearl")
  tab.click("Copy plan")
  expect tab.texts(css(".plan [role=note]")) == [note] and tab.copied()?.contains(note) == true
  expect lots(tab) == "Tex has 1 cow / Ivy 0%" and tab.count(css(".plan .alert")) == 0
  tab.set_printing(true)
  expect tab.is_visible(note)

  tab.set_printing(false)
  enter(tab, "Tex, Chief, Hazel\nIvy, Tex, Pearl\nChief, ?, ?")
  expect table_rows(tab) == ["Cow | Tex", "Ivy | 25% over"]
  expect tab.count(css(".plan [role=note]")) == 0
}

test "a printout has the plan if there is one, without its boxes" {
  tab = open_ranch()
  on_screen = lots(tab)
  tab.set_printing(true)
  expect lots(tab) == on_screen and tab.is_visible(css(".plan"))
  expect not tab.is_visible("Copy plan") and not tab.is_visible(css(".plan-lists"))

  tab.set_printing(false)
  fill(tab, "Cows", "")
  tab.set_printing(true)
  expect not tab.is_visible(css(".plan"))
}

test "30 bulls and 1,000 cows are planned, and the page and the copy name each cow once" {
  set_time_limit(300s)
  bulls = large_ranch_bulls().map(bull => "{bull}, 30")
  cows = large_ranch_cows()
  tab = open_ranch(bulls: bulls.join("\n"), cows: cows.join("\n"), lines: large_ranch())
  expect tab.texts(css(".placed"))[0].starts_with("900 of 1,000 cows placed")
  expect tab.texts(css(".lot h3")).count(it => it.ends_with("has 30 cows (limit 30)")) == 30

  tab.click("Copy plan")
  copied = (tab.copied() else "").lines()
    .filter_map(line => line.cut(':').0.strip_prefix("- ").map(name => "{name}"))
  expect copied.sorted() == cows.sorted() and tab.texts(css(".lot li span")) == copied
}

test "nothing that's done at random to a plan makes the page panic" {
  set_time_limit(120s)
  tab = open_ranch()
  tab.click("Tex with Nan: 6.25%")
  tab.run_random_steps(40)
}
