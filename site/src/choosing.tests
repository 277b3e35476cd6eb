import test_tabs { BrowserTab, css }
import ./rules/samples { large_ranch, large_ranch_bulls, large_ranch_cows, ranch, ranch_cows }
import ./visit { figure, fill, lots, open_ranch, table_rows }

with test_tabs

fn placed(tab: BrowserTab) -> Text { tab.texts(css(".placed")).join("") }

fn chosen_cells(tab: BrowserTab) -> List<Text> {
  table_rows(tab).filter(row => row.contains("chosen"))
}

test "a chosen pair is marked, changes no figure, and is unmarked when the choice goes" {
  set_time_limit(120s)
  tab = open_ranch()
  (plain_rows, plain_lots) = (table_rows(tab), lots(tab))
  fill(tab, "Cows", "{ranch_cows}, Tex")
  expect table_rows(tab) == plain_rows[..6] + ["Nan | 3.13% | 6.25% chosen"]
  expect tab.is_visible("Tex with Nan: 6.25%, chosen")
  expect lots(tab).replace(" / Meg 6.25%", "")
    == [
      "Rusty has 2 cows / June 6.25%",
      "Tex has 3 cows / Ivy 0% / Lulu 0% thin records / Nan 6.25% chosen",
      "Left out, because every bull is over the ceiling / Kate",
    ].join(" / ")
  expect placed(tab) == "5 of 6 cows placed, with an average of 3.75%."
  tab.click("Rusty with Nan: 3.13%")
  expect figure(tab) == ["3.13%", "1/32"]

  fill(tab, "Cows", "{ranch_cows},")
  expect table_rows(tab) == plain_rows and lots(tab) == plain_lots
  expect lots(tab).contains("Nan 3.13% / Tex has") and not lots(tab).contains("chosen")
  expect placed(tab) == "5 of 6 cows placed, with an average of 3.13%."
}

test "the marks are in the copy and the printout, and last through a reload" {
  set_time_limit(120s)
  tab = open_ranch(cows: "Ivy\nJune\nKate\nLulu\trusty\nMeg, Tex\nNan")
  if each(false, true) { tab.reload() }
  expect chosen_cells(tab)
    == ["Lulu | 6.25% chosen thin records | 0% thin records", "Meg | 6.25% | 6.25% chosen"]
  tab.click("Copy plan")
  expect tab.copied() == """
    Mating plan: 5 of 6 cows placed, with an average of 4.38%.
    Each figure is the calf’s inbreeding coefficient. The ceiling is 6.25%.

    Sires with no line of their own: “Chief” (sire of Kate), “Duke” (sire of Tex, June), “Major” (sire of Meg, Nan). Each was taken for a separate bull with unknown parents. Check the spelling, or give him a line.

    Rusty has 3 cows
    - June: 6.25%
    - Lulu: 6.25%, chosen, thin records
    - Nan: 3.13%

    Tex has 2 cows
    - Ivy: 0%
    - Meg: 6.25%, chosen

    Left out, because every bull is over the ceiling
    - Kate

    “Thin records” means that the bull or the cow has an unknown parent, so she could be his daughter.
    """

  tab.set_printing(true)
  expect lots(tab)
    == [
      "Rusty has 3 cows / June 6.25% / Lulu 6.25% chosen thin records / Nan 3.13%",
      "Tex has 2 cows / Ivy 0% / Meg 6.25% chosen",
      "Left out, because every bull is over the ceiling / Kate",
    ].join(" / ")
}

test "a chosen cow counts toward her bull's limit" {
  tab = open_ranch(bulls: "Rusty, 4\nTex, 1", cows: ranch_cows.replace("Lulu", "Lulu, Tex"))
  expect lots(tab)
    == [
      "Rusty has 3 cows (limit 4) / June 6.25% / Meg 6.25% / Nan 3.13%",
      "Tex has 1 cow (limit 1) / Lulu 0% chosen thin records",
      "Left out, because every bull is over the ceiling / Kate",
      "Left out, because the bulls within the ceiling are full / Ivy",
    ].join(" / ")
  expect placed(tab) == "4 of 6 cows placed, with an average of 3.91%."
}

test "a comma in a cow's name doesn't choose a bull" {
  set_time_limit(120s)
  tab = open_ranch(cows: "{ranch_cows}\nOlga, Jr", lines: "{ranch}\n\"Olga, Jr\", Major, Pearl")
  expect chosen_cells(tab).is_empty() and not lots(tab).contains("chosen")
  expect placed(tab) == "6 of 7 cows placed, with an average of 2.6%."
  for line in ["Olga, Jr, Rusty", `"Olga, Jr", Rusty`] {
    fill(tab, "Cows", "{ranch_cows}\n{line}")
    expect chosen_cells(tab) == ["Olga, Jr | 0% chosen | 0%"]
    expect lots(tab).contains("Olga, Jr 0% chosen / Tex has")
    expect placed(tab) == "6 of 7 cows placed, with an average of 2.6%."
  }
}

test "a choice can't pass the ceiling or a limit, and the plan says why its cow is left out" {
  tab = open_ranch(bulls: "Rusty\nTex, 1", cows: "Ivy, Rusty\nNan, Tex\nLulu, Tex\nMeg")
  expect chosen_cells(tab) == [
    "Ivy | 15.63% over chosen | 0%",
    "Nan | 3.13% | 6.25% chosen",
    "Lulu | 6.25% thin records | 0% chosen thin records",
  ]
  expect lots(tab)
    == [
      "Rusty has 1 cow / Meg 6.25%",
      "Tex has 1 cow (limit 1) / Lulu 0% chosen thin records",
      "Left out, because the chosen bull is over the ceiling / Ivy Rusty was chosen",
      "Left out, because the chosen bull is full / Nan Tex was chosen",
    ].join(" / ")
  expect placed(tab) == "2 of 4 cows placed, with an average of 3.13%."
  tab.click("Copy plan")
  expect (tab.copied() else "").contains("""
    Left out, because the chosen bull is over the ceiling
    - Ivy: Rusty was chosen

    Left out, because the chosen bull is full
    - Nan: Tex was chosen
    """)

  fill(tab, "Ceiling", "15.63")
  expect lots(tab).starts_with("Rusty has 2 cows / Ivy 15.63% chosen / Meg 6.25% / Tex")
}

test "a pair's marks are the same in the table, the plan and its copy" {
  set_time_limit(120s)
  explained = "“Thin records” means"
  tab = open_ranch(bulls: "Tex", cows: "Ivy, Tex", lines: "Tex, Chief, ?\nIvy, Tex, Pearl")
  tab.click("Copy plan")
  expect table_rows(tab) == ["Cow | Tex", "Ivy | 25% over chosen thin records"]
  expect tab.is_visible("Tex with Ivy: 25%, over, chosen, thin records")
  expect lots(tab)
    == "Tex has 0 cows / Left out, because the chosen bull is over the ceiling / Ivy Tex was chosen"
  expect not tab.has_text(css(".plan"), explained) and tab.copied()?.contains(explained) == false

  fill(tab, "Ceiling", "25")
  tab.click("Copy plan")
  expect lots(tab) == "Tex has 1 cow / Ivy 25% chosen thin records"
  expect tab.copied()?.contains("\n- Ivy: 25%, chosen, thin records\n") == true
  expect tab.has_text(css(".plan"), explained) and tab.copied()?.contains(explained) == true
}

test "of 1,000 cows and 30 bulls, none that has a chosen bull goes to another" {
  set_time_limit(300s)
  bulls = large_ranch_bulls()
  cows = large_ranch_cows()

  // Every third cow chooses one of ten bulls, which is more than they have room for.
  choices = List.filled_by(1000, n => if n % 3 == 0 { copy bulls[n % 10] } else { "" })
  tab = open_ranch(
    bulls: bulls.map(bull => "{bull}, 30").join("\n"),
    cows: List.filled_by(1000, n => "{cows[n]}, {choices[n]}").join("\n"),
    lines: large_ranch(),
  )
  tab.click("Copy plan")
  var title = "", named = List<Text>(), met = 0
  for line in (tab.copied() else "").lines() {
    entry = line.strip_prefix("- ") else {
      title = line
      continue
    }

    name = entry.cut(':').0
    named.push(name)
    choice = choices[cows.find_where(cow => cow == name) else panic("she's listed")]
    expect entry.contains("chosen") == not choice.is_empty()
    if choice.is_empty() { continue }
    if title.starts_with("{choice} has") { met += 1 } else { expect title.starts_with("Left out") }
  }

  expect named.sorted() == cows.sorted() and met == 300
}
