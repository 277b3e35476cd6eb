import test_tabs { BrowserTab, css, open_tab, wait }
import ./examples { Example }
import ./rules/samples { male_line, ranch, ranch_bulls, ranch_cows }
import ./visit { figure, fill, open_ranch }

with test_tabs

// The plan's first line, or else what stops it. The table comes and goes with the plan.
fn verdict(tab: BrowserTab) -> List<Text> {
  expect tab.count(css(".pairs")) == tab.count(css(".placed"))
  tab.texts(css(".placed, .stoppers li"))
}

fn fields(tab: BrowserTab) -> List<Text> { ["Bulls", "Cows", "Ceiling"].map(it => tab.value(it)) }

test "at first the lists are empty, and the ceiling is 6.25" {
  tab = open_tab("/")
  expect fields(tab) == ["", "", "6.25"]
  expect verdict(tab) == ["Bulls This list is empty.", "Cows This list is empty."]
  tab.resize(390, 844)
  tab.click("Plan matings")
  expect 0.0 < tab.bounding_box("Cows").y < 844.0
}

test "a fault takes the plan away, says where it is, and leaves the rest of the page" {
  set_time_limit(120s)
  tab = open_ranch()
  expect verdict(tab) == ["5 of 6 cows placed, with an average of 3.13%."]
  fill(tab, "Ceiling", "3.125")
  expect verdict(tab) == ["Ceiling Write a percentage from 0 to 100, with two decimals at most."]
  fill(tab, "Ceiling", "12.5")
  expect verdict(tab) == ["6 of 6 cows placed, with an average of 4.69%."]

  fill(tab, "Bulls", "Rusty\nTex, 2.5")
  fill(tab, "Cows", "{ranch_cows}\nIvvy")
  expect verdict(tab) == [
    "Bulls, line 2 Tex’s limit is “2.5”. Write a whole number from 0 up.",
    "Cows, line 7 “Ivvy” isn’t in the pedigree.",
  ]
  expect figure(tab) == ["12.5%", "1/8"] and tab.count(css(".animal")) == 6
}

test "the faults of twelve cows are shown, and any others are counted" {
  cows = List.filled_by(14, n => "C{n + 1}")
  tab = open_ranch(bulls: "Tex", cows: cows.join("\n"), lines: "Tex, Chief, Hazel")
  expect verdict(tab)
    == List.filled_by(12, n => "Cows, line {n + 1} “C{n + 1}” isn’t in the pedigree.")
  expect tab.is_visible("And 2 more.")
}

test "the hint shows how to choose a bull, and he has to be in the list" {
  tab = open_ranch(cows: "{ranch_cows}, Tex")
  expect tab.has_text(css(".plan-lists"), "“Nan, Tex” chooses Tex as her bull.")
  expect verdict(tab) == ["5 of 6 cows placed, with an average of 3.75%."]
  fill(tab, "Bulls", "Rusty")
  expect verdict(tab) == ["Cows, line 6 Nan’s chosen bull, “Tex”, isn’t in the list of bulls."]
}

test "there's no plan while the pedigree is refused" {
  tab = open_ranch(lines: "{ranch}\n{each("Chief, Rusty, ?", "Chief, Old")}")
  expect verdict(tab).is_empty()
  expect tab.is_visible("There’s no table or plan while the pedigree is refused.")
}

test "a calf past the limits stops the plan, but another animal that's past them doesn't" {
  lines = "{male_line(101)}\nIvy, ?, ?"
  tab = open_ranch(bulls: "B2\nB1", cows: "\n\nIvy", lines: lines)
  expect verdict(tab) == [
    "Cows, line 3 Ivy’s calf by B1, on line 2 of the bulls, would have a pedigree of over 2,500 animals or 100 generations.",
  ]
  fill(tab, "Bulls", "B2")
  expect verdict(tab) == ["1 of 1 cow placed, with an average of 0%."]
  expect tab.is_visible("This pedigree is too large")
}

test "Clear, an example, a file and a reload leave the lists and the ceiling alone" {
  set_time_limit(120s)
  tab = open_ranch(bulls: "Rusty, 1\nTex, 4")
  fill(tab, "Ceiling", "7")
  tab.click("Clear")
  tab.click("Examples")
  tab.click(Example.comet.title)
  tab.add_file("ranch.csv", "text/csv", ranch.bytes)
  tab.drop_files(css(".editor"), ["ranch.csv"])
  wait(1s)
  tab.reload()
  expect fields(tab) == ["Rusty, 1\nTex, 4", ranch_cows, "7"]
  expect verdict(tab) == ["5 of 6 cows placed, with an average of 3.75%."]
}

test "each tab keeps its own lists, and a new one opens on the latest" {
  set_time_limit(120s)
  (first, second) = (open_ranch(), open_tab("/"))
  second.type("Bulls", "Tex")
  second.type("Ceiling", "3")
  second.reload()
  first.reload()
  expect fields(first) == [ranch_bulls, ranch_cows, "6.25"]
  expect fields(second) == ["Tex", ranch_cows, "3"] and fields(open_tab("/")) == fields(second)
}
