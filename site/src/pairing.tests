import test_tabs { BrowserTab, css, wait }
import ./rules/samples { ranch, ranch_cows }
import ./visit { enter, figure, fill, open_ranch, table_rows }

with test_tabs

test "the table has every pair's figure and marks, whatever the limits" {
  tab = open_ranch(bulls: each("Rusty\nTex", "Rusty, 0\nTex, 0"))
  expect table_rows(tab) == [
    "Cow | Rusty | Tex",
    "Ivy | 15.63% over | 0%",
    "June | 6.25% | 12.5% over",
    "Kate | 12.5% over | 12.5% over",
    "Lulu | 6.25% thin records | 0% thin records",
    "Meg | 6.25% | 6.25%",
    "Nan | 3.13% | 6.25%",
  ]
}

test "the table follows the lists, in their order, and the ceiling" {
  tab = open_ranch()
  fill(tab, "Cows", "pearl\nHazel")
  fill(tab, "Bulls", "Tex\nRusty")
  expect table_rows(tab) == [
    "Cow | Tex | Rusty",
    "Pearl | 0% thin records | 0% thin records",
    "Hazel | 0% | 31.25% over",
  ]
  fill(tab, "Bulls", "Rusty")
  fill(tab, "Ceiling", "31.25")
  expect table_rows(tab) == ["Cow | Rusty", "Pearl | 0% thin records", "Hazel | 31.25%"]
}

test "the names stay in sight while it scrolls, and leave room for a figure" {
  set_time_limit(120s)
  bulls = List.filled_by(20, n => "Three Forks Final Design {n}B")
  cows = List.filled_by(60, n => "Three Forks Blackcap Lady {n}C")
  lines = (bulls + cows).map(name => "{name}, ?, ?").join("\n")
  tab = open_ranch(bulls: bulls.join("\n"), cows: cows.join("\n"), lines: lines)
  tab.resize(each(1440, 390), 844)
  tab.scroll_by(css(".pin-first"), 9000.0, 9000.0)
  wait(1s)

  frame = tab.bounding_box(css(".pin-first"))
  bull = tab.bounding_box(css(".pairs thead th:last-child"))
  cow = tab.bounding_box(css(".pairs tbody tr > *", text: cows[59]))
  expect (bull.y - frame.y).abs() < 2.0 and bull.x + bull.width < frame.x + frame.width + 2.0
  expect (cow.x - frame.x).abs() < 2.0 and cow.y < frame.y + frame.height
  expect cow.x + cow.width <= bull.x and not tab.overflows_horizontally(css("html"))
  expect tab.bounding_box(css(".pairs b", text: cows[59])).width <= cow.width

  // The lists may shrink while it's scrolled to their ends.
  fill(tab, "Cows", cows[0])
  fill(tab, "Bulls", bulls[0])
  expect table_rows(tab) == ["Cow | {bulls[0]}", "{cows[0]} | 0% thin records"]
}

const rusty_with_ivy = "Rusty with Ivy: 15.63%, over"

test "selecting a pair takes its calf apart, and leaves the lines alone" {
  tab = open_ranch()
  expect tab.count(css(".alert.warning")) == 1
  tab.click(rusty_with_ivy)
  expect figure(tab) == ["15.63%", "5/32"] and tab.is_focused(css("#headline"))
  expect tab.texts(css("#loops .path, #loops b"))
    == ["Rusty – Boone – Ivy", "1/8", "Rusty – Hazel – Chief – Boone – Ivy", "1/32"]
  expect tab.count(css(".animal")) == 9 and tab.has_text(css(".gauge"), "50 of the 62 places")
  expect tab.has_text(css(".headline [role=note]"), "own: “Chief” (3.13%). Each")
  expect tab.count(css(".alert.warning")) == 0 and tab.value("Pedigree lines") == ranch
  tab.click("Copy report")
  expect tab.copied()?.starts_with("Inbreeding coefficient of a Rusty × Ivy calf: 5/32") == true
  expect tab.copied()?.contains("not counted") == false

  enter(tab, ranch.replace("Ivy, Boone", "Ivy, Major"))
  expect figure(tab) == ["0%"] and table_rows(tab)[1] == "Ivy | 0% | 0%"
}

test "a pair stays selected however the lists are ordered, but only while the table has it" {
  tab = open_ranch()
  tab.click(rusty_with_ivy)
  fill(tab, "Cows", "Nan\nIvy")
  enter(tab, ranch.upper_ascii())
  expect figure(tab) == ["15.63%", "5/32"]
  expect tab.texts(css(".pair[aria-current=true]")) == ["15.63% over"]
  fill(tab, "Cows", each("Nan", "{ranch_cows}\nIvvy"))
  expect figure(tab) == ["12.5%", "1/8"] and not tab.is_visible("Back to the table")
}

fn is_on_screen(tab: BrowserTab, target: Str) -> Bool { 0.0 <= tab.bounding_box(target).y < 820.0 }

test "the calf comes into sight, and there's a way back to its pair or to the first animal" {
  tab = open_ranch()
  tab.resize(each(1440, 390), 844)
  tab.click(rusty_with_ivy)
  expect is_on_screen(tab, "Back to the table")
  tab.click("Back to the table")
  expect figure(tab) == ["12.5%", "1/8"]
  expect tab.is_focused(rusty_with_ivy) and is_on_screen(tab, rusty_with_ivy)
  tab.click(rusty_with_ivy)
  tab.click("Back to Rusty")
  expect figure(tab) == ["12.5%", "1/8"]
}

test "replacing the lines puts the calf away" {
  tab = open_ranch()
  tab.click(rusty_with_ivy)
  tab.click("Clear")
  tab.click("Bring back my lines")
  expect figure(tab) == ["12.5%", "1/8"] and table_rows(tab).size == 7
}
