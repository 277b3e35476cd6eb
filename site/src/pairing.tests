import test_tabs { BrowserTab, css, wait }
import ./visit { fill, open_ranch }

with test_tabs

fn table_rows(tab: BrowserTab) -> List<Text> {
  cells = tab.texts(css(".pairs :is(th, td)")).filter(cell => not cell.is_empty())
  cells.chunks(tab.count(css(".pairs thead th"))).list().map(row => row.join(" | "))
}

test "the table has every pair's figure and marks, whatever the limits" {
  tab = open_ranch(bulls: each("Rusty\nTex", "Rusty, 0\nTex, 0"))
  expect table_rows(tab) == [
    "Cow | Rusty | Tex",
    "Ivy | 15.63% over | 0%",
    "June | 6.25% | 12.5% over",
    "Kate | 12.5% over | 12.5% over",
    "Lulu | 6.25% thin records | 0% thin records",
    "Meg | 6.25% | 6.25%",
    "Nan | 3.13% | 6.25%",
  ]
}

test "it follows the lists, in their order, and the ceiling" {
  tab = open_ranch()
  fill(tab, "Cows", "pearl\nHazel")
  fill(tab, "Bulls", "Tex\nRusty")
  expect table_rows(tab) == [
    "Cow | Tex | Rusty",
    "Pearl | 0% thin records | 0% thin records",
    "Hazel | 0% | 31.25% over",
  ]
  fill(tab, "Bulls", "Rusty")
  fill(tab, "Ceiling", "31.25")
  expect table_rows(tab) == ["Cow | Rusty", "Pearl | 0% thin records", "Hazel | 31.25%"]
}

test "the names stay in sight while it scrolls, and leave room for a figure" {
  set_time_limit(120s)
  bulls = List.filled_by(20, n => "Three Forks Final Design {n}B")
  cows = List.filled_by(60, n => "Three Forks Blackcap Lady {n}C")
  lines = (bulls + cows).map(name => "{name}, ?, ?").join("\n")
  tab = open_ranch(bulls: bulls.join("\n"), cows: cows.join("\n"), lines: lines)
  tab.resize(each(1440, 390), 844)
  tab.scroll_by(css(".pin-first"), 9000.0, 9000.0)
  wait(1s)

  frame = tab.bounding_box(css(".pin-first"))
  bull = tab.bounding_box(css(".pairs thead th:last-child"))
  cow = tab.bounding_box(css(".pairs tbody tr > *", text: cows[59]))
  expect (bull.y - frame.y).abs() < 2.0 and bull.x + bull.width < frame.x + frame.width + 2.0
  expect (cow.x - frame.x).abs() < 2.0 and cow.y < frame.y + frame.height
  expect cow.x + cow.width <= bull.x and not tab.overflows_horizontally(css("html"))
  expect tab.bounding_box(css(".pairs b", text: cows[59])).width <= cow.width
}
