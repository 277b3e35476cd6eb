import test_tabs { BrowserTab, css, open_tab, wait }
import ./examples { Example }
import ./visit { open_with, registered_lines }

with test_tabs

test "the chart has each animal once, and marks the common ancestors" {
  tab = open_tab("/")
  expect tab.texts(css(".animal .name")).sorted() == [
    "Belle", "Big Timber", "Clementine", "Cody", "Domino", "Juniper", "Maud", "Old Prince", "Opal",
    "Pearl", "Ranger", "Sage", "Sundance", "Willow",
  ]
  expect tab.texts(css(".common .name")).sorted() == ["Big Timber", "Domino", "Old Prince", "Opal"]
  expect tab.texts(css(".animal:has(.own) > text")) == ["Domino", "25% inbred"]
  expect tab.count(css(".descent")) == 18
}

test "each unknown parent has its own mark" {
  tab = open_with(Example.patchy.text)
  expect tab.count(css(".animal")) == 6 and tab.count(css(".animal .unknown")) == 7
  expect tab.texts(css(".animal:has(rect:not([rx^='3'])) .name")).sorted()
    == ["Tag 114", "Tag 31", "Tag 62"]
}

fn count_in_sight(tab: BrowserTab, cards: Str) -> Int {
  frame = tab.bounding_box(css(".frame"))
  tab.bounding_boxes(css("{cards} rect")).count(card => {
    frame.x <= card.x <= frame.x + frame.width - card.width
      and frame.y <= card.y <= frame.y + frame.height - card.height
  })
}

test "five generations of registered names start large enough to read, by their subject" {
  tab = open_with(registered_lines())
  for (width, fewest) in [(1440, 30), (390, 3)] {
    tab.resize(width, 844)
    wait(1s)

    // A line of 12-pixel letters is over 13 pixels high.
    expect tab.bounding_boxes(css(".animal .name")).all(name => name.height > 13.0)
    expect count_in_sight(tab, ".subject") == 1 and count_in_sight(tab, ".animal") >= fewest
  }

  expect tab.texts(css(".subject .name")).join(" ") == "Three Forks Final Design 201B"
  tab.click("Show all")
  wait(1s)
  expect count_in_sight(tab, ".animal") == 63
}

test "a chart starts whole if it can be read so, and is printed whole" {
  tab = open_tab("/")
  tab.resize(1440, 900)
  wait(1s)
  expect count_in_sight(tab, ".animal") == 14 and not tab.is_visible("Drag to see the rest")
  tab.resize(390, 844)
  wait(1s)
  expect count_in_sight(tab, ".animal") < 14 and tab.is_visible("Drag to see the rest")
  tab.set_printing(true)
  wait(1s)
  expect count_in_sight(tab, ".animal") == 14
}

test "lighting a loop brings its common ancestor into sight" {
  tab = open_tab("/")
  tab.resize(390, 844)
  tab.click(css("#loops li:last-child button"))
  wait(1s)
  expect count_in_sight(tab, ".apex") == 1
}
