import test_tabs { css, open_tab }
import ./examples { Example }
import ./visit { open_with }

with test_tabs

test "the chart has each animal once, and marks the common ancestors" {
  tab = open_tab("/")
  expect tab.texts(css(".animal .name")).sorted() == [
    "Belle", "Big Timber", "Clementine", "Cody", "Domino", "Juniper", "Maud", "Old Prince", "Opal",
    "Pearl", "Ranger", "Sage", "Sundance", "Willow",
  ]
  expect tab.texts(css(".common .name")).sorted() == ["Big Timber", "Domino", "Old Prince", "Opal"]
  expect tab.texts(css(".animal:has(.own) > text")) == ["Domino", "25% inbred"]
  expect tab.count(css(".descent")) == 18
}

test "each unknown parent has its own mark" {
  tab = open_with(Example.patchy.text)
  expect tab.count(css(".animal")) == 6 and tab.count(css(".animal .unknown")) == 7
  expect tab.texts(css(".animal:has(rect:not([rx^='3'])) .name")).sorted()
    == ["Tag 114", "Tag 31", "Tag 62"]
}
