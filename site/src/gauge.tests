import test_tabs { css, open_tab }
import ./visit { figure, open_with }

with test_tabs

test "the gauge shows how much is unknown, and its depth leaves the coefficient alone" {
  tab = open_tab("/")
  expect [1, 2, 3, 4, 5].map(ring => tab.count(css(".ring:nth-of-type({ring}) .known")))
    == [2, 4, 7, 9, 2]
  expect tab.texts(css(".reading")) == ["61%"]
  expect tab.has_text(css(".gauge"), "38 of the 62 places in 5 generations are unknown.")
  tab.click("3 generations")
  expect tab.texts(css(".reading")) == ["7%"] and tab.count(css(".ring path")) == 14
  expect figure(tab) == ["16.02%", "41/256"]
}

test "a known sire fills the left half of the first ring" {
  tab = open_with("Calf, Duke, ?")
  (whole, sire) = (tab.bounding_box(css(".ring:first-of-type")), tab.bounding_box(css(".known")))
  expect tab.attribute(css(".known"), "data-tip") == "Duke"
  expect (sire.x - whole.x).abs() < 2.0 and (2.0 * sire.width - whole.width).abs() < 4.0
}
