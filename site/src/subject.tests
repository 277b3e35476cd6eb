import test_tabs { css, open_tab }
import ./examples { Example }
import ./visit { enter, figure }

with test_tabs

test "the table totals each common ancestor's loops" {
  tab = open_tab("/")
  cells = tab.texts(css(".ancestors tbody :is(td, th)")).filter(cell => not cell.is_empty())
  expect cells.chunks(4).list().map(row => row.join(" | ")) == [
    "Domino | 1 | 1/4 (25%) | 5/64 (7.81%)",
    "Old Prince | 4 | None known | 9/256 (3.52%)",
    "Big Timber | 1 | None known | 1/32 (3.13%)",
    "Opal | 1 | None known | 1/64 (1.56%)",
  ]
}

test "an inbred ancestor can be taken apart in turn" {
  tab = open_tab("/")
  tab.click("Take apart Domino’s 1/4")
  expect figure(tab) == ["25%", "1/4"]
  expect tab.texts(css("#loops .path")) == ["Old Prince – Belle"]
  tab.click("Back to Ranger")
  expect figure(tab) == ["16.02%", "41/256"]
}

test "a chosen animal lasts through an edit, but not into another bull's pedigree" {
  tab = open_tab("/")
  tab.type("Choose another animal", "sund")
  tab.press("enter")
  expect tab.is_visible("Inbreeding coefficient of Sundance") and figure(tab) == ["9.38%", "3/32"]
  enter(tab, "{Example.linebred.text}\nOpal, Z")
  expect figure(tab).is_empty()
  enter(tab, "{Example.linebred.text}\nOpal, Zed, ?")
  expect tab.is_visible("Inbreeding coefficient of Sundance")
  enter(tab, "Scout, Sundance, Poppy\nSundance, Domino, ?")
  expect tab.is_visible("Inbreeding coefficient of Scout")
}
