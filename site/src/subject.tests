import test_tabs { BrowserTab, css, open_tab }
import ./examples { Example }
import ./rules/samples { male_line, tree_of_2501 }
import ./visit { enter, figure, open_with }

with test_tabs

test "the table totals each common ancestor's loops" {
  tab = open_tab("/")
  cells = tab.texts(css(".ancestors tbody :is(td, th)")).filter(cell => not cell.is_empty())
  expect cells.chunks(4).list().map(row => row.join(" | ")) == [
    "Domino | 1 | 1/4 (25%) | 5/64 (7.81%)",
    "Old Prince | 4 | None known | 9/256 (3.52%)",
    "Big Timber | 1 | None known | 1/32 (3.13%)",
    "Opal | 1 | None known | 1/64 (1.56%)",
  ]
}

test "an inbred ancestor can be taken apart in turn" {
  tab = open_tab("/")
  tab.click("Take apart Domino’s 1/4")
  expect figure(tab) == ["25%", "1/4"]
  expect tab.texts(css("#loops .path")) == ["Old Prince – Belle"]
  tab.click("Back to Ranger")
  expect figure(tab) == ["16.02%", "41/256"]
}

test "a chosen animal lasts through an edit, but not into another bull's pedigree" {
  tab = open_tab("/")
  tab.type("Choose another animal", "sund")
  tab.press("enter")
  expect tab.is_visible("Inbreeding coefficient of Sundance") and figure(tab) == ["9.38%", "3/32"]
  enter(tab, "{Example.linebred.text}\nOpal, Z")
  expect figure(tab).is_empty()
  enter(tab, "{Example.linebred.text}\nOpal, Zed, ?")
  expect tab.is_visible("Inbreeding coefficient of Sundance")
  enter(tab, "Scout, Sundance, Poppy\nSundance, Domino, ?")
  expect tab.is_visible("Inbreeding coefficient of Scout")
}

// Deep has the longest line, and Wide's pedigree has 2,502 animals.
fn lopsided_herd() -> Text { "Deep, B0, ?\nWide, ?, 1\n{male_line(14)}\n{tree_of_2501()}" }

fn choose(tab: BrowserTab, name: Str) {
  tab.type("Choose another animal", name)
  tab.press("enter")
}

test "there's a way back from an animal whose pedigree is too large" {
  tab = open_with(lopsided_herd())
  choose(tab, "Wide")
  expect tab.is_visible("This pedigree is too large")
  choose(tab, "Deep")
  expect tab.is_visible("Inbreeding coefficient of Deep")
}

test "any animal can be chosen next, whatever the page shows for the last" {
  set_time_limit(120s)

  // B0 and B1 are past the limit on generations.
  tab = open_with(male_line(102))
  for from in [0, 1, 2, 101] {
    for to in [0, 1, 2, 101] {
      for n in [from, to] {
        choose(tab, "B{n}")
        expect tab.texts(css(":is(.headline, .notice) h2"))
          == [if n < 2 { "This pedigree is too large" } else { "Inbreeding coefficient of B{n}" }]
      }
    }
  }
}

test "the picker finds a name however the pedigree's lines could write it" {
  tab = open_tab("/")
  choose(tab, each("big  timber", "Big\u{a0}Timber", "Big Timber\u{200b}"))
  expect tab.is_visible("Inbreeding coefficient of Big Timber")
}

test "the picker offers an exact match first" {
  tab = open_with("112, ?, ?\n120, ?, ?\n12, 112, ?\n5, 12, ?")
  tab.type("Choose another animal", "12")
  expect tab.texts(css("[role=option]")) == ["12", "112", "120"]
  tab.press("enter")
  expect tab.is_visible("Inbreeding coefficient of 12") and tab.is_visible("Back to 5")
}
