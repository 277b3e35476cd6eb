import test_tabs { css, open_tab }
import ./examples { Example }
import ./rules/samples { male_line, tree_of_2500, tree_of_2501 }
import ./visit { enter, figure, open_with }

with test_tabs

test "the page opens on a worked example" {
  tab = open_tab("/")
  expect figure(tab) == ["16.02%", "41/256"]
  expect tab.is_visible("More than for a calf of half siblings (12.5%).")
}

test "a pasted pedigree gets its own figure" {
  tab = open_with(Example.half_siblings.text)
  expect figure(tab) == ["12.5%", "1/8"]
  expect tab.is_visible("The same as for a calf of half siblings (12.5%).")
  enter(tab, Example.comet.text)
  expect figure(tab) == ["46.88%", "15/32"]
}

test "a figure is compared with that of first cousins" {
  cousins = "X, S, D\nS, P, E\nD, Q, F\nP, A, B\nQ, A, B"
  tab = open_with(cousins)
  expect figure(tab) == ["6.25%", "1/16"]
  expect tab.is_visible("The same as for a calf of first cousins (6.25%).")
  enter(tab, "{cousins}\nA, G, H\nH, G, ?")
  expect figure(tab) == ["7.03%", "9/128"] and tab.texts(css("#loops b")) == ["5/128", "1/32"]
  expect tab.is_visible("More than for a calf of first cousins (6.25%).")
}

test "two sires who are both written as unknown aren't one bull" {
  tab = open_with(Example.patchy.text)
  expect figure(tab) == ["0%"]
  expect tab.is_visible("These records show no ancestor on both sides.")
}

test "an animal that's its own ancestor is refused with the loop, until that's mended" {
  tab = open_with(Example.impossible.text)
  expect figure(tab).is_empty()
  expect tab.is_visible("Refused: Duke would be its own ancestor")
  expect tab.texts(css(".circle b, .circle span"))
    == ["Duke", "whose dam is", "Rosie", "whose sire is", "Tex", "whose sire is"]
  expect tab.texts(css(".faults li"))
    == ["Line 3 Duke’s dam is Rosie.", "Line 4 Rosie’s sire is Tex.", "Line 5 Tex’s sire is Duke."]

  enter(tab, Example.impossible.text.replace("Tex, Duke", "Tex, Old Duke"))
  expect figure(tab) == ["0%"]
}

test "a half-written line takes the figure away, and says what's missing" {
  tab = open_with("{Example.half_siblings.text}\nChief, Max")
  expect figure(tab).is_empty()
  expect tab.has_text(css(".faults"), "Line 4 This has 2 parts, and needs 3.")
}

test "the faults of twelve lines are shown, and any others are counted" {
  lines = List.filled_by(14, n => "A{n + 1}, B")
  first_twelve = List.filled_by(12, n => "Line {n + 1}")
  tab = open_with(lines.join("\n"))
  expect tab.texts(css(".faults .badge")) == first_twelve and tab.is_visible("And 2 more.")
  enter(tab, lines[..12].join("\n"))
  expect tab.texts(css(".faults .badge")) == first_twelve
  expect not tab.has_text(css(".refused"), "more.")
}

test "a parent that contradicts its own line takes the figure away" {
  tab = open_with("Name,ID,Sire,Sire ID,Dam,Dam ID\nDuke,3,Chief,1,Rose,2\nIvy,7,Big Duke,3,Lily,6")
  expect figure(tab).is_empty()
  expect tab.texts(css(".faults li")) == [
    "Line 3 The sire is Big Duke, with 3 under “Sire ID”, but line 2 has Duke with 3 under “ID”.",
  ]
}

test "an empty box says how to begin" {
  tab = open_with("")
  expect tab.is_visible("Paste a pedigree to begin") and figure(tab).is_empty()
}

test "a pedigree past the limit is refused, and one at the limit isn't" {
  tab = open_with(male_line(101))
  expect tab.is_visible("This pedigree is too large") and figure(tab).is_empty()
  enter(tab, male_line(100))
  expect figure(tab) == ["0%"]
}

test "the page takes 2,500 animals, and refuses one more" {
  set_time_limit(300s)
  tab = open_with(tree_of_2501())
  expect tab.is_visible("This pedigree is too large") and figure(tab).is_empty()
  enter(tab, tree_of_2500())
  expect figure(tab) == ["<0.01%", "1/1048576"] and tab.count(css(".animal")) == 2500
}

test "on a phone nothing runs off the side, and the chart and its loops fit one screen" {
  tab = open_tab("/")
  tab.resize(390, 844)
  expect not tab.overflows_horizontally(css("html"))
  (chart, list) = (tab.bounding_box(css(".frame")), tab.bounding_box(css("#loops")))
  expect chart.height > 200.0 and list.y + list.height - chart.y < 844.0
}

test "a printout has the findings, without the box to paste into" {
  tab = open_tab("/")
  expect tab.is_visible("Pedigree lines")
  tab.set_printing(true)
  expect figure(tab) == ["16.02%", "41/256"] and not tab.is_visible("Pedigree lines")
  last = tab.bounding_box(css("#loops li:last-child"))
  expect last.y + last.height <= tab.bounding_box(css(".total")).y
}
