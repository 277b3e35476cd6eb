import random
import test_tabs { BrowserTab, css, open_tab, wait }
import ./examples { Example }
import ./visit { enter, figure, open_with }

with test_tabs

const own_lines = "Rex, Max, Ivy\nIvy, Max, ?"

test "an example replaces the lines, and Undo brings them back" {
  tab = open_with(own_lines)
  tab.click("Examples")
  tab.click(Example.comet.title)
  expect figure(tab) == ["46.88%", "15/32"]
  tab.click("Undo")
  expect tab.value("Pedigree lines") == own_lines and figure(tab) == ["25%", "1/4"]
  expect not tab.is_visible("Undo")
}

test "a late Undo doesn't lose what's been entered since" {
  tab = open_with(own_lines)
  tab.click("Clear")
  expect tab.is_focused("Pedigree lines") and figure(tab).is_empty()
  enter(tab, "Bo, Al, Di")
  tab.click("Undo")
  expect tab.value("Pedigree lines") == own_lines
  tab.click("Undo")
  expect tab.value("Pedigree lines") == "Bo, Al, Di"
}

test "lines that were just typed survive a reload" {
  tab = open_tab("/")
  tab.type("Pedigree lines", own_lines)
  tab.reload()
  expect tab.value("Pedigree lines") == own_lines and figure(tab) == ["25%", "1/4"]
}

test "two tabs can show two bulls" {
  (first, second) = (open_with(own_lines), open_with(Example.comet.text))
  expect first.value("Pedigree lines") == own_lines
  expect figure(first) == ["25%", "1/4"] and figure(second) == ["46.88%", "15/32"]
}

test "a tab that's reloaded keeps its own bull" {
  first = open_with(own_lines)
  _ = open_with(Example.comet.text)
  first.reload()
  expect first.value("Pedigree lines") == own_lines
}

test "whatever the tabs do, each keeps its own lines, and a new one opens on the latest" {
  set_time_limit(120s)
  var rng = random.new(each(1, 2, 3)), latest: Text = "# 0"
  var tabs: List<(BrowserTab, Text)> = [(open_with(latest), latest)]
  for step in 1..=24 {
    at = rng.below(tabs.size)
    match rng.below(5) {
      0 => tabs.push((open_tab("/"), latest))
      1 | 2 => tabs[at].0.reload()
      else => {
        latest = "# {step}"
        tabs[at].0.type("Pedigree lines", latest)
        tabs[at].1 = latest
      }
    }

    for (tab, lines) in tabs { expect tab.value("Pedigree lines") == lines }
  }
}

test "a spreadsheet's CSV file can be dropped in, and one that isn't text changes nothing" {
  tab = open_tab("/")
  tab.add_file("rex.csv", "text/csv", "\u{feff}ID,Dam,Sire\r\n3,2,1\r\n2,0,1\r\n".bytes)
  tab.add_file("rex.xls", "application/vnd.ms-excel", [0xd0, 0xcf, 0x11])
  for name in ["rex.csv", "rex.xls"] {
    tab.drop_files(css(".editor"), [name])
    wait(1s)
    expect figure(tab) == ["25%", "1/4"]
  }

  expect tab.has_text(css(".toast"), "That file isn’t plain text.")
}

test "nothing that's done at random makes the page panic" {
  set_time_limit(120s)
  open_tab("/").run_random_steps(40)
}
