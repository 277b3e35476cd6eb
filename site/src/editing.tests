import random
import test_tabs { BrowserTab, css, open_tab, wait }
import ./examples { Example }
import ./visit { enter, figure, open_with, registered_lines }

with test_tabs

const own_lines = "Rex, Max, Ivy\nIvy, Max, ?"

test "an example replaces the lines, and Undo brings them back" {
  tab = open_with(own_lines)
  tab.click("Examples")
  tab.click(Example.comet.title)
  expect figure(tab) == ["46.88%", "15/32"]
  tab.click("Undo")
  expect tab.value("Pedigree lines") == own_lines and figure(tab) == ["25%", "1/4"]
  expect not tab.is_visible("Undo")
}

test "a late Undo doesn't lose what's been entered since" {
  tab = open_with(own_lines)
  tab.click("Clear")
  expect tab.is_focused("Pedigree lines") and figure(tab).is_empty()
  enter(tab, "Bo, Al, Di")
  tab.click("Undo")
  expect tab.value("Pedigree lines") == own_lines
  tab.click("Undo")
  expect tab.value("Pedigree lines") == "Bo, Al, Di"
}

const bring_back = "Bring back my lines"

fn open_example(tab: BrowserTab, example: Example) {
  tab.click("Examples")
  tab.click(example.title)
}

test "replaced lines can be brought back after two examples, a minute and a reload" {
  tab = open_with("Rusty, Boone, Hazel")
  expect not tab.is_visible(bring_back)
  open_example(tab, :comet)
  open_example(tab, :patchy)
  wait(1m)
  tab.reload()
  expect tab.is_visible(bring_back) and not open_tab("/").is_visible(bring_back)

  tab.click("Clear")
  enter(tab, "Max, Old, Bess")
  tab.click(bring_back)
  expect tab.value("Pedigree lines") == "Rusty, Boone, Hazel"
  expect tab.is_visible("Inbreeding coefficient of Rusty")
  tab.click(bring_back)
  expect tab.value("Pedigree lines") == "Max, Old, Bess"
}

test "lines can be brought back even if the browser won't save them" {
  tab = open_with(own_lines)
  tab.set_storage_full(true)
  tab.click("Clear")
  wait(1m)
  tab.click(bring_back)
  expect tab.value("Pedigree lines") == own_lines
}

test "whatever replaces the vet's lines, it's the last of her own that come back" {
  set_time_limit(120s)
  var rng = random.new(1), box: Text = "# 0", kept: Text? = none
  tab = open_with(box)
  for step in 1..=40 {
    // Her own lines are comments, and the example's aren't.
    (own, before) = ("# {step}", copy box)
    move = rng.below(7)
    match move {
      0 => tab.reload()
      1 => {
        tab.type("Pedigree lines", own)
        box = own
      }
      2 => {
        tab.click("Clear")
        box = ""
      }
      3 => {
        open_example(tab, :patchy)
        box = Example.patchy.text
      }
      4 => {
        tab.add_file("{step}.csv", "text/csv", own.bytes)
        tab.drop_files(css(".editor"), ["{step}.csv"])
        wait(1s)
        box = own
      }
      else => if kept is some(lines) and lines != box {
        tab.click(bring_back)
        box = lines
      }
    }

    if move > 1 and box != before and before.starts_with("#") { kept = before }
    expect tab.value("Pedigree lines") == box
    expect tab.is_visible(bring_back) == (kept is not none and kept != box)
  }
}

test "lines that were just typed survive a reload" {
  tab = open_tab("/")
  tab.type("Pedigree lines", own_lines)
  tab.reload()
  expect tab.value("Pedigree lines") == own_lines and figure(tab) == ["25%", "1/4"]
}

test "two tabs can show two bulls" {
  (first, second) = (open_with(own_lines), open_with(Example.comet.text))
  expect first.value("Pedigree lines") == own_lines
  expect figure(first) == ["25%", "1/4"] and figure(second) == ["46.88%", "15/32"]
}

test "a tab that's reloaded keeps its own bull" {
  first = open_with(own_lines)
  _ = open_with(Example.comet.text)
  first.reload()
  expect first.value("Pedigree lines") == own_lines
}

test "whatever the tabs do, each keeps its own lines, and a new one opens on the latest" {
  set_time_limit(120s)
  var rng = random.new(each(1, 2, 3)), latest: Text = "# 0"
  var tabs: List<(BrowserTab, Text)> = [(open_with(latest), latest)]
  for step in 1..=24 {
    at = rng.below(tabs.size)
    match rng.below(5) {
      0 => tabs.push((open_tab("/"), latest))
      1 | 2 => tabs[at].0.reload()
      else => {
        latest = "# {step}"
        tabs[at].0.type("Pedigree lines", latest)
        tabs[at].1 = latest
      }
    }

    for (tab, lines) in tabs { expect tab.value("Pedigree lines") == lines }
  }
}

test "a spreadsheet's CSV file can be dropped in, and one that isn't text changes nothing" {
  tab = open_tab("/")
  tab.add_file("rex.csv", "text/csv", "\u{feff}ID,Dam,Sire\r\n3,2,1\r\n2,0,1\r\n".bytes)
  tab.add_file("rex.xls", "application/vnd.ms-excel", [0xd0, 0xcf, 0x11])
  for name in ["rex.csv", "rex.xls"] {
    tab.drop_files(css(".editor"), [name])
    wait(1s)
    expect figure(tab) == ["25%", "1/4"]
  }

  expect tab.has_text(css(".toast"), "That file isn’t plain text.")
}

test "registered names fit the box, in one row if the screen is wide" {
  tab = open_with(registered_lines())
  for (width, rows) in [(1440, 1.0), (390, 3.0)] {
    tab.resize(width, 844)
    expect not tab.overflows_horizontally("Pedigree lines")
      and not tab.overflows_horizontally(css(".box"))
    expect tab.bounding_boxes(css(".line")).all(line => line.height == 20.0 * rows)
  }
}

test "a fault is marked on its line, and the caret is on the line whose number is beside it" {
  tab = open_with("{registered_lines()}\n\nA, B\nC, D, E")
  tab.resize(each(390, 700), 844)
  expect tab.attribute(css(".faulty"), "data-number") == "33"
  tab.scroll_by(css(".box"), 0.0, 9000.0)
  down = tab.bounding_box(css(".faulty")).y - tab.bounding_box(css(".box")).y
  tab.point_at(css(".box"), 200.0, down + 10.0)
  tab.pointer_down()
  tab.pointer_up()
  tab.press("x")
  expect tab.value("Pedigree lines").lines()[32] == "A, Bx"
}

test "nothing that's done at random makes the page panic" {
  set_time_limit(120s)
  open_tab("/").run_random_steps(40)
}
