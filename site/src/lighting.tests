import test_tabs { BoundingBox, BrowserTab, css, open_tab }
import ./examples { Example }
import ./visit { enter, open_with }

with test_tabs

fn select(tab: BrowserTab, row: Int) { tab.click(css("#loops li:nth-child({row}) button")) }

// The lit animals, in the order of the numbers on them.
fn lit(tab: BrowserTab) -> List<Text> {
  (places, names) = (tab.texts(css(".lit .place")), tab.texts(css(".lit .name")))
  List.filled_by(names.size, at => "{places[at]} {names[at]}").sorted()
}

test "each loop is listed with its fraction, largest first" {
  tab = open_tab("/")
  expect tab.is_visible("7 loops")
  expect tab.texts(css("#loops .path, #loops b")) == [
    "Sundance – Domino – Cody – Juniper",
    "5/64",
    "Sundance – Clementine – Big Timber – Sage – Juniper",
    "1/32",
    "Sundance – Domino – Old Prince – Big Timber – Sage – Juniper",
    "1/64",
    "Sundance – Clementine – Opal – Willow – Cody – Juniper",
    "1/64",
    "Sundance – Domino – Belle – Old Prince – Big Timber – Sage – Juniper",
    "1/128",
    "Sundance – Clementine – Big Timber – Old Prince – Domino – Cody – Juniper",
    "1/128",
    "Sundance – Clementine – Big Timber – Old Prince – Belle – Domino – Cody – Juniper",
    "1/256",
  ]
  expect tab.texts(css("#loops small"))
    == ["7.81%", "3.13%", "1.56%", "1.56%", "0.78%", "0.78%", "0.39%"]
  expect tab.texts(css("#loops strong"))[..4] == ["Domino", "Big Timber", "Old Prince", "Opal"]
  expect tab.texts(css(".sum b")) == ["41/256"]
}

test "selecting a loop lights its animals and shows the working" {
  tab = open_tab("/")
  select(tab, 1)
  expect lit(tab) == ["1 Sundance", "2 Domino", "3 Cody", "4 Juniper"]
  expect tab.texts(css(".formula")) == ["(½)4 × (1 + 1/4) = 5/64"]
  expect tab.has_text(css(".working"), "the 4 numbered animals. Domino was 25% inbred")
  expect tab.texts(css(".apex .name")) == ["Domino"]
  expect tab.texts(css("#loops [aria-pressed=true] b")) == ["5/64"]
  select(tab, 2)
  expect lit(tab) == ["1 Sundance", "2 Clementine", "3 Big Timber", "4 Sage", "5 Juniper"]
  expect tab.texts(css(".formula")) == ["(½)5 × (1 + 0) = 1/32"]
  select(tab, 2)
  expect lit(tab).is_empty()
  select(tab, 3)
  tab.press("escape")
  expect lit(tab).is_empty() and tab.count(css(".glow")) == 0
}

fn touches(link: BoundingBox, x: F64, y: F64) -> Bool {
  min((link.x - x).abs(), (link.x + link.width - x).abs()) < 6.0
    and link.y - 1.0 <= y <= link.y + link.height + 1.0
}

test "the lit links join the loop's own animals" {
  tab = open_tab("/")
  select(tab, 1)
  links = tab.bounding_boxes(css(".glow"))
  (names, boxes) = (tab.texts(css(".animal .name")), tab.bounding_boxes(css(".animal rect")))
  cards = Map.of(List.filled_by(names.size, at => at), at => (copy names[at], boxes[at]))
  pairs = [
    ("Ranger", "Sundance"), ("Sundance", "Domino"), ("Ranger", "Juniper"), ("Juniper", "Cody"),
    ("Cody", "Domino"),
  ]
  expect links.size == pairs.size
  for (child_name, parent_name) in pairs {
    (child, parent) = (cards[child_name], cards[parent_name])
    expect links.any(link => {
      touches(link, child.x + child.width, child.y + child.height / 2.0)
        and touches(link, parent.x, parent.y + parent.height / 2.0)
    })
  }
}

test "a loop that goes round by Belle doesn't light the shortcut from Domino to Old Prince" {
  tab = open_tab("/")
  select(tab, 5)
  expect lit(tab).has("3 Belle") and tab.count(css(".glow")) == 8
}

test "the bar is cut in proportion, and a piece of it lights its loop" {
  tab = open_tab("/")
  whole = tab.bounding_box(css(".share-bar")).width
  expect tab.bounding_boxes(css(".pieces span")).map(piece => (41.0 * piece.width / whole).round())
    == [20.0, 4.0, 2.0, 2.0, 1.0, 8.0, 4.0]
  tab.click(css(".part:last-child span"))
  expect lit(tab).has("3 Opal")
}

test "a loop stays lit through edits, for as long as it exists" {
  tab = open_tab("/")
  select(tab, 2)
  enter(tab, Example.linebred.text.replace("Cody, Domino", "Cody, Stranger"))
  expect lit(tab).has("3 Big Timber")
  enter(tab, Example.half_siblings.text)
  expect lit(tab).is_empty() and tab.is_visible("1 loop")
}

fn number(text: Str) -> Int { text.to_int() else panic("it isn't a number") }

fn in_4096ths(cell: Str) -> Int {
  (top, some(bottom)) = cell.cut(' ').0.cut('/') else panic("it isn't a fraction")
  expect 4096 % number(bottom) == 0
  number(top) * 4096 / number(bottom)
}

test "loops past the first thousand are added up on one line" {
  set_time_limit(120s)
  var text = "X, B10, C10"
  for n in 0..10 { text.add("\nB{n + 1}, B{n}, C{n}\nC{n + 1}, B{n}, C{n}") }
  tab = open_with(text)
  expect tab.texts(css(".loops h2")) == ["2,046 loops"] and tab.count(css("#loops li")) == 1000

  // That leaves 22 loops of 19 animals, and 1,024 of 21.
  expect tab.texts(css(".sum > *"))
    == ["1,046 loops not listed", "139/262144 (0.05%)", "Together", "1815/2048"]
  tab.click("Copy report")
  expect tab.copied()?.contains("\n139/262144 (0.05%): 1,046 loops not listed\n") == true

  // The table still has them all. B0 has 512 loops of 21 animals, and none of those is listed.
  cells = tab.texts(css(".ancestors tbody :is(td, th)")).filter(cell => not cell.is_empty())
  rows = cells.chunks(4).list()
  expect rows.any(row => row.join(" | ") == "B0 | 512 | None known | 1/4096 (0.02%)")
  expect rows.size == 20 and rows.sum(row => number(row[1])) == 2046
  expect rows.sum(row => in_4096ths(row[3])) == 2 * 1815
}

test "a loop can be drawn alone, and the family comes back when it's put out" {
  tab = open_tab("/")
  select(tab, 1)
  tab.click("Loop alone")
  expect tab.texts(css(".animal .name")).sorted()
    == ["Cody", "Domino", "Juniper", "Ranger", "Sundance"]
  expect tab.count(css(".descent")) == 5 and tab.count(css(".animal .unknown")) == 0
  select(tab, 1)
  expect tab.count(css(".animal")) == 14
}
