import ./analysis { analyze }
import ./outcomes { findings }
import ./samples { accept, pedigree_of }

fn questioned(text: Str) -> List<Text> { shared_descriptions(pedigree_of(accept(text).herd, "X")) }

test "a description is questioned if it joins two animals" {
  name = each("red bull", "neighbor's bull", "not written down", "can't know", "purchased")
  expect questioned("X, S, D\nS, {name}, ?\nD, {name}, ?") == [name]
  expect questioned("X, S, D\nS, ?, {name}\nD, ?, {name}") == [name]
  expect questioned("X, S, D\nS, {name}, ?\nZ, {name}, ?") == []
}

test "a name, a tag or an animal with parents of its own isn't questioned" {
  name = each("Chief", "Bull 12", "No. 12")
  expect questioned("X, S, D\nS, {name}, ?\nD, {name}, ?") == []
  expect questioned("X, S, D\nS, No Doubt, ?\nD, No Doubt, ?\nNo Doubt, Chief, ?") == []
}

test "a breed, or a word that might be a name, is questioned too" {
  name = each("Angus", "Hereford cross", "NaN", "ditto", "natural service")
  expect questioned("X, S, D\nS, {name}, ?\nD, {name}, ?") == [name]
}

// Returns whether X is inbred if both grandsires are written so, and the warnings.
fn with_grandsires(written: Str) -> (Bool, List<Text>) {
  found = accept("X, S, D\nS, {written}, ?\nD, {written}, ?")
  taken_apart = analyze(found.herd, "X") else panic("it's small")
  (not taken_apart.breakdown.coefficient.is_zero(), warnings(found, taken_apart))
}

test "whatever is said beside a name, it's either counted or quoted in a warning" {
  name = each("Duke", "412", "Tag 9", "B7", "Big Sky")
  remark = each("no papers", "unregistered", "dam unknown", "unk", "not on file", "AI", "N/A", "?")
  written = each("{name} ({remark})", "{name} - {remark}", "{remark} {name}")
  (is_inbred, warned) = with_grandsires(written)
  expect is_inbred or warned.any(warning => warning.contains(written))
}

test "a parent that's plainly unknown gets no warning" {
  written = each(
    "?",
    "0",
    "-1",
    "N/A",
    "#REF!",
    "don't know",
    "do not know",
    "Unknown Angus bull",
    "no record of sire",
    "not in the records",
    "commercial cow",
    "multi-sire",
  )
  expect with_grandsires(written) == (false, [])
}

test "a name that's set aside only matters where it leaves a gap in this pedigree" {
  text = "X, S, D\ns, Duke (unreg), ?\nZ, Max (unreg), ?\nD, Tex (unreg), ?\nD, Tex, ?"
  found = accept(text)
  expect set_aside_in(found, pedigree_of(found.herd, "X")) == ["Duke (unreg)"]
}

test "the note has the largest shares first, and is cut short" {
  // S and D are half siblings through Top, and their dams have the same eight great-grandparents.
  var lines: List<Text> = ["X, S, D", "S, Top, S1", "D, Top, D1"]
  for side in ["S", "D"] {
    for n in 1..8 {
      above = if n < 4 { side } else { "F" }
      lines.push("{side}{n}, {above}{2 * n}, {above}{2 * n + 1}")
    }
  }

  found = accept(lines.join("\n"))
  noted = note(found, analyze(found.herd, "X") else panic("it's small")) else ""
  expect noted.contains(": “Top” (12.5%), “F") and noted.contains("(0.2%) and 4 more. Each")
}

test "names that are nearly alike get a warning, and stay two animals" {
  (one, other) = each(
    ("Chief", "Cheif"),
    ("Domino", "Dominoe"),
    ("7", "007"),
    ("Eclair", "Éclair"),
    ("Duke", "Duke (AI)"),
  )
  expect findings("X, S, D\nS, {one}, M1\nD, {other}, M2")
    == ("X 0%", ["Spelled nearly alike, but counted as different animals: “{one}” and “{other}”."])
}
