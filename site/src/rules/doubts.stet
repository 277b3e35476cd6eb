// What the vet might ask the rancher. A misspelled name makes a second animal, which hides loops
// without breaking any rule, so the signs of one are pointed out.
import ./analysis { Analysis }
import ./completeness { Gap, gaps }
import ./reading { Accepted }

const most_named = 5
const most_gaps = 6

pub fn warnings(accepted: Accepted, analysis: Analysis) -> List<Text> {
  var found = List<Text>()
  if not accepted.lookalikes.is_empty() {
    pairs = accepted.lookalikes.map(((first, second)) => "“{first}” and “{second}”")
    found.push("Spelled nearly alike, but counted as different animals: {some_of(pairs)}.")
  }

  // Once another subject has been chosen, it's no surprise that some lines go unused.
  name = analysis.name(analysis.subject)
  unused = accepted.herd.records.keys().filter(other => analysis.pedigree.find(other) is none)
  if name == accepted.likely_subject and not unused.is_empty() {
    found.push(
      "Not among {name}’s ancestors, so not counted: {some_of(unused)}. If that’s a surprise, check the spelling."
    )
  }

  found
}

fn some_of(items: [Text]) -> Text {
  if items.size <= most_named { return items.join(", ") }
  "{items[..most_named].join(", ")} and {items.size - most_named} more"
}

// Returns the nearest unknown parents, and how many others there are.
pub fn nearest_gaps(analysis: Analysis) -> (List<Gap>, Int) {
  all = gaps(analysis.pedigree, analysis.subject)
  count = min(all.size, most_gaps)
  (all[..count], all.size - count)
}

expect some_of(["a", "b", "c", "d", "e", "f", "g"]) == "a, b, c, d, e and 2 more"
