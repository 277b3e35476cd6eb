// What the vet might ask the rancher. A misspelled name makes a second animal, which hides loops
// without breaking any rule, and a description may join two animals into one. So the signs of each
// are pointed out.
import ./analysis { Analysis }
import ./completeness { Gap, gaps }
import ./names
import ./pairs { Pairs }
import ./pedigree { Pedigree }
import ./reading { Accepted }
import ./sires { unrecorded_sires }

const most_named = 5
const most_gaps = 6

// A plan rests on the whole herd, so any look-alike pair may be the one that matters.
pub fn plan_warnings(accepted: Accepted) -> List<Text> {
  herd_warnings(accepted, most_pairs: accepted.lookalikes.size)
}

// Most herds have such sires, so this isn't among the warnings. Any one may be the slip, so all are
// named.
pub fn plan_note(accepted: Accepted, pairs: Pairs) -> Text? {
  (bulls, cows) = (pairs.bulls.map(it => copy it.name), pairs.cows.map(it => copy it.name))
  named = unrecorded_sires(accepted.herd, bulls, cows)
    .map(sire => "“{sire.name}” (sire of {some_of(sire.calves)})")
  if named.is_empty() { return none }
  "Sires with no line of their own: {named.join(", ")}. Each was taken for a separate bull with unknown parents. Check the spelling, or give him a line."
}

// These are about all the lines, so a mating plan has them too.
fn herd_warnings(accepted: Accepted, most_pairs: Size = most_named) -> List<Text> {
  var found = List<Text>()
  columns =
    accepted.likelier_columns.map(it => "{it.ignored} has more than {it.chosen} (line {it.line})")
  if not columns.is_empty() {
    found.push(
      "An ignored column has more of the parents’ names than the animal’s column: {some_of(columns)}. To have it read instead, title it Animal, and title the one that’s read now Extra."
    )
  }

  if not accepted.lookalikes.is_empty() {
    pairs = accepted.lookalikes.map(((first, second)) => "“{first}” and “{second}”")
    found.push(
      "Spelled nearly alike, but counted as different animals: {some_of(pairs, most: most_pairs)}."
    )
  }

  found
}

pub fn warnings(accepted: Accepted, analysis: Analysis) -> List<Text> {
  var found = herd_warnings(accepted)
  described = shared_descriptions(analysis.pedigree).map(written => "“{written}”")
  if not described.is_empty() {
    found.push(
      "Counted as the same animal each time: {some_of(described)}. If that only describes a parent, write ? instead."
    )
  }

  hidden = set_aside_in(accepted, analysis.pedigree).map(written => "“{written}”")
  if not hidden.is_empty() {
    found.push(
      "Counted as unknown: {some_of(hidden)}. If that’s a known animal, write only its name or tag."
    )
  }

  // Once another subject has been chosen, it's no surprise that some lines go unused.
  name = analysis.name(analysis.subject)
  unused = accepted.herd.records.keys().filter(other => analysis.pedigree.find(other) is none)
  if name == accepted.likely_subject and not unused.is_empty() {
    found.push(
      "Not among {name}’s ancestors, so not counted: {some_of(unused)}. If that’s a surprise, check the spelling."
    )
  }

  found
}

// Nearly every inbred pedigree has such ancestors, so this isn't among the warnings.
pub fn note(accepted: Accepted, analysis: Analysis) -> Text? {
  shares = analysis.sources
    .filter(source => not accepted.herd.records.has(analysis.name(source.ancestor)))
    .map(source => "“{analysis.name(source.ancestor)}” ({source.contribution.percent()})")
  if shares.is_empty() { return none }
  "Common ancestors with no line of their own: {some_of(shares)}. Each was taken for one animal by its name alone. If a name means unknown, write ? instead."
}

// The parents of several animals that have no parents on record, and may have no real name either.
fn shared_descriptions(pedigree: Pedigree) -> List<Text> {
  var calves = List.filled(pedigree.animals.size, 0)
  for animal in pedigree.animals {
    for parent in animal.known_parents() { calves[parent] += 1 }
  }

  var found = List<Text>()
  for id, animal in pedigree.animals {
    if calves[id] > 1
        and animal.known_parents().is_empty()
        and names.may_be_description(animal.name) {
      found.push(animal.name)
    }
  }

  found
}

// Leaves out those of other families, and those for which another line gives a name.
fn set_aside_in(accepted: Accepted, pedigree: Pedigree) -> List<Text> {
  by_key = Map.of(pedigree.animals, animal => (names.key(animal.name), copy animal))
  var found = List<Text>()
  for link in accepted.set_aside {
    child = by_key.get(names.key(link.child)) else continue
    if child.parent(link.role) is none and not found.has(link.parent) { found.push(link.parent) }
  }

  found
}

fn some_of(items: [Text], most: Size = most_named) -> Text {
  if items.size <= most { return items.join(", ") }
  "{items[..most].join(", ")} and {items.size - most} more"
}

// Returns the nearest unknown parents in this many generations, and how many others those have.
pub fn nearest_gaps(analysis: Analysis, depth: Int) -> (List<Gap>, Int) {
  all = gaps(analysis.pedigree, analysis.subject).filter(gap => gap.generation <= depth)
  count = min(all.size, most_gaps)
  (all[..count], all.size - count)
}

expect some_of(["a", "b", "c", "d", "e", "f", "g"]) == "a, b, c, d, e and 2 more"
