import ./samples { family, sibling_matings, tangle }

fn breakdown_of(pedigree: Pedigree, limit: Size = 10_000) -> Breakdown {
  calf = pedigree.animals[pedigree.animals.size - 1]
  (some(sire), some(dam)) = (calf.sire, calf.dam) else return Breakdown {}
  take_apart(Kinships(pedigree), sire, dam, limit)
}

fn described(pedigree: Pedigree, loops: [Loop]) -> List<Text> {
  loops.map(found => {
    names = found.path().map(id => copy pedigree.animals[id].name)
    "{names.join("-")} {found.contribution.text()}"
  })
}

fn loops_in(shorthand: Str) -> List<Text> {
  described(family(shorthand), breakdown_of(family(shorthand)).loops)
}

test "a parent can be the common ancestor" {
  expect loops_in("XSD DSE") == ["S-D 1/4"]
  expect loops_in("XSD SAD") == ["S-D 1/4"]
}

test "the parents of a common ancestor make no loops through it" {
  expect loops_in("XSD SAB DAC APQ") == ["S-A-D 1/8"]
}

test "an inbred ancestor contributes more" {
  expect loops_in("XSD SAB DAB BPQ QPR") == ["S-B-D 5/32", "S-A-D 1/8"]
}

test "unknown parents make no loop" { expect loops_in("XSD S?? D??").is_empty() }

test "sixty generations of brother and sister are taken apart as far as the limit" {
  breakdown = breakdown_of(sibling_matings(60), limit: 50)
  expect breakdown.loops.size == 50 and not breakdown.unlisted.is_zero()
  expect total(breakdown.loops).plus(breakdown.unlisted) == breakdown.coefficient
}

fn total(loops: [Loop]) -> Fraction {
  var sum = Fraction.zero()
  for found in loops { sum = sum.plus(found.contribution) }
  sum
}

fn lines_from(pedigree: Pedigree, start: Id?) -> List<List<Id>> {
  id = start else return []
  var lines: List<List<Id>> = [[id]]
  for parent in pedigree.animals[id].known_parents() {
    for line in lines_from(pedigree, parent) { lines.push([id] + line) }
  }

  lines
}

// Wright's method as a textbook gives it: try every line from the sire with every line from the
// dam.
fn by_hand(pedigree: Pedigree, id: Id) -> List<Loop> {
  var loops = List<Loop>()
  dam_lines = lines_from(pedigree, pedigree.animals[id].dam)
  for by_sire in lines_from(pedigree, pedigree.animals[id].sire) {
    for by_dam in dam_lines {
      if by_sire.last() != by_dam.last() or by_sire.count(a => by_dam.has(a)) > 1 { continue }
      own = total(by_hand(pedigree, by_sire[by_sire.size - 1]))
      contribution = Fraction.one().plus(own).halved(times: by_sire.size + by_dam.size - 1)
      loops.push(Loop { trail: Trail { by_sire, by_dam }, contribution })
    }
  }

  loops
}

test "every loop that can be found by hand is listed once" (seed: u32) {
  pedigree = tangle(seed, 15)
  expect described(pedigree, breakdown_of(pedigree).loops).sorted()
    == described(pedigree, by_hand(pedigree, pedigree.animals.size - 1)).sorted()
}

test "a list that's cut short has the shortest loops" (seed: u32) {
  pedigree = tangle(seed, 20)
  all = breakdown_of(pedigree).loops.map(found => found.path().size)
  expect all == all.sorted()
  expect breakdown_of(pedigree, limit: 3).loops.map(found => found.path().size)
    == all[..min(3, all.size)]
}
