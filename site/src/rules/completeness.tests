import ./samples { family, sibling_matings, tangle }

fn measure(pedigree: Pedigree, depth: Int) -> Completeness {
  Completeness(pedigree, pedigree.animals.size - 1, depth)
}

test "a repeated ancestor fills each of its places" {
  completeness = measure(family("XSD SA? DAC AP?"), 3)
  expect completeness.generations.map(generation => generation.known()) == [2, 3, 2]
  expect completeness.percent_unknown() == 50
}

test "only a full pedigree is 0% unknown, and only an empty one is 100%" {
  expect measure(sibling_matings(7), 8).percent_unknown() == 0
  expect measure(family("X??"), 8).percent_unknown() == 100
  expect measure(family("XS?"), 8).percent_unknown() == 99
}

test "each gap is given once, at its nearest" {
  pedigree = family("XSD DS? SA?")
  expect gaps(pedigree, 3)
      .map(gap => "{pedigree.animals[gap.child].name} {gap.role.name} {gap.generation}")
    == ["S dam 2", "D dam 2", "A sire 3", "A dam 3"]
}

// Each binary digit of a place's number, from the left, says whether to step to a sire or a dam.
fn animal_at(pedigree: Pedigree, generation: Int, place: Int) -> Id? {
  var id = pedigree.animals.size - 1
  for digit in reverse 0..generation {
    animal = pedigree.animals[id]
    id = try (if (place >> digit) % 2 == 0 { animal.sire } else { animal.dam })
  }

  id
}

test "each place has the animal that's reached by walking to it" (seed: u32) {
  pedigree = tangle(seed, 24)
  for (depth, total) in [(3, 14), (5, 62), (8, 510)] {
    expected = List.filled_by(
      depth,
      at => List.filled_by(2 << at, place => animal_at(pedigree, at + 1, place)),
    )
    unknown = expected.sum(places => places.count(place => place is none))
    measured = measure(pedigree, depth)
    expect measured.generations.map(generation => copy generation.places) == expected
    expect measured.total() == total and measured.unknown() == unknown
  }
}
