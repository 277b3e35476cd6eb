import ./samples { family, sibling_matings }

fn measure(pedigree: Pedigree, depth: Int) -> Completeness {
  Completeness(pedigree, pedigree.animals.size - 1, depth)
}

test "a repeated ancestor fills each of its places" {
  completeness = measure(family("XSD SA? DAC AP?"), 3)
  expect completeness.generations.map(generation => generation.known()) == [2, 3, 2]
  expect completeness.percent_unknown() == 50
}

test "only a full pedigree is 0% unknown, and only an empty one is 100%" {
  expect measure(sibling_matings(7), 8).percent_unknown() == 0
  expect measure(family("X??"), 8).percent_unknown() == 100
  expect measure(family("XS?"), 8).percent_unknown() == 99
}

test "each gap is given once, at its nearest" {
  pedigree = family("XSD DS? SA?")
  expect gaps(pedigree, 3)
      .map(gap => "{pedigree.animals[gap.child].name} {gap.role.name} {gap.generation}")
    == ["S dam 2", "D dam 2", "A sire 3", "A dam 3"]
}
