import ./loops { take_apart }
import ./samples { family, sibling_matings, tangle }

test "an ancestor's share has all its loops, and its own inbreeding" {
  pedigree = family("XSD SAB DAB BPQ QPR")
  (some(sire), some(dam)) = (pedigree.find("S"), pedigree.find("D")) else panic("they're there")
  expect sources(Kinships(pedigree), sire, dam).map(found => {
    name = pedigree.animals[found.ancestor].name
    "{name} {found.loop_count} {found.contribution.text()} {found.own_inbreeding.text()}"
  }) == ["B 1 5/32 1/4", "A 1 1/8 0"]
}

test "loops are counted far past what could be listed" {
  pedigree = sibling_matings(70)
  (some(sire), some(dam)) = (pedigree.find("B70"), pedigree.find("C70")) else panic("they're there")
  founder = sources(Kinships(pedigree), sire, dam).first_where(found => found.ancestor == 0)
  expect founder?.loop_count == Nat.from_u64(1).shl(69)
}

test "each ancestor's figures are those of its listed loops" (seed: u32) {
  pedigree = tangle(seed, 20)
  calf = pedigree.animals[pedigree.animals.size - 1]
  (some(sire), some(dam)) = (calf.sire, calf.dam) else return
  kinships = Kinships(pedigree)

  var expected = Map<Id, (Nat, Fraction)>()
  for found in take_apart(kinships, sire, dam, 10_000).loops {
    edit total = expected.get_or_insert(found.ancestor(), (Nat.zero(), Fraction.zero()))
    total = (total.0.add(Nat.from_u64(1)), total.1.plus(found.contribution))
  }

  expect Map.of(sources(kinships, sire, dam), it => (it.ancestor, (it.loop_count, it.contribution)))
    == expected
}
