import ./analysis { most_listed_loops }
import ./loops { take_apart }
import ./samples { family, sibling_matings, tangle }

test "an ancestor's share has all its loops, and its own inbreeding" {
  pedigree = family("XSD SAB DAB BPQ QPR")
  (some(sire), some(dam)) = (pedigree.find("S"), pedigree.find("D")) else panic("they're there")
  expect sources(Kinships(pedigree), sire, dam).map(found => {
    name = pedigree.animals[found.ancestor].name
    "{name} {found.loop_count} {found.contribution.text()} {found.own_inbreeding.text()}"
  }) == ["B 1 5/32 1/4", "A 1 1/8 0"]
}

test "loops are counted far past what could be listed" {
  pedigree = sibling_matings(70)
  (some(sire), some(dam)) = (pedigree.find("B70"), pedigree.find("C70")) else panic("they're there")
  founder = sources(Kinships(pedigree), sire, dam).first_where(found => found.ancestor == 0)
  expect founder?.loop_count == Nat.from_u64(1).shl(69)
}

test "each ancestor's figures are those of its listed loops" (seed: u32) {
  pedigree = tangle(seed, 20)
  calf = pedigree.animals[pedigree.animals.size - 1]
  (some(sire), some(dam)) = (calf.sire, calf.dam) else return
  kinships = Kinships(pedigree)

  var expected = Map<Id, (Nat, Fraction)>()
  for found in take_apart(kinships, sire, dam, 10_000).loops {
    edit total = expected.get_or_insert(found.ancestor(), (Nat.zero(), Fraction.zero()))
    total = (total.0.add(Nat.from_u64(1)), total.1.plus(found.contribution))
  }

  expect Map.of(sources(kinships, sire, dam), it => (it.ancestor, (it.loop_count, it.contribution)))
    == expected
}

fn minus(a: Fraction, b: Fraction) -> Fraction {
  left = a.numerator.shl(b.halvings).checked_sub(b.numerator.shl(a.halvings))
    else panic("a part is no more than its whole")
  Fraction(left, a.halvings + b.halvings)
}

// Adds up the lines from one animal to each of the others, halving a line this often at each step.
fn lines_from(pedigree: Pedigree, start: Id, halvings: Size) -> List<Fraction> {
  var lines = List.filled(pedigree.animals.size, Fraction.zero())
  lines[start] = Fraction.one()
  for id in reverse 0..start + 1 {
    for parent in pedigree.animals[id].known_parents() {
      lines[parent] = lines[parent].plus(lines[id].halved(times: halvings))
    }
  }

  lines
}

// Another way to total the loops without listing them: take every pair of lines to an ancestor, and
// subtract the pairs that have already met in a later animal.
fn first_meetings(pedigree: Pedigree, sire: Id, dam: Id, halvings: Size) -> List<Fraction> {
  (by_sire, by_dam) = (lines_from(pedigree, sire, halvings), lines_from(pedigree, dam, halvings))
  var pairs = List.filled_by(by_sire.size, id => by_sire[id].times(by_dam[id]))
  for met in reverse 0..by_sire.size {
    for id, onward in lines_from(pedigree, met, halvings)[..met] {
      pairs[id] = minus(pairs[id], pairs[met].times(onward).times(onward))
    }
  }

  pairs
}

test "each ancestor's figures are right where the loops are too many to list" (seed: u32) {
  set_time_limit(120s)
  pedigree = tangle(seed, 150)
  calf = pedigree.animals[pedigree.animals.size - 1]
  (some(sire), some(dam)) = (calf.sire, calf.dam) else return
  kinships = Kinships(pedigree)
  counts = first_meetings(pedigree, sire, dam, 0)

  var expected = List<Source>(), sum = Fraction.zero()
  for ancestor, chance in first_meetings(pedigree, sire, dam, 1) {
    if chance.is_zero() { continue }
    own_inbreeding = kinships.inbreeding(ancestor)
    contribution = chance.halved().times(Fraction.one().plus(own_inbreeding))
    sum = sum.plus(contribution)
    expected.push(Source {
      ancestor,
      loop_count: counts[ancestor].numerator,
      contribution,
      own_inbreeding,
    })
  }

  found = sources(kinships, sire, dam)
  expect found.sorted_by(source => source.ancestor) == expected
  expect sum == kinships.between(sire, dam)
  for at in 1..found.size {
    expect not found[at - 1].contribution.is_less_than(found[at].contribution)
  }
}

test "most of the large generated pedigrees have too many loops to list" {
  crowded = List.filled_by(10, seed => tangle(u32(seed), 150)).count(pedigree => {
    calf = pedigree.animals[pedigree.animals.size - 1]
    (some(sire), some(dam)) = (calf.sire, calf.dam) else return false
    sources(Kinships(pedigree), sire, dam)
      .any(source => source.loop_count.compare(Nat.from_u64(most_listed_loops)) > 0)
  })

  expect crowded > 5
}
