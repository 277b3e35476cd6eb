// What the proof in sources.stet counts, and its lemmas.
part of sources

// How many falls of the coins bring the genes to two animals by this chance, and on to the same
// copy.
spec fn ways(pedigree: Pedigree, chance: Fraction, a: Id, b: Id, tosses: Int) -> Int {
  opaque

  chance.scaled(tosses - (a + b + 1)) * matches(pedigree, a, b, a + b + 1)
}

spec fn row_ways(pedigree: Pedigree, row: Map<Id, Bundle>, later: Id, tosses: Int) -> Int {
  row.entry_list().sum(entry => ways(pedigree, entry.value.chance, later, entry.key, tosses))
}

spec fn all_ways(pedigree: Pedigree, rows: [Map<Id, Bundle>], tosses: Int) -> Int {
  row = rows.last() else return 0
  later = rows.size - 1
  all_ways(pedigree, rows[..later], tosses) + row_ways(pedigree, row, later, tosses)
}

spec fn share(source: Source?, tosses: Int) -> Int {
  if source is some(found) { found.contribution.scaled(tosses) } else { 0 }
}

// The part of a bundle's ways in which the later animal's gene came from this parent.
spec fn ways_by(
  pedigree: Pedigree,
  chance: Fraction,
  later: Id,
  parent: Id?,
  earlier: Id,
  tosses: Int,
) -> Int {
  opaque

  chance.scaled(tosses - (later + earlier + 1))
    * matches(pedigree, parent, earlier, later + earlier)
}

proof fn empty_rows(pedigree: Pedigree, rows: [Map<Id, Bundle>], tosses: Int) {
  require every row in rows { row.size == 0 }
  claim all_ways(pedigree, rows, tosses) == 0

  if rows.size > 0 { empty_rows(pedigree, rows[..rows.size - 1], tosses) }
}

proof fn one_row_differs(
  pedigree: Pedigree,
  before: [Map<Id, Bundle>],
  after: [Map<Id, Bundle>],
  later: Id,
  tosses: Int,
) {
  require later < before.size == after.size
  require every at in 0..before.size { at == later or identical(before[at], after[at]) }
  claim all_ways(pedigree, after, tosses) - row_ways(pedigree, after[later], later, tosses)
    == all_ways(pedigree, before, tosses) - row_ways(pedigree, before[later], later, tosses)

  last = before.size - 1
  if later < last {
    one_row_differs(pedigree, before[..last], after[..last], later, tosses)
  }
}

proof fn splits(pedigree: Pedigree, chance: Fraction, later: Id, earlier: Id, tosses: Int) {
  require earlier < later < pedigree.animals.size

  spec animal = pedigree.animals[later]
  claim ways(pedigree, chance, later, earlier, tosses)
    == ways_by(pedigree, chance, later, animal.sire, earlier, tosses)
      + ways_by(pedigree, chance, later, animal.dam, earlier, tosses)
}

// Spare tosses may be counted before the genes reach two animals, or after.
proof fn moves_tosses(pedigree: Pedigree, chance: Fraction, a: Id, b: Id, after: Int, tosses: Int) {
  require a + b < after and chance.halvings + after <= tosses
  decreases after
  claim chance.scaled(tosses - after) * matches(pedigree, a, b, after)
    == ways(pedigree, chance, a, b, tosses)

  if after > a + b + 1 {
    spare_toss_doubles(pedigree, a, b, after - 1)
    moves_tosses(pedigree, chance, a, b, after - 1, tosses)
  }
}
