import ./kinship { Kinships }
import ./samples { sibling_matings, tangle }

fn expect_as_in_full_table(pedigree: Pedigree, few: [Id]) {
  everyone: List<Id> = List.filled_by(pedigree.animals.size, id => id)
  full = Kinships(pedigree)
  expect kinships(pedigree, few, everyone) == few.map(a => everyone.map(b => full.between(a, b)))
}

test "each kinship is that of the proved table" (seed: u32, picks: List<u8>) {
  pedigree = tangle(seed, 40)
  expect_as_in_full_table(pedigree, picks.map(pick => Int(pick) % pedigree.animals.size))
}

test "kinships are still exact after a hundred generations" {
  pedigree = sibling_matings(99)
  expect_as_in_full_table(pedigree, [pedigree.animals.size - 1, 0, 100])
}
