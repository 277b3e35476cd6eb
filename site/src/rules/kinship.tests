import big { Nat }
import ./samples { family, sibling_matings, tangle }

fn coefficient(pedigree: Pedigree) -> Text {
  Kinships(pedigree).inbreeding(pedigree.animals.size - 1).text()
}

test "the textbook matings" {
  expect coefficient(family("XSD DSE")) == "1/4"
  expect coefficient(family("XSD SAB DAB")) == "1/4"
  expect coefficient(family("XSD SAB DAC")) == "1/8"
  expect coefficient(family("XSD SPE DQF PAB QAB")) == "1/16"
}

test "generations of brother and sister follow Wright's series" {
  expect [1, 2, 3, 4, 5].map(count => coefficient(sibling_matings(count)))
    == ["1/4", "3/8", "1/2", "19/32", "43/64"]
}

test "unknown parents are never the same animal" {
  expect coefficient(family(each("X??", "XS?", "XSD S?? D??", "XSD S?A D?B"))) == "0"
}

// Hands genes down the pedigree in every possible way, and counts how often the last animal gets
// the same one twice. Each unknown parent brings a gene of its own.
fn by_dropping_genes(pedigree: Pedigree) -> Text {
  coins = pedigree.animals.sum(animal => animal.known_parents().size)
  var same: u64 = 0
  for fall in 0..(1 << coins) {
    var genes = List<Int>(), unused = fall
    for animal in pedigree.animals {
      for parent in [animal.sire, animal.dam] {
        if parent is some(id) {
          genes.push(genes[2 * id + unused % 2])
          unused /= 2
        } else {
          genes.push(genes.size)
        }
      }
    }

    if genes[genes.size - 1] == genes[genes.size - 2] { same += 1 }
  }

  Fraction(Nat.from_u64(same), coins).text()
}

test "the coefficient is how often both genes are the same copy" (seed: u32) {
  pedigree = tangle(seed, 8)
  expect coefficient(pedigree) == by_dropping_genes(pedigree)
}
