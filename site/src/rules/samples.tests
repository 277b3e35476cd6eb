// Herds and pedigrees for the other tests.
import ./herd { Herd, Parents }
import ./pedigree { Pedigree, ancestry }

// Reads a shorthand such as "XSD SA?", in which a letter is an animal and ? is unknown.
pub fn herd_of(shorthand: Str) -> Herd {
  var herd = Herd {}
  for word in shorthand.words() {
    herd.records["{Char(word[0])}"] = Parents { sire: named(word[1]), dam: named(word[2]) }
  }

  herd
}

fn named(letter: u8) -> Text? {
  if letter == '?' { none } else { "{Char(letter)}" }
}

pub fn pedigree_of(herd: Herd, name: Str) -> Pedigree {
  :sound(pedigree) = ancestry(herd, [name]) else panic("the sample has a circle")
  pedigree
}

// The pedigree of X.
pub fn family(shorthand: Str) -> Pedigree { pedigree_of(herd_of(shorthand), "X") }
