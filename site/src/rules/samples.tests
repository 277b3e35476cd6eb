// Herds and pedigrees for the other tests.
import random
import ./herd { Herd, Parents }
import ./pedigree { Pedigree, ancestry }
import ./reading { Accepted }

// Reads a shorthand such as "XSD SA?", in which a letter is an animal and ? is unknown.
pub fn herd_of(shorthand: Str) -> Herd {
  var herd = Herd {}
  for word in shorthand.words() {
    herd.records["{Char(word[0])}"] = Parents { sire: named(word[1]), dam: named(word[2]) }
  }

  herd
}

fn named(letter: u8) -> Text? {
  if letter == '?' { none } else { "{Char(letter)}" }
}

pub fn pedigree_of(herd: Herd, name: Str) -> Pedigree {
  :sound(pedigree) = ancestry(herd, [name]) else panic("the sample has a circle")
  pedigree
}

// The pedigree of X.
pub fn family(shorthand: Str) -> Pedigree { pedigree_of(herd_of(shorthand), "X") }

// Brother is bred to sister for this many generations, of which X is the last.
pub fn sibling_matings(count: Int) -> Pedigree {
  var herd = Herd {}
  for generation in 0..count {
    parents = Parents { sire: "B{generation}", dam: "C{generation}" }
    herd.records["B{generation + 1}"] = parents
    herd.records["C{generation + 1}"] = parents
  }

  herd.records["X"] = Parents { sire: "B{count}", dam: "C{count}" }
  pedigree_of(herd, "X")
}

// A closed herd in which each parent is one of the six animals before, or now and then unknown.
// Bulls have even numbers.
pub fn tangle(seed: u32, size: Size) -> Pedigree {
  var rng = random.new(seed), herd = Herd {}
  for n in 2..size {
    recent = List.filled_by(min(n, 6), back => n - 1 - back)
    herd.records["{n}"] = Parents {
      sire: pick(edit rng, recent.filter(other => other % 2 == 0)),
      dam: pick(edit rng, recent.filter(other => other % 2 == 1)),
    }
  }

  pedigree_of(herd, "{size - 1}")
}

fn pick(edit rng: random.Rng, choices: [Int]) -> Text? {
  if rng.below(10) == 0 { none } else { "{choices[rng.below(choices.size)]}" }
}

// A small ranch, with two bulls and six cows to put to them.
pub const ranch = """
  Rusty, Boone, Hazel
  Boone, Chief, Dolly
  Hazel, Chief, Fern
  Tex, Duke, Opal
  Ivy, Boone, Pearl
  June, Duke, Fern
  Kate, Chief, Opal
  Lulu, ?, Dolly
  Meg, Major, Kate
  Nan, Major, June
  """

pub const ranch_bulls = "Rusty\nTex"
pub const ranch_cows = "Ivy\nJune\nKate\nLulu\nMeg\nNan"

pub fn accept(text: Str) -> Accepted {
  :accepted(found) = reading.read(text) else panic("the sample was refused")
  found
}

// The lines of a herd whose animals are named by generation and number, as in G3N0. Bulls have even
// numbers, and each parent is from the generation before, or now and then unknown.
pub fn closed_herd(seed: u32, generations: Size, width: Size) -> Text {
  var rng = random.new(seed), lines = List<Text>()
  sexes = [0, 1].map(odd => List.filled_by(width / 2, n => 2 * n + odd))
  for generation in 1..=generations {
    for n in 0..width {
      parents =
        sexes.map(numbers => pick(edit rng, numbers).map(it => "G{generation - 1}N{it}") else "?")
      lines.push("G{generation}N{n}, {parents.join(", ")}")
    }
  }

  lines.join("\n")
}

// A ranch at a plan's limits, with 30 bulls and 1,000 cows to put to them.
pub fn large_ranch() -> Text { closed_herd(1, 15, 166) }
pub fn large_ranch_bulls() -> List<Text> { List.filled_by(30, n => "G15N{2 * n}") }

pub fn large_ranch_cows() -> List<Text> {
  List.filled_by(1000, n => "G{15 - n / 83}N{2 * (n % 83) + 1}")
}

// The pedigree of 1, which has one animal too many. The parents of each animal up to 1,250 are
// twice its number, and one more.
pub fn tree_of_2501() -> Text {
  List.filled_by(1250, at => "{at + 1}, {2 * at + 2}, {2 * at + 3}").join("\n")
}

// Here 2,047 is in the last animal's place too. That makes one loop, which has ten animals from 2
// to 1,250, and ten from 2,047 down to 3.
pub fn tree_of_2500() -> Text { tree_of_2501().replace("2501", "2047") }

// The pedigree of B0, which has only sires.
pub fn male_line(generations: Int) -> Text {
  List.filled_by(generations, n => "B{n}, B{n + 1}, ?").join("\n")
}
