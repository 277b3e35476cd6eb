// Kinship is the chance that a gene drawn from one animal and a gene drawn from another descend
// from the same copy. An animal's inbreeding coefficient is the kinship of its parents.
import big { power }
import ./fraction { Fraction }
import ./pedigree { Id, Pedigree, is_before }

// This is the definition that the code is held to. Follow both genes back in time, and toss a coin
// to say whether the one in the later animal came from its sire or its dam. Two genes in one animal
// are the same copy on heads, and on tails they're its sire's and its dam's. Of all the ways that
// the coins can fall, this counts those that end in the same copy.
pub spec fn matches(pedigree: Pedigree, first: Id?, second: Id?, tosses: Int) -> Int {
  decreases tosses
  claim result >= 0

  a = first else return 0
  b = second else return 0
  if tosses <= 0 or max(a, b) >= pedigree.animals.size { return 0 }

  later = pedigree.animals[max(a, b)]
  left = tosses - 1
  if a == b {
    power(2, left) + matches(pedigree, later.sire, later.dam, left)
  } else if a > b {
    matches(pedigree, later.sire, b, left) + matches(pedigree, later.dam, b, left)
  } else {
    matches(pedigree, a, later.sire, left) + matches(pedigree, a, later.dam, left)
  }
}

// Every toss moves a gene to an earlier animal, so this many settle the matter.
pub spec fn enough_tosses(first: Id?, second: Id?) -> Int {
  if first is some(a) and second is some(b) { a + b + 1 } else { 0 }
}

pub spec fn is_kinship(pedigree: Pedigree, first: Id?, second: Id?, chance: Fraction) -> Bool {
  chance.halvings <= enough_tosses(first, second) and every tosses: Size {
    if tosses >= enough_tosses(first, second) {
      chance.scaled(tosses) == matches(pedigree, first, second, tosses)
    }
  }
}

// No bull is called inbred for the gaps in his records. If the named animals fall into two families
// with no parent between them, no gene is shared, however many parents are unknown on both sides.
pub proof fn strangers_share_nothing(
  pedigree: Pedigree,
  family: Set<Id>,
  a: Id,
  b: Id,
  tosses: Int,
) {
  require every child: Id, parent: Id {
    if pedigree.is_child(child, parent) { family.has(child) == family.has(parent) }
  }

  require family.has(a) and not family.has(b)
  decreases tosses
  claim matches(pedigree, a, b, tosses) == 0

  if tosses <= 0 or max(a, b) >= pedigree.animals.size { return }
  if pedigree.animals[a].sire is some(sire) {
    strangers_share_nothing(pedigree, family, sire, b, tosses - 1)
  }

  if pedigree.animals[a].dam is some(dam) {
    strangers_share_nothing(pedigree, family, dam, b, tosses - 1)
  }

  if pedigree.animals[b].sire is some(sire) {
    strangers_share_nothing(pedigree, family, a, sire, tosses - 1)
  }

  if pedigree.animals[b].dam is some(dam) {
    strangers_share_nothing(pedigree, family, a, dam, tosses - 1)
  }
}

// However close the breeding, a coefficient never reaches 100%.
pub proof fn is_never_certain(pedigree: Pedigree, first: Id?, second: Id?, tosses: Int) {
  claim matches(pedigree, first, second, tosses) < power(2, tosses)
}

// Once the matter is settled, one more toss only doubles the count.
pub proof fn spare_toss_doubles(pedigree: Pedigree, first: Id?, second: Id?, tosses: Int) {
  require tosses >= enough_tosses(first, second)
  decreases tosses
  claim matches(pedigree, first, second, tosses + 1) == 2 * matches(pedigree, first, second, tosses)

  a = first else return
  b = second else return
  later = pedigree.animals.get(max(a, b)) else return
  if a == b {
    spare_toss_doubles(pedigree, later.sire, later.dam, tosses - 1)
  } else if a > b {
    spare_toss_doubles(pedigree, later.sire, b, tosses - 1)
    spare_toss_doubles(pedigree, later.dam, b, tosses - 1)
  } else {
    spare_toss_doubles(pedigree, a, later.sire, tosses - 1)
    spare_toss_doubles(pedigree, a, later.dam, tosses - 1)
  }
}

pub proof fn is_symmetric(pedigree: Pedigree, first: Id?, second: Id?, tosses: Int) {
  decreases tosses
  claim matches(pedigree, first, second, tosses) == matches(pedigree, second, first, tosses)

  a = first else return
  b = second else return
  if tosses <= 0 or max(a, b) >= pedigree.animals.size { return }
  is_symmetric(pedigree, pedigree.animals[max(a, b)].sire, min(a, b), tosses - 1)
  is_symmetric(pedigree, pedigree.animals[max(a, b)].dam, min(a, b), tosses - 1)
}

// Each animal has a row, with its kinship to every earlier animal and then to itself.
spec fn is_table(pedigree: Pedigree, rows: [List<Fraction>]) -> Bool {
  every a, row in rows {
    row.size == a + 1 and every b, chance in row { is_kinship(pedigree, a, b, chance) }
  }
}

// A pedigree, with the kinship of every two animals in it.
pub type Kinships { pub readonly pedigree: Pedigree, rows: List<List<Fraction>> }
  claim @rows.size == @pedigree.animals.size and is_table(@pedigree, @rows)

pub fn Kinships.new(take pedigree: Pedigree) -> Kinships {
  claim identical(result.pedigree, pedigree)

  var rows = List<List<Fraction>>()
  for a in 0..pedigree.animals.size {
    invariant rows.size == a and is_table(pedigree, rows)

    rows.push(next_row(pedigree, rows))
  }

  Kinships { pedigree, rows }
}

pub fn Kinships.between(self, first: Id?, second: Id?) -> Fraction {
  require is_before(first, @pedigree.animals.size) and is_before(second, @pedigree.animals.size)
  claim is_kinship(@pedigree, first, second, result)

  look_up(@pedigree, @rows, first, second)
}

pub fn Kinships.inbreeding(self, id: Id) -> Fraction {
  require id < @pedigree.animals.size
  spec calf = @pedigree.animals[id]
  claim is_kinship(@pedigree, calf.sire, calf.dam, result)

  @between(@pedigree.animals[id].sire, @pedigree.animals[id].dam)
}

fn look_up(pedigree: Pedigree, rows: [List<Fraction>], first: Id?, second: Id?) -> Fraction {
  proved require is_table(pedigree, rows)
  claim is_kinship(pedigree, first, second, result)

  a = first else return Fraction.zero()
  b = second else return Fraction.zero()
  prove every tosses: Size {
    matches(pedigree, a, b, tosses) == matches(pedigree, b, a, tosses)
  } by {
    is_symmetric(pedigree, a, b, tosses)
  }

  rows[max(a, b)][min(a, b)]
}

fn next_row(pedigree: Pedigree, rows: [List<Fraction>]) -> List<Fraction> {
  proved require is_table(pedigree, rows) and rows.size < pedigree.animals.size
  claim result.size == rows.size + 1
  claim every b, chance in result { is_kinship(pedigree, rows.size, b, chance) }

  var row = List<Fraction>()
  for earlier in 0..rows.size {
    invariant row.size == earlier

    row.push(with_earlier(pedigree, rows, earlier))
  }

  row.push(with_itself(pedigree, rows))
  row
}

fn with_earlier(pedigree: Pedigree, rows: [List<Fraction>], earlier: Id) -> Fraction {
  proved require is_table(pedigree, rows) and earlier < rows.size < pedigree.animals.size
  claim is_kinship(pedigree, rows.size, earlier, result)

  animal = pedigree.animals[rows.size]
  by_sire = look_up(pedigree, rows, animal.sire, earlier)
  by_dam = look_up(pedigree, rows, animal.dam, earlier)
  by_sire.plus(by_dam).halved()
}

fn with_itself(pedigree: Pedigree, rows: [List<Fraction>]) -> Fraction {
  proved require is_table(pedigree, rows) and rows.size < pedigree.animals.size
  claim is_kinship(pedigree, rows.size, rows.size, result)

  animal = pedigree.animals[rows.size]
  Fraction.one().plus(look_up(pedigree, rows, animal.sire, animal.dam)).halved()
}
