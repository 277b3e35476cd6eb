// Adds up the loops by their common ancestor without listing them, so it covers any number.
import big { Nat }
import ./fraction { Fraction }
import ./kinship { Kinships, is_kinship, is_symmetric, matches, spare_toss_doubles }
import ./pedigree { Id, Pedigree, is_before }

part proofs/sources

// A common ancestor, and what all the loops that meet in it add to the coefficient.
pub data Source {
  key ancestor: Id,
  loop_count: Nat,
  contribution: Fraction,
  own_inbreeding: Fraction,
}

// Each ancestor comes once, with its own inbreeding, and together they make the coefficient.
pub spec fn add_up(sources: [Source], pedigree: Pedigree, sire: Id, dam: Id) -> Bool {
  tosses = sire + dam + 1
  sources.all_distinct(source => source.ancestor)
    and every source in sources { source.is_sound(pedigree, tosses) }
    and total(sources, tosses) == matches(pedigree, sire, dam, tosses)
}

spec fn total(sources: [Source], tosses: Int) -> Int {
  sources.sum(source => source.contribution.scaled(tosses))
}

spec fn Source.is_sound(self, pedigree: Pedigree, tosses: Int) -> Bool {
  animal = pedigree.animals.get(@ancestor) else return false
  @contribution.halvings <= tosses
    and is_kinship(pedigree, animal.sire, animal.dam, @own_inbreeding)
}

// All the trails that end in the same two animals, and the chance that the genes took one of them.
type Bundle { count: Nat = Nat.zero(), chance: Fraction = Fraction.zero() }

// A bundle is filed under the later of its two animals, and then under the earlier. Only the claims
// use `tosses`, which is enough to follow the genes all the way back.
type Bundles { rows: List<Map<Id, Bundle>>, tosses: Size }
  claim every later, row in @rows { is_row(row, later, @tosses) }

spec fn is_row(row: Map<Id, Bundle>, later: Int, tosses: Int) -> Bool {
  every earlier, bundle in row {
    earlier <= later and bundle.chance.halvings + later + earlier < tosses
  }
}

// Returns them from the largest contribution down.
pub fn sources(kinships: Kinships, sire: Id, dam: Id) -> List<Source> {
  spec pedigree = kinships.pedigree
  require max(sire, dam) < kinships.pedigree.animals.size
  claim add_up(result, pedigree, sire, dam)

  spec tosses = sire + dam + 1
  var bundles = Bundles(kinships, sire, dam), found = List<Source>()
  while bundles.rows.pop() is some(row) {
    invariant found.all_distinct(source => source.ancestor)
    invariant every source in found {
      source.ancestor >= bundles.rows.size and source.is_sound(pedigree, tosses)
    }

    invariant total(found, tosses) + all_ways(pedigree, bundles.rows, tosses)
      == matches(pedigree, sire, dam, tosses)

    if bundles.pass_back(kinships, row) is some(source) { found.push(source) }
  }

  found.sort_with((a, b) => b.contribution.is_less_than(a.contribution))
  found
}

fn Bundles.new(kinships: Kinships, sire: Id, dam: Id) -> Bundles {
  spec pedigree = kinships.pedigree
  claim result.tosses == sire + dam + 1 and result.rows.size == max(sire, dam) + 1
  claim all_ways(pedigree, result.rows, result.tosses)
    == matches(pedigree, sire, dam, result.tosses)

  var bundles = Bundles {
    rows: List.filled(max(sire, dam) + 1, Map<Id, Bundle>()),
    tosses: sire + dam + 1,
  }

  proof empty_rows(pedigree, bundles.rows, bundles.tosses)
  bundles.add(kinships, sire, dam, Nat.from_u64(1), Fraction.one())
  bundles
}

// Moves the bundles of the row that was just taken off to its animal's parents. Returns the loops
// that meet in it.
fn Bundles.pass_back(edit self, kinships: Kinships, row: Map<Id, Bundle>) -> Source? {
  spec pedigree = kinships.pedigree
  proved require @rows.size < pedigree.animals.size and is_row(row, @rows.size, @tosses)
  claim @tosses == old @tosses and @rows.size == old @rows.size
  claim if result is some(found) {
    found.ancestor == @rows.size and found.is_sound(pedigree, @tosses)
  }

  claim all_ways(pedigree, @rows, @tosses) + share(result, @tosses)
    == all_ways(pedigree, old @rows, @tosses) + row_ways(pedigree, row, @rows.size, @tosses)

  later = @rows.size
  animal = kinships.pedigree.animals[later]
  var met: Source? = none
  for earlier, bundle in row {
    invariant @tosses == old @tosses and @rows.size == later
    invariant if met is some(found) {
      not _rest.has(later) and found.ancestor == later and found.is_sound(pedigree, @tosses)
    }

    invariant all_ways(pedigree, @rows, @tosses)
        + share(met, @tosses)
        + _rest.entry_list()
          .sum(entry => ways(pedigree, entry.value.chance, later, entry.key, @tosses))
      == all_ways(pedigree, old @rows, @tosses) + row_ways(pedigree, row, later, @tosses)

    if earlier == later {
      met = source_at(kinships, later, bundle)
    } else {
      proof splits(pedigree, bundle.chance, later, earlier, @tosses)
      @pass_to(kinships, animal.sire, earlier, bundle)
      @pass_to(kinships, animal.dam, earlier, bundle)
    }
  }

  met
}

fn Bundles.pass_to(edit self, kinships: Kinships, parent: Id?, earlier: Id, bundle: Bundle) {
  spec pedigree = kinships.pedigree
  spec later = (old @rows).size
  proved require is_before(parent, @rows.size)
    and earlier < @rows.size
    and bundle.chance.halvings + @rows.size + earlier < @tosses
  claim @tosses == old @tosses and @rows.size == old @rows.size
  claim all_ways(pedigree, @rows, @tosses)
    == all_ways(pedigree, old @rows, @tosses)
      + ways_by(pedigree, bundle.chance, later, parent, earlier, @tosses)

  known = parent else return
  if kinships.between(known, earlier).is_zero() { return }

  proof moves_tosses(pedigree, bundle.chance, known, earlier, later + earlier, @tosses - 1)
  @add(kinships, known, earlier, bundle.count, bundle.chance.halved())
}

fn Bundles.add(edit self, kinships: Kinships, a: Id, b: Id, count: Nat, chance: Fraction) {
  spec pedigree = kinships.pedigree
  proved require max(a, b) < @rows.size and chance.halvings + a + b < @tosses
  claim @tosses == old @tosses and @rows.size == old @rows.size
  claim all_ways(pedigree, @rows, @tosses)
    == all_ways(pedigree, old @rows, @tosses) + ways(pedigree, chance, a, b, @tosses)

  (later, earlier) = (max(a, b), min(a, b))
  edit next = @rows[later].get_or_insert(earlier, Bundle {})
  spec before = next.chance
  next.count = next.count.add(count)
  next.chance = next.chance.plus(chance)
  proof is_symmetric(pedigree, a, b, a + b + 1)
  prove ways(pedigree, next.chance, later, earlier, old @tosses)
    == ways(pedigree, before, later, earlier, old @tosses)
      + ways(pedigree, chance, a, b, old @tosses)
  prove row_ways(pedigree, @rows[later], later, @tosses)
    == row_ways(pedigree, (old @rows)[later], later, @tosses)
      + ways(pedigree, chance, a, b, @tosses)
  proof one_row_differs(pedigree, old @rows, @rows, later, @tosses)
}

fn source_at(kinships: Kinships, ancestor: Id, bundle: Bundle) -> Source {
  spec pedigree = kinships.pedigree
  claim result.ancestor == ancestor
  claim every tosses: Size {
    if bundle.chance.halvings + 2 * ancestor < tosses {
      result.is_sound(pedigree, tosses)
        and result.contribution.scaled(tosses)
          == ways(pedigree, bundle.chance, ancestor, ancestor, tosses)
    }
  }

  Source {
    ancestor,
    loop_count: bundle.count,
    contribution: bundle.chance.times(kinships.between(ancestor, ancestor)),
    own_inbreeding: kinships.inbreeding(ancestor),
  }
}
