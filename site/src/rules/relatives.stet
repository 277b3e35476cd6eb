// The kinship of a few animals with many. A plan's animals may together have far more ancestors
// than one pedigree can, so there's no room for kinship.stet's table of every two.
//
// This is Colleau's method. An animal's kinship with another is the mean of its kinships with the
// other's parents. If the other is the animal itself or its ancestor, there's a surplus too, in
// proportion to the share of its genes that came that way.
import ./fraction { Fraction }
import ./pedigree { Id, Pedigree }

// Returns a row for each of `few`, with its kinship to each of `many`.
pub fn kinships(pedigree: Pedigree, few: [Id], many: [Id]) -> List<List<Fraction>> {
  surpluses = surpluses_in(pedigree, pedigree.with_ancestors(few))
  few.map(animal => row(pedigree, surpluses, animal, many))
}

// An animal's surplus is its kinship with itself, less the mean of those with its parents. That
// only depends on how inbred the parents are.
fn surpluses_in(pedigree: Pedigree, family: [Id]) -> Map<Id, Fraction> {
  var matings = Map<Id, List<(Id, Id)>>()
  for calf in family {
    animal = pedigree.animals[calf]
    (some(sire), some(dam)) = (animal.sire, animal.dam) else continue
    matings.get_or_insert(sire, []).push((dam, calf))
  }

  var surpluses = Map<Id, Fraction>()
  var inbreeding = List.filled(pedigree.animals.size, Fraction.zero())
  for id in family {
    animal = pedigree.animals[id]
    surpluses[id] = surplus_from(animal.sire, inbreeding).plus(surplus_from(animal.dam, inbreeding))

    // One row gives the inbreeding of all of a sire's calves, which come later than he does.
    his = matings.get(id) else continue
    for at, figure in row(pedigree, surpluses, id, his.map(((dam, _)) => dam)) {
      inbreeding[his[at].1] = figure
    }
  }

  surpluses
}

fn surplus_from(parent: Id?, inbreeding: [Fraction]) -> Fraction {
  known = parent else return Fraction.one().halved(times: 2)
  inbreeding[known].complement().halved(times: 3)
}

// It needs the surpluses of the animal and its ancestors, but not those of the others.
fn row(
  pedigree: Pedigree,
  surpluses: Map<Id, Fraction>,
  animal: Id,
  others: [Id],
) -> List<Fraction> {
  family = pedigree.with_ancestors([animal] + others)
  shares = shares_of(pedigree, animal, family)
  var found = Map<Id, Fraction>()
  for id in family {
    other = pedigree.animals[id]
    by_parents = match (other.sire, other.dam) {
      (some(sire), some(dam)) => found[sire].plus(found[dam]).halved()
      (some(parent), none) | (none, some(parent)) => found[parent].halved()
      (none, none) => Fraction.zero()
    }

    found[id] = if shares.get(id) is some(share) {
      by_parents.plus(share.times(surpluses[id]))
    } else {
      by_parents
    }
  }

  others.map(id => copy found[id])
}

// The chance that one of the animal's genes came through each of its ancestors, who are among
// `family`.
fn shares_of(pedigree: Pedigree, animal: Id, family: [Id]) -> Map<Id, Fraction> {
  var shares = Map<Id, Fraction>()
  shares[animal] = Fraction.one()
  for id in reverse family {
    half = shares.get(id)?.halved() else continue
    for parent in pedigree.animals[id].known_parents() {
      shares[parent] = shares.get(parent)?.plus(half) else half
    }
  }

  shares
}
