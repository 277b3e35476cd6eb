// Adds up the loops by their common ancestor without listing them, so it covers any number.
import big { Nat }
import ./fraction { Fraction }
import ./kinship { Kinships }
import ./pedigree { Id }

// A common ancestor, and what all the loops that meet in it add to the coefficient.
pub data Source {
  key ancestor: Id,
  loop_count: Nat,
  contribution: Fraction,
  own_inbreeding: Fraction,
}

// All the trails that end in the same two animals, and the chance that the genes took one of them.
type Bundle { count: Nat = Nat.zero(), chance: Fraction = Fraction.zero() }

// Returns them from the largest contribution down.
pub fn sources(kinships: Kinships, sire: Id, dam: Id) -> List<Source> {
  // A bundle is filed under the later of its two animals, and then under the earlier.
  var bundles = List.filled(max(sire, dam) + 1, Map<Id, Bundle>())
  bundles[max(sire, dam)][min(sire, dam)] = Bundle {
    count: Nat.from_u64(1),
    chance: Fraction.one(),
  }

  var found = List<Source>()
  while bundles.pop() is some(row) {
    later = bundles.size
    for earlier, bundle in row {
      if earlier == later {
        found.push(source(kinships, later, bundle))
        continue
      }

      for parent in kinships.pedigree.animals[later].known_parents() {
        if kinships.between(parent, earlier).is_zero() { continue }
        edit next = bundles[max(parent, earlier)].get_or_insert(min(parent, earlier), Bundle {})
        next.count = next.count.add(bundle.count)
        next.chance = next.chance.plus(bundle.chance.halved())
      }
    }
  }

  found.sort_with((a, b) => b.contribution.is_less_than(a.contribution))
  found
}

fn source(kinships: Kinships, ancestor: Id, bundle: Bundle) -> Source {
  Source {
    ancestor,
    loop_count: bundle.count,
    contribution: bundle.chance.times(kinships.between(ancestor, ancestor)),
    own_inbreeding: kinships.inbreeding(ancestor),
  }
}
