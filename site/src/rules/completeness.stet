// How much of an animal's ancestry is known. A repeated ancestor counts once for each place that it
// fills, and an unknown parent leaves every place behind it empty.
import ./herd { Role }
import ./pedigree { Id, Pedigree }

// The places in one generation, with each sire before his mate.
pub data Generation { places: List<Id?> }

pub fn Generation.known(self) -> Int { @places.count(place => place is not none) }

// The generations begin with the parents.
pub data Completeness { generations: List<Generation> } where generations.size > 0

pub fn Completeness.new(pedigree: Pedigree, subject: Id, depth: Int) -> Completeness {
  require depth > 0

  var generations = List<Generation>(), places: List<Id?> = [subject]
  for _ in 0..depth {
    places = places.flat_map(place => Role.all.map(role => parent_of(pedigree, place, role)))
    generations.push(Generation { places })
  }

  Completeness { generations }
}

fn parent_of(pedigree: Pedigree, place: Id?, role: Role) -> Id? {
  pedigree.animals[try place].parent(role)
}

pub fn Completeness.total(self) -> Int { @generations.sum(generation => generation.places.size) }

pub fn Completeness.unknown(self) -> Int {
  @total() - @generations.sum(generation => generation.known())
}

// It's only 0 if nothing is unknown, and only 100 if everything is.
pub fn Completeness.percent_unknown(self) -> Int {
  rounded = (200 * @unknown() / @total() + 1) / 2
  if 0 < @unknown() < @total() { rounded.clamp(1, 99) } else { rounded }
}

// A known animal's unknown parent. The subject's parents are generation 1.
pub data Gap { child: Id, role: Role, generation: Int }

// Returns the nearest first, since they could change the coefficient most.
pub fn gaps(pedigree: Pedigree, subject: Id) -> List<Gap> {
  var found = List<Gap>(), seen = Set<Id>(), queue = Deque<(Id, Int)>()
  queue.push_back((subject, 1))
  while queue.pop_front() is some((child, generation)) {
    for role in Role.all {
      if pedigree.animals[child].parent(role) is some(parent) {
        if seen.add(parent) { queue.push_back((parent, generation + 1)) }
      } else {
        found.push(Gap { child, role, generation })
      }
    }
  }

  found
}
