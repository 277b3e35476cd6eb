// Takes an inbreeding coefficient apart into the loops that produce it.
import ./distances { Distances }
import ./fraction { Fraction }
import ./kinship { Kinships, is_kinship, matches }
import ./pedigree { Id, Pedigree }
import ./trail { Trail, has_a_chance }

// A trail whose lines have met, and what it adds to the coefficient.
pub data Loop { trail: Trail, contribution: Fraction }

pub fn Loop.ancestor(self) -> Id { @trail.sire_end() }

// The animals from the sire round to the dam.
pub fn Loop.path(self) -> List<Id> { @trail.by_sire + @trail.by_dam.reversed()[1..] }

spec fn Loop.is_right(self, pedigree: Pedigree, sire: Id, dam: Id) -> Bool {
  tosses = sire + dam + 1
  @trail.is_loop(pedigree, sire, dam)
    and @contribution.halvings <= tosses
    and @contribution.scaled(tosses) == @trail.by_wright(pedigree, tosses)
}

// A deep pedigree can have billions of loops, so those past a limit are added up as `unlisted`.
pub data Breakdown {
  coefficient: Fraction = Fraction.zero(),
  loops: List<Loop> = [],
  unlisted: Fraction = Fraction.zero(),
}

// Each loop is real and has Wright's contribution, and together they make the coefficient.
pub spec fn Breakdown.adds_up(self, pedigree: Pedigree, sire: Id, dam: Id) -> Bool {
  tosses = sire + dam + 1
  listed = @loops.sum(found => found.contribution.scaled(tosses))
  every found in @loops { found.is_right(pedigree, sire, dam) }
    and @unlisted.halvings <= tosses
    and listed + @unlisted.scaled(tosses) == @coefficient.scaled(tosses)
}

// No loop is listed twice, and none is left out unless there's a remainder to show for it.
pub spec fn Breakdown.has_each_once(self, pedigree: Pedigree, sire: Id, dam: Id) -> Bool {
  every whole: Trail {
    if pedigree.has_distinct_mates() and whole.is_loop(pedigree, sire, dam) {
      times_listed(@loops, whole) == 1
        or (times_listed(@loops, whole) == 0 and not @unlisted.is_zero())
    }
  }
}

spec fn times_listed(loops: [Loop], whole: Trail) -> Int {
  loops.count(found => found.trail == whole)
}

// Lists the loops through a sire and a dam, from the largest contribution down.
pub fn take_apart(kinships: Kinships, sire: Id, dam: Id, limit: Size) -> Breakdown {
  require max(sire, dam) < kinships.pedigree.animals.size
  claim is_kinship(kinships.pedigree, sire, dam, result.coefficient)
  claim result.adds_up(kinships.pedigree, sire, dam)
  claim result.has_each_once(kinships.pedigree, sire, dam)

  // Nothing is left unexplained while there's room in the list.
  claim result.loops.size == limit or result.unlisted.is_zero()

  var (loops, unfinished) = search(kinships, sire, dam, limit)
  proof remainder_shows(kinships.pedigree, sire, dam, unfinished)
  loops.sort_with((a, b) => is_listed_before(a, b))
  Breakdown {
    coefficient: kinships.between(sire, dam),
    loops,
    unlisted: total_chance(kinships, unfinished, sire, dam),
  }
}

fn is_listed_before(a: Loop, b: Loop) -> Bool {
  if a.contribution != b.contribution { return b.contribution.is_less_than(a.contribution) }
  (a.ancestor(), a.path()) < (b.ancestor(), b.path())
}

// Finds the shortest loops, and returns them with the trails that lead to all the others.
fn search(kinships: Kinships, sire: Id, dam: Id, limit: Size) -> (List<Loop>, List<Trail>) {
  spec pedigree = kinships.pedigree
  proved require max(sire, dam) < pedigree.animals.size
  claim accounts_for(pedigree, sire, dam, result.0, result.1)
  claim covers(pedigree, sire, dam, result.0, result.1)
  claim result.0.size == limit or result.1.is_empty()

  distances = Distances(kinships.pedigree)
  var loops = List<Loop>(), waiting = Heap<Trail>()
  waiting.push(Trail { by_sire: [sire], by_dam: [dam] }, (a, b) => is_sooner(distances, a, b))
  while loops.size < limit {
    // No part of the coefficient is ever lost or counted twice.
    invariant loops.size <= limit and accounts_for(pedigree, sire, dam, loops, waiting.items())

    // Nor is any loop.
    invariant covers(pedigree, sire, dam, loops, waiting.items())

    spec before = waiting.items()
    trail = take_soonest(edit waiting, distances) else break
    spec others = waiting.items()
    proof order_is_ignored(pedigree, sire, dam, loops, before, others + [trail])
    prove trail.is_sound(pedigree, sire, dam)
    prove every other in others { other.is_sound(pedigree, sire, dam) }
    if trail.has_met() {
      loops.push(finish(kinships, trail))

      // The loop stands in for its trail.
      prove accounts_for(pedigree, sire, dam, loops, others)
      prove covers(pedigree, sire, dam, loops, others)
    } else {
      branches = onward(kinships, trail)

      // The branches stand in for their trail.
      prove covers(pedigree, sire, dam, loops, others + branches)
      prove accounts_for(pedigree, sire, dam, loops, others + branches)
      add_all(edit waiting, branches, distances)
      proof order_is_ignored(pedigree, sire, dam, loops, others + branches, waiting.items())
    }
  }

  (loops, waiting.into_list())
}

fn finish(kinships: Kinships, trail: Trail) -> Loop {
  spec pedigree = kinships.pedigree
  spec sire = trail.by_sire[0]
  spec dam = trail.by_dam[0]
  proved require trail.is_sound(pedigree, sire, dam) and trail.has_met()
  claim result.is_right(pedigree, sire, dam)
  claim result.contribution.scaled(sire + dam + 1) == trail.ways(pedigree, sire + dam + 1)
  claim every whole: Trail {
    if whole.is_loop(pedigree, sire, dam) { (result.trail == whole) == trail.leads_to(whole) }
  }

  Loop { trail, contribution: trail.chance(kinships) }
}

// A trail's branches, or none if it's a dead end. That loses no chance, and no loop.
fn onward(kinships: Kinships, trail: Trail) -> List<Trail> {
  spec pedigree = kinships.pedigree
  spec sire = trail.by_sire[0]
  spec dam = trail.by_dam[0]
  proved require trail.is_sound(pedigree, sire, dam) and not trail.has_met()
  claim every branch in result { branch.is_sound(pedigree, sire, dam) }
  claim result.sum(branch => branch.ways(pedigree, sire + dam + 1))
    == trail.ways(pedigree, sire + dam + 1)
  claim every whole: Trail {
    if pedigree.has_distinct_mates() and whole.is_loop(pedigree, sire, dam) {
      result.count(branch => branch.leads_to(whole)) == Int(trail.leads_to(whole))
    }
  } by {
    has_a_chance(pedigree, sire, dam, trail, whole)
  }

  if trail.chance(kinships).is_zero() { [] } else { trail.branches(kinships.pedigree) }
}

spec fn accounts_for(
  pedigree: Pedigree,
  sire: Id,
  dam: Id,
  loops: [Loop],
  waiting: [Trail],
) -> Bool {
  tosses = sire + dam + 1
  every found in loops { found.is_right(pedigree, sire, dam) }
    and every trail in waiting { trail.is_sound(pedigree, sire, dam) }
    and loops.sum(found => found.contribution.scaled(tosses))
        + waiting.sum(trail => trail.ways(pedigree, tosses))
      == matches(pedigree, sire, dam, tosses)
}

// Each loop in the pedigree is either listed or ahead of a waiting trail, and only once.
spec fn covers(pedigree: Pedigree, sire: Id, dam: Id, loops: [Loop], waiting: [Trail]) -> Bool {
  every whole: Trail {
    if pedigree.has_distinct_mates() and whole.is_loop(pedigree, sire, dam) {
      times_listed(loops, whole) + waiting.count(trail => trail.leads_to(whole)) == 1
    }
  }
}

proof fn order_is_ignored(
  pedigree: Pedigree,
  sire: Id,
  dam: Id,
  loops: [Loop],
  before: [Trail],
  after: [Trail],
) {
  require is_permutation(after, before)
  require accounts_for(pedigree, sire, dam, loops, before)
    and covers(pedigree, sire, dam, loops, before)
  claim accounts_for(pedigree, sire, dam, loops, after)
  claim covers(pedigree, sire, dam, loops, after)
}

proof fn remainder_shows(pedigree: Pedigree, sire: Id, dam: Id, waiting: [Trail]) {
  require every trail in waiting { trail.is_sound(pedigree, sire, dam) }
  claim every whole: Trail {
    if whole.is_loop(pedigree, sire, dam) and waiting.count(trail => trail.leads_to(whole)) > 0 {
      waiting.sum(trail => trail.ways(pedigree, sire + dam + 1)) > 0
    }
  } by {
    if waiting.first_where(trail => trail.leads_to(whole)) is some(ahead) {
      has_a_chance(pedigree, sire, dam, ahead, whole)
    }
  }
}

fn take_soonest(edit waiting: Heap<Trail>, distances: Distances) -> Trail? {
  claim if result is some(trail) {
    is_permutation(waiting.items() + [trail], old waiting.items())
  } else {
    waiting.items().is_empty() and (old waiting.items()).is_empty()
  }

  waiting.pop((a, b) => is_sooner(distances, a, b))
}

fn add_all(edit waiting: Heap<Trail>, trails: [Trail], distances: Distances) {
  claim is_permutation(waiting.items(), old waiting.items() + trails)

  for at, trail in trails {
    invariant is_permutation(waiting.items(), old waiting.items() + trails[..at])

    waiting.push(trail, (a, b) => is_sooner(distances, a, b))
  }
}

fn is_sooner(distances: Distances, a: Trail, b: Trail) -> Bool {
  rank(distances, a) < rank(distances, b)
}

// Trails are tried by the shortest loop that they lead to. In a tie the one that has gone furthest
// is first, so that loops get finished. A dead end comes before them all, to be thrown away.
fn rank(distances: Distances, trail: Trail) -> (Int, Int) {
  left = distances.between(trail.sire_end(), trail.dam_end()) else return (-1, 0)
  (trail.steps() + left, left)
}

fn total_chance(kinships: Kinships, trails: [Trail], sire: Id, dam: Id) -> Fraction {
  spec tosses = sire + dam + 1
  proved require every trail in trails { trail.is_sound(kinships.pedigree, sire, dam) }
  claim result.halvings <= tosses
  claim result.scaled(tosses) == trails.sum(trail => trail.ways(kinships.pedigree, tosses))
  claim if trails.is_empty() { result.is_zero() }

  var total = Fraction.zero()
  for at, trail in trails {
    invariant total.halvings <= tosses and (at > 0 or total.is_zero())
    invariant total.scaled(tosses) == trails[..at].sum(done => done.ways(kinships.pedigree, tosses))

    total = total.plus(trail.chance(kinships))
  }

  total
}
