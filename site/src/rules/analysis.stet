// Everything that's worked out about one animal's inbreeding.
import big { Nat }
import ./herd { Herd }
import ./kinship { Kinships, is_kinship }
import ./loops { Breakdown, Loop, take_apart }
import ./pedigree { Id, Pedigree, ancestry }
import ./sources { Source, add_up, sources }

pub const most_listed_loops = 1000

// Time and memory grow with the square of the animals, and the fractions grow with the generations.
// Far past these limits a browser would hang, and hang again on the saved text after a reload.
pub const most_animals = 2500
pub const most_generations = 100

pub type Analysis {
  pub readonly pedigree: Pedigree,
  pub readonly subject: Id,
  pub readonly breakdown: Breakdown = Breakdown {},
  pub readonly sources: List<Source> = [],
}
  claim @subject < @pedigree.animals.size
  claim is_kinship(
    @pedigree,
    @pedigree.animals[@subject].sire,
    @pedigree.animals[@subject].dam,
    @breakdown.coefficient,
  )
  claim match (@pedigree.animals[@subject].sire, @pedigree.animals[@subject].dam) {
    (some(sire), some(dam)) =>
      @breakdown.adds_up(@pedigree, sire, dam) and @breakdown.has_each_once(@pedigree, sire, dam)
    else => @breakdown.coefficient.is_zero() and @breakdown.loops.is_empty()
  }
  claim match (@pedigree.animals[@subject].sire, @pedigree.animals[@subject].dam) {
    (some(sire), some(dam)) => add_up(@sources, @pedigree, sire, dam)
    else => @sources.is_empty()
  }
  claim @breakdown.loops.size == most_listed_loops or @breakdown.unlisted.is_zero()

// Returns none if the animal's pedigree is too large.
pub fn analyze(herd: Herd, name: Str) -> Analysis? {
  claim if result is some(found) {
    found.pedigree.follows(herd) and found.name(found.subject) == name
  }

  // An accepted herd meets this condition, so each of its loops is listed once.
  claim if result is some(found) and herd.keeps_roles_apart() {
    found.pedigree.has_distinct_mates()
  }

  :sound(pedigree) = ancestry(herd, [name]) else panic("a herd with a circle is never accepted")
  subject = pedigree.find(name) else panic("an animal is in its own pedigree")
  if pedigree.animals.size > most_animals or pedigree.depths()[subject] > most_generations {
    return none
  }

  animal = pedigree.animals[subject]
  (some(sire), some(dam)) = (animal.sire, animal.dam) else return Analysis { pedigree, subject }

  kinships = Kinships(pedigree)
  Analysis {
    pedigree,
    subject,
    breakdown: take_apart(kinships, sire, dam, most_listed_loops),
    sources: sources(kinships, sire, dam),
  }
}

pub fn Analysis.name(self, id: Id) -> Str { @pedigree.animals[id].name }

pub fn Analysis.names(self, ids: [Id]) -> List<Text> {
  ids.map(id => copy @pedigree.animals[id].name)
}

// This includes the loops that aren't listed.
pub fn Analysis.loop_count(self) -> Nat {
  var count = Nat.zero()
  for source in @sources { count = count.add(source.loop_count) }
  count
}

pub fn Analysis.source(self, ancestor: Id) -> Source? {
  @sources.first_where(source => source.ancestor == ancestor)
}

pub fn Analysis.loop_along(self, names: [Text]) -> Loop? {
  @breakdown.loops.first_where(found => @names(found.path()) == names)
}
