// Two lines of descent, followed back from a sire and a dam until they meet.
import big { power }
import ./fraction { Fraction }
import ./herd { Role }
import ./kinship { Kinships, matches }
import ./pedigree { Id, Pedigree, nobody_is_their_own_ancestor }

pub data Trail { by_sire: List<Id>, by_dam: List<Id> } where by_sire.size > 0 and by_dam.size > 0

pub fn Trail.sire_end(self) -> Id { @by_sire[@by_sire.size - 1] }
pub fn Trail.dam_end(self) -> Id { @by_dam[@by_dam.size - 1] }
pub fn Trail.has_met(self) -> Bool { @sire_end() == @dam_end() }
pub fn Trail.steps(self) -> Int { @by_sire.size + @by_dam.size - 2 }

// Both lines go from child to parent, and they share no animal unless it's the last of each.
pub spec fn Trail.runs_from(self, pedigree: Pedigree, sire: Id, dam: Id) -> Bool {
  @by_sire[0] == sire
    and pedigree.is_line(@by_sire)
    and @by_dam[0] == dam
    and pedigree.is_line(@by_dam)
    and every i, a in @by_sire {
      every j, b in @by_dam { a != b or (i == @by_sire.size - 1 and j == @by_dam.size - 1) }
    }
}

// This is the definition of a loop through a sire and a dam.
pub spec fn Trail.is_loop(self, pedigree: Pedigree, sire: Id, dam: Id) -> Bool {
  @runs_from(pedigree, sire, dam) and @has_met()
}

pub spec fn Trail.leads_to(self, whole: Trail) -> Bool {
  is_start(@by_sire, whole.by_sire) and is_start(@by_dam, whole.by_dam)
}

spec fn is_start(part: [Id], line: [Id]) -> Bool {
  part.size <= line.size and every at in 0..part.size { part[at] == line[at] }
}

// What the search keeps true of each trail. Both ends are earlier than every animal that's been
// passed, which is why one line can never run into the middle of the other.
pub spec fn Trail.is_sound(self, pedigree: Pedigree, sire: Id, dam: Id) -> Bool {
  latest = max(@sire_end(), @dam_end())
  @runs_from(pedigree, sire, dam)
    and latest < pedigree.animals.size
    and @steps() + @sire_end() + @dam_end() <= sire + dam
    and every i in 0..@by_sire.size - 1 { @by_sire[i] > latest }
    and every j in 0..@by_dam.size - 1 { @by_dam[j] > latest }
}

// How many falls of the coins take the two genes along this trail, and on to the same copy.
pub spec fn Trail.ways(self, pedigree: Pedigree, tosses: Int) -> Int {
  matches(pedigree, @sire_end(), @dam_end(), tosses - @steps())
}

// Steps from the later of the two ends to one of its parents, if that's known.
fn Trail.step(self, pedigree: Pedigree, role: Role) -> Trail? {
  proved require @is_sound(pedigree, @by_sire[0], @by_dam[0]) and not @has_met()
  claim if result is some(next) { next.is_sound(pedigree, @by_sire[0], @by_dam[0]) }

  parent = try pedigree.animals[max(@sire_end(), @dam_end())].parent(role)
  var next = self
  if @sire_end() > @dam_end() { next.by_sire.push(parent) } else { next.by_dam.push(parent) }
  next
}

// The ways that this trail can go on. Between them they have all of its chance.
pub fn Trail.branches(self, pedigree: Pedigree) -> List<Trail> {
  spec sire = @by_sire[0]
  spec dam = @by_dam[0]
  proved require @is_sound(pedigree, sire, dam) and not @has_met()
  claim every branch in result { branch.is_sound(pedigree, sire, dam) }
  claim result.sum(branch => branch.ways(pedigree, sire + dam + 1))
    == @ways(pedigree, sire + dam + 1)

  // Each loop that lies ahead is down just one of them.
  claim every whole: Trail {
    if pedigree.has_distinct_mates() and whole.is_loop(pedigree, sire, dam) {
      result.count(branch => branch.leads_to(whole)) == Int(@leads_to(whole))
    }
  } by {
    if @leads_to(whole) { later_end_goes_on(pedigree, self, whole) }
  }

  var branches = List<Trail>()
  if @step(pedigree, :sire) is some(next) { branches.push(next) }
  if @step(pedigree, :dam) is some(next) { branches.push(next) }
  branches
}

// The chance that the two genes come down this trail from the same copy.
pub fn Trail.chance(self, kinships: Kinships) -> Fraction {
  spec tosses = @by_sire[0] + @by_dam[0] + 1
  proved require @is_sound(kinships.pedigree, @by_sire[0], @by_dam[0])
  claim result.halvings <= tosses and result.scaled(tosses) == @ways(kinships.pedigree, tosses)

  kinships.between(@sire_end(), @dam_end()).halved(times: @steps())
}

// Wright's formula for lines that have met: (1/2)^n × (1 + F), where n counts the animals on them
// and F is the common ancestor's own inbreeding. It's scaled by 2^tosses.
pub spec fn Trail.by_wright(self, pedigree: Pedigree, tosses: Int) -> Int {
  ancestor = pedigree.animals.get(@sire_end()) else return 0
  left = tosses - (@by_sire.size + @by_dam.size - 1)
  power(2, left) + matches(pedigree, ancestor.sire, ancestor.dam, left)
}

// A loop can't turn at the later of a trail's two ends, since the other line is already past it.
proof fn later_end_goes_on(pedigree: Pedigree, trail: Trail, whole: Trail) {
  require whole.is_loop(pedigree, trail.by_sire[0], trail.by_dam[0]) and trail.leads_to(whole)
  claim if trail.sire_end() > trail.dam_end() {
    trail.by_sire.size < whole.by_sire.size
      and pedigree.is_child(trail.sire_end(), whole.by_sire[trail.by_sire.size])
  }

  claim if trail.dam_end() > trail.sire_end() {
    trail.by_dam.size < whole.by_dam.size
      and pedigree.is_child(trail.dam_end(), whole.by_dam[trail.by_dam.size])
  }

  nobody_is_their_own_ancestor(pedigree, whole.by_sire[trail.by_sire.size - 1..])
  nobody_is_their_own_ancestor(pedigree, whole.by_dam[trail.by_dam.size - 1..])
}

// So no loop is lost when a trail with no chance is thrown away.
pub proof fn has_a_chance(pedigree: Pedigree, sire: Id, dam: Id, trail: Trail, whole: Trail) {
  require whole.is_loop(pedigree, sire, dam) and trail.is_sound(pedigree, sire, dam)
  claim if trail.leads_to(whole) { trail.ways(pedigree, sire + dam + 1) > 0 }

  if not trail.leads_to(whole) { return }
  are_related(
    pedigree,
    whole,
    trail.by_sire.size - 1,
    trail.by_dam.size - 1,
    sire + dam + 1 - trail.steps(),
  )
}

proof fn are_related(pedigree: Pedigree, whole: Trail, i: Size, j: Size, tosses: Int) {
  require pedigree.is_line(whole.by_sire) and pedigree.is_line(whole.by_dam) and whole.has_met()
  require i < whole.by_sire.size and j < whole.by_dam.size

  spec a = whole.by_sire[i]
  spec b = whole.by_dam[j]

  require max(a, b) < pedigree.animals.size and tosses > a + b
  decreases tosses

  claim matches(pedigree, a, b, tosses) > 0

  if a > b {
    nobody_is_their_own_ancestor(pedigree, whole.by_dam[j..])
    are_related(pedigree, whole, i + 1, j, tosses - 1)
  } else if b > a {
    nobody_is_their_own_ancestor(pedigree, whole.by_sire[i..])
    are_related(pedigree, whole, i, j + 1, tosses - 1)
  }
}
