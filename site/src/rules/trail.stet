// Two lines of descent, followed back from a sire and a dam until they meet.
import big { power }
import ./fraction { Fraction }
import ./herd { Role }
import ./kinship { Kinships, matches }
import ./pedigree { Id, Pedigree }

pub data Trail { by_sire: List<Id>, by_dam: List<Id> } where by_sire.size > 0 and by_dam.size > 0

pub fn Trail.sire_end(self) -> Id { @by_sire[@by_sire.size - 1] }
pub fn Trail.dam_end(self) -> Id { @by_dam[@by_dam.size - 1] }
pub fn Trail.has_met(self) -> Bool { @sire_end() == @dam_end() }
pub fn Trail.steps(self) -> Int { @by_sire.size + @by_dam.size - 2 }

// Both lines go from child to parent, and they share no animal unless it's the last of each.
pub spec fn Trail.runs_from(self, pedigree: Pedigree, sire: Id, dam: Id) -> Bool {
  @by_sire[0] == sire
    and pedigree.is_line(@by_sire)
    and @by_dam[0] == dam
    and pedigree.is_line(@by_dam)
    and every i, a in @by_sire {
      every j, b in @by_dam { a != b or (i == @by_sire.size - 1 and j == @by_dam.size - 1) }
    }
}

// What the search keeps true of each trail. Both ends are earlier than every animal that's been
// passed, which is why one line can never run into the middle of the other.
pub spec fn Trail.is_sound(self, pedigree: Pedigree, sire: Id, dam: Id) -> Bool {
  latest = max(@sire_end(), @dam_end())
  @runs_from(pedigree, sire, dam)
    and latest < pedigree.animals.size
    and @steps() + @sire_end() + @dam_end() <= sire + dam
    and every i in 0..@by_sire.size - 1 { @by_sire[i] > latest }
    and every j in 0..@by_dam.size - 1 { @by_dam[j] > latest }
}

// How many falls of the coins take the two genes along this trail, and on to the same copy.
pub spec fn Trail.ways(self, pedigree: Pedigree, tosses: Int) -> Int {
  matches(pedigree, @sire_end(), @dam_end(), tosses - @steps())
}

// Steps from the later of the two ends to one of its parents, if that's known.
fn Trail.step(self, pedigree: Pedigree, role: Role) -> Trail? {
  proved require @is_sound(pedigree, @by_sire[0], @by_dam[0]) and not @has_met()
  claim if result is some(next) { next.is_sound(pedigree, @by_sire[0], @by_dam[0]) }

  parent = try pedigree.animals[max(@sire_end(), @dam_end())].parent(role)
  var next = self
  if @sire_end() > @dam_end() { next.by_sire.push(parent) } else { next.by_dam.push(parent) }
  next
}

// The ways that this trail can go on. Between them they have all of its chance.
pub fn Trail.branches(self, pedigree: Pedigree) -> List<Trail> {
  spec sire = @by_sire[0]
  spec dam = @by_dam[0]
  proved require @is_sound(pedigree, sire, dam) and not @has_met()
  claim every branch in result { branch.is_sound(pedigree, sire, dam) }
  claim result.sum(branch => branch.ways(pedigree, sire + dam + 1))
    == @ways(pedigree, sire + dam + 1)

  var branches = List<Trail>()
  if @step(pedigree, :sire) is some(next) { branches.push(next) }
  if @step(pedigree, :dam) is some(next) { branches.push(next) }
  branches
}

// The chance that the two genes come down this trail from the same copy.
pub fn Trail.chance(self, kinships: Kinships) -> Fraction {
  spec tosses = @by_sire[0] + @by_dam[0] + 1
  proved require @is_sound(kinships.pedigree, @by_sire[0], @by_dam[0])
  claim result.halvings <= tosses and result.scaled(tosses) == @ways(kinships.pedigree, tosses)

  kinships.between(@sire_end(), @dam_end()).halved(times: @steps())
}

// Wright's formula for lines that have met: (1/2)^n × (1 + F), where n counts the animals on them
// and F is the common ancestor's own inbreeding. It's scaled by 2^tosses.
pub spec fn Trail.by_wright(self, pedigree: Pedigree, tosses: Int) -> Int {
  ancestor = pedigree.animals.get(@sire_end()) else return 0
  left = tosses - (@by_sire.size + @by_dam.size - 1)
  power(2, left) + matches(pedigree, ancestor.sire, ancestor.dam, left)
}
