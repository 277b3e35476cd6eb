// A pedigree that could be true, since every animal comes after its parents.
import ./herd { Herd, Role }

// An animal's position in its pedigree.
pub type Id = Size

pub data Animal { name: Text, sire: Id?, dam: Id? }

pub fn Animal.parent(self, role: Role) -> Id? {
  match role {
    :sire => @sire
    :dam => @dam
  }
}

pub fn Animal.known_parents(self) -> List<Id> { Role.all.filter_map(role => @parent(role)) }

pub type Pedigree { pub readonly animals: List<Animal> = [], ids: Map<Text, Id> = Map() }
  claim every id, animal in @animals { is_before(animal.sire, id) and is_before(animal.dam, id) }
  // A name stands for one animal, however often it was written.
  claim every id, animal in @animals { @ids.get(animal.name) == id }
  claim every name, id in @ids { id < @animals.size and @animals[id].name == name }

pub fn is_before(parent: Id?, id: Int) -> Bool {
  if parent is some(known) { known < id } else { true }
}

pub fn Pedigree.find(self, name: Str) -> Id? { @ids.get(name) }

// How many generations each animal's longest line of ancestors has.
pub fn Pedigree.depths(self) -> List<Int> {
  var depths = List<Int>()
  for animal in @animals {
    depths.push(animal.known_parents().map(parent => depths[parent] + 1).max() else 0)
  }

  depths
}

// These animals and all their ancestors, each once and after its parents.
pub fn Pedigree.with_ancestors(self, ids: [Id]) -> List<Id> {
  var seen = Set<Id>(), found = List<Id>(), waiting: List<Id> = ids
  while waiting.pop() is some(id) {
    if not seen.add(id) { continue }
    found.push(id)
    waiting.extend(@animals[id].known_parents())
  }

  found.sorted()
}

pub spec fn Pedigree.is_child(self, child: Id, parent: Id) -> Bool {
  child < @animals.size and (@animals[child].sire == parent or @animals[child].dam == parent)
}

// Whether each animal in the line is followed by one of its parents.
pub spec fn Pedigree.is_line(self, line: [Id]) -> Bool {
  every at in 1..line.size { @is_child(line[at - 1], line[at]) }
}

pub proof fn nobody_is_their_own_ancestor(pedigree: Pedigree, line: [Id]) {
  require pedigree.is_line(line)
  claim every at in 1..line.size { line[at] < line[0] }
}

// Whether nobody has one animal for both its sire and its dam.
pub spec fn Pedigree.has_distinct_mates(self) -> Bool {
  every animal in @animals { animal.sire is none or animal.sire != animal.dam }
}

// Whether every animal has just the parents that the herd gives it, known or unknown.
pub spec fn Pedigree.follows(self, herd: Herd) -> Bool {
  every animal in @animals {
    is_named(@animals, animal.sire, herd.parent(animal.name, :sire))
      and is_named(@animals, animal.dam, herd.parent(animal.name, :dam))
  }
}

spec fn is_named(animals: [Animal], id: Id?, name: Text?) -> Bool {
  if id is some(known) {
    known < animals.size and name == animals[known].name
  } else {
    name is none
  }
}

// Each animal is a child of the next, and the last is the first again.
pub data Circle { names: List<Text> }

pub type Ancestry = sound(Pedigree) | circular(Circle)

spec fn is_descent(herd: Herd, names: [Text]) -> Bool {
  every at in 1..names.size { herd.is_child(names[at - 1], names[at]) }
}

// Gathers these animals and all their ancestors, unless one of them is its own ancestor.
pub fn ancestry(herd: Herd, names: [Text]) -> Ancestry {
  claim if result is :sound(pedigree) {
    pedigree.follows(herd) and every name in names { pedigree.find(name) is not none }
  }

  claim if result is :circular(circle) { is_circle(herd, circle.names) }

  var pedigree = Pedigree {}
  for name in names {
    if pedigree.add_with_ancestors(herd, name) is some(circle) { return :circular(circle) }
  }

  :sound(pedigree)
}

pub spec fn is_circle(herd: Herd, names: [Text]) -> Bool {
  names.size >= 2 and names[0] == names[names.size - 1] and is_descent(herd, names)
}

// A herd with a circle can't be put in order, so `ancestry` never misses one.
pub proof fn has_no_circle(herd: Herd, pedigree: Pedigree, names: [Text]) {
  require pedigree.follows(herd)
    and every name, _ in herd.records { pedigree.find(name) is not none }
  claim not is_circle(herd, names)

  if is_circle(herd, names) { comes_earlier(herd, pedigree, names, names.size - 1) }
}

proof fn comes_earlier(herd: Herd, pedigree: Pedigree, names: [Text], at: Int) {
  require pedigree.follows(herd) and is_descent(herd, names)
  require 0 < at < names.size and pedigree.ids.has(names[0])
  decreases at
  claim pedigree.ids.has(names[at]) and pedigree.ids[names[at]] < pedigree.ids[names[0]]

  if at > 1 { comes_earlier(herd, pedigree, names, at - 1) }
}

// Climbs to an ancestor whose parents are all in place, adds it, and steps back down. The climb can
// only meet its own trail if the herd has a circle.
fn Pedigree.add_with_ancestors(edit self, herd: Herd, start: Str) -> Circle? {
  proved require @follows(herd)
  claim @follows(herd)
  claim every name, _ in old @ids { @ids.has(name) }
  claim if result is some(circle) { is_circle(herd, circle.names) } else { @ids.has(start) }

  var trail: List<Text> = [start]
  while trail.last() is some(name) {
    invariant if trail.is_empty() { @ids.has(start) } else { trail[0] == start }
    invariant @follows(herd) and is_descent(herd, trail)

    if @missing_parent(herd, name) is some(parent) {
      if trail.find(parent) is some(at) { return Circle { names: trail[at..] + [parent] } }
      trail.push(parent)
    } else {
      @add(herd, name)
      _ = trail.pop()
    }
  }

  none
}

fn Pedigree.missing_parent(self, herd: Herd, name: Str) -> Text? {
  if herd.parent(name, :sire) is some(sire) and not @ids.has(sire) { return sire }
  if herd.parent(name, :dam) is some(dam) and not @ids.has(dam) { return dam }
  none
}

fn Pedigree.add(edit self, herd: Herd, name: Str) {
  proved require @follows(herd) and @missing_parent(herd, name) is none
  claim @follows(herd) and @ids.has(name)
  claim every other, _ in old @ids { @ids.has(other) }

  if @ids.has(name) { return }
  sire = herd.parent(name, :sire).map(parent => @ids[parent])
  dam = herd.parent(name, :dam).map(parent => @ids[parent])
  @ids[name] = @animals.size
  @animals.push(Animal { name, sire, dam })
}
