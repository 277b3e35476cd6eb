// Every bull with every cow, and the coefficient that their calf would have.
import ./analysis { Analysis, analyze, most_animals, most_generations }
import ./fraction { Fraction }
import ./herd { Herd, Parents }
import ./names
import ./pedigree { Id, Pedigree, ancestry }
import ./relatives

pub data Mate { name: Text, has_unknown_parent: Bool }

// A bull or a cow goes by its position here. Each bull has a row of figures, with one for each cow.
pub data Pairs { bulls: List<Mate>, cows: List<Mate>, figures: List<List<Fraction>> }
  where figures.size == bulls.size and figures.all(row => row.size == cows.size)

pub data Pair { bull: Size, cow: Size }

// If some calves would be beyond the limits on a pedigree, it has the first for each cow.
pub type Pairing = too_large(List<Pair>) | figured(Pairs)

pub fn pair_up(herd: Herd, bull_names: [Text], cow_names: [Text]) -> Pairing {
  :sound(pedigree) =
    ancestry(herd, bull_names + cow_names) else panic("a herd with a circle is never accepted")
  (bulls, cows) = (ids_of(pedigree, bull_names), ids_of(pedigree, cow_names))
  too_large = beyond_limits(pedigree, bulls, cows)
  if not too_large.is_empty() { return :too_large(too_large) }

  :figured(Pairs {
    bulls: bulls.map(id => mate(pedigree, id)),
    cows: cows.map(id => mate(pedigree, id)),
    figures: relatives.kinships(pedigree, bulls, cows),
  })
}

pub fn Pairs.figure(self, pair: Pair) -> Fraction { @figures[pair.bull][pair.cow] }

pub fn Pairs.names_of(self, pair: Pair) -> (Text, Text) {
  (@bulls[pair.bull].name, @cows[pair.cow].name)
}

pub fn Pairs.find(self, bull: Str, cow: Str) -> Pair? {
  Pair { bull: try position(@bulls, bull), cow: try position(@cows, cow) }
}

fn position(mates: [Mate], name: Str) -> Size? {
  wanted = names.key(name)
  mates.find_where(it => names.key(it.name) == wanted)
}

// Then the two may be parent and child, with nothing to show it.
pub fn Pairs.has_thin_records(self, pair: Pair) -> Bool {
  @bulls[pair.bull].has_unknown_parent or @cows[pair.cow].has_unknown_parent
}

fn ids_of(pedigree: Pedigree, listed: [Text]) -> List<Id> {
  listed.map(name => pedigree.find(name) else panic("an animal is in its own pedigree"))
}

fn mate(pedigree: Pedigree, id: Id) -> Mate {
  animal = pedigree.animals[id]
  Mate { name: animal.name, has_unknown_parent: animal.sire is none or animal.dam is none }
}

fn beyond_limits(pedigree: Pedigree, bulls: [Id], cows: [Id]) -> List<Pair> {
  depths = pedigree.depths()
  sire_sides = bulls.map(id => Set.of(pedigree.with_ancestors([id])))
  var found = List<Pair>()
  for cow, dam in cows {
    dam_side = pedigree.with_ancestors([dam])
    for bull, sire in bulls {
      is_too_deep = max(depths[sire], depths[dam]) + 1 > most_generations
      if is_too_deep or are_too_many(sire_sides[bull], dam_side) {
        found.push(Pair { bull, cow })
        break
      }
    }
  }

  found
}

// The calf counts too, and an ancestor on both sides counts once.
fn are_too_many(sire_side: Set<Id>, dam_side: [Id]) -> Bool {
  room = most_animals - 1 - sire_side.size
  dam_side.size > room and dam_side.count(id => not sire_side.has(id)) > room
}

// Takes apart the calf that these two would have. Returns none if its pedigree is too large.
pub fn analyze_calf(take herd: Herd, bull: Str, cow: Str) -> Analysis? {
  // The calf mustn't be mistaken for a real animal, whatever those are called.
  var calf = "a {bull} × {cow} calf"
  while herd.records.any((name, it) => name == calf or it.sire == calf or it.dam == calf) {
    calf.add("*")
  }

  herd.records[calf] = Parents { sire: bull, dam: cow }
  analyze(herd, calf)
}
