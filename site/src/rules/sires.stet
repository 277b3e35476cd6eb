// The sires that a plan knows only by name. A slip in a name makes one, and hides the real sire.
import ./herd { Herd }

// His calves are those that are listed, in the lists' order.
pub data Sire { name: Text, calves: List<Text> }

// A slip is seldom made twice, so those with the fewest calves come first.
pub fn unrecorded_sires(herd: Herd, bulls: [Text], cows: [Text]) -> List<Sire> {
  // No listed animal's sire goes unaccounted for.
  claim every calf in bulls + cows {
    if herd.parent(calf, :sire) is some(name) {
      herd.records.has(name)
        or bulls.has(name)
        or any sire in result { sire.name == name and sire.calves.has(calf) }
    }
  }

  claim every sire in result { not herd.records.has(sire.name) and not bulls.has(sire.name) }

  listed = bulls + cows
  var calves = Map<Text, List<Text>>()
  for at, calf in listed {
    invariant every name, _ in calves { not herd.records.has(name) and not bulls.has(name) }
    invariant every done in listed[..at] {
      if herd.parent(done, :sire) is some(name) {
        herd.records.has(name) or bulls.has(name) or calves.get(name)?.has(done) == true
      }
    }

    name = herd.parent(calf, :sire) else continue
    if not herd.records.has(name) and not bulls.has(name) {
      calves.get_or_insert(name, []).push(calf)
    }
  }

  calves.map((name, his) => Sire { name, calves: his }).sorted_by(sire => sire.calves.size)
}
