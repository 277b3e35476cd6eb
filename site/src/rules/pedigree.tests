import ./herd { Parents }
import ./samples { family, herd_of }

fn circle_in(shorthand: Str) -> Text? {
  herd = herd_of(shorthand)
  :circular(circle) = ancestry(herd, herd.records.keys()) else return none
  circle.names.join("")
}

test "a repeated ancestor is one animal, and strangers and unknown parents are left out" {
  expect family("XSD SA? DA? ZS?").animals == [
    Animal { name: "A", sire: none, dam: none },
    Animal { name: "S", sire: 0, dam: none },
    Animal { name: "D", sire: 0, dam: none },
    Animal { name: "X", sire: 1, dam: 2 },
  ]
}

test "a circle is shown without the animals that only lead to it" {
  expect circle_in("XX?") == "XX"
  expect circle_in("XSD SAB B?C CS?") == "SBCS"
  expect circle_in("XSD PQ? QP?") == "PQP"
  expect circle_in("XSD DS?") is none
}

type Tag = Int where 0 <= it < 8

fn descends_from(herd: Herd, name: Str, ancestor: Str, within: Int) -> Bool {
  within > 0 and Role.all.any(role => {
    parent = herd.parent(name, role) else return false
    parent == ancestor or descends_from(herd, parent, ancestor, within - 1)
  })
}

test "a herd is refused just when an animal is its own ancestor" (rows: List<(Tag, Tag?, Tag?)>) {
  var herd = Herd {}
  for (tag, sire, dam) in rows {
    herd.records["{tag}"] = Parents { sire: sire.map(n => "{n}"), dam: dam.map(n => "{n}") }
  }

  names = herd.records.keys()
  has_circle = names.any(name => descends_from(herd, name, name, 8))
  expect (ancestry(herd, names) is :circular(_)) == has_circle
}
