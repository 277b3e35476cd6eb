// What the rancher wrote down, by name, before anything has checked that it could be true.

pub type Role = sire | dam

// An unknown parent is none. It has no name, so nothing can take two of them for one animal.
pub data Parents { sire: Text? = none, dam: Text? = none }

pub data Herd { records: Map<Text, Parents> = Map() }

// An animal that's only ever named as a parent has unknown parents itself.
pub fn Herd.parent(self, name: Str, role: Role) -> Text? {
  parents = try @records.get(name)
  match role {
    :sire => parents.sire
    :dam => parents.dam
  }
}

pub spec fn Herd.is_child(self, child: Str, parent: Str) -> Bool {
  @parent(child, :sire) == parent or @parent(child, :dam) == parent
}

pub spec fn Herd.mentions(self, name: Str) -> Bool {
  @records.has(name) or any child, _ in @records { @is_child(child, name) }
}

// Whether no animal is both a sire and a dam.
pub spec fn Herd.keeps_roles_apart(self) -> Bool {
  every one: Text, other: Text {
    @parent(one, :sire) is none or @parent(one, :sire) != @parent(other, :dam)
  }
}
