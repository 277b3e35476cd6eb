// What a Reader keeps true from one row to the next.
part of reading

spec fn is_first_spelling(spellings: Map<Text, Text>, name: Str) -> Bool {
  spellings.get(names.key(name)) == name
}

proof fn keeps_first_spellings(reader: Reader) {
  claim every name: Text {
    if reader.herd.mentions(name) { is_first_spelling(reader.spellings, name) }
  }
}

// Every link to a parent has the role of the first, so nobody has both.
proof fn keeps_roles_apart(reader: Reader) {
  require reader.problems.is_empty()
  claim reader.herd.keeps_roles_apart()

  prove every child: Text, role: Role {
    if reader.herd.parent(child, role) is some(parent) {
      reader.first_by_parent.get(parent)?.role == role
    }
  }
}

spec fn Reader.is_from(self, found: [Row]) -> Bool {
  every _, link in @by_child {
    any row in found { link.is_on(row) }
  }
}

// Whether it still has all that it had before.
spec fn Reader.extends(self, before: Reader) -> Bool {
  @problems.size >= before.problems.size
    and every name, _ in before.herd.records { @herd.records.has(name) }
    and every child: Text, role: Role {
      before.herd.parent(child, role) is none
        or @herd.parent(child, role) == before.herd.parent(child, role)
    }
}
