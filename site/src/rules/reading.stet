// Turns pasted text into a herd, or says why it's refused.
import ./herd { Herd, Parents, Role }
import ./names
import ./pedigree { Circle, Pedigree, ancestry }
import ./rows { Problem, Row }

// One thing that the text says: on this line, this child has this parent.
pub data Link { child: Text, role: Role, parent: Text, line: Size }

pub data Accepted {
  herd: Herd,
  // The animal with the longest line of ancestors, whose pedigree this most likely is.
  likely_subject: Text,
  // Pairs of names that differ only in spacing or punctuation. Such a slip would hide a loop.
  lookalikes: List<(Text, Text)>,
}

pub type Reading = blank | unreadable(List<Problem>) | circular(List<Link>) | accepted(Accepted)

pub fn Reading.likely_subject(self) -> Text? {
  if self is :accepted(accepted) { accepted.likely_subject } else { none }
}

pub fn Reading.faulty_lines(self) -> List<Size> {
  match self {
    :unreadable(problems) => problems.map(problem => problem.line)
    :circular(links) => links.map(link => link.line)
    else => []
  }
}

pub fn read(text: Str) -> Reading {
  (found, problems) = rows.read(text)
  var reader = Reader { problems }
  for row in found { reader.add_row(row) }

  // A circle is shown first, since it's often the cause of the other problems.
  pedigree = match ancestry(reader.herd, reader.herd.records.keys()) {
    :circular(circle) => return :circular(reader.links_round(circle))
    :sound(everyone) => everyone
  }

  if not reader.problems.is_empty() {
    return :unreadable(reader.problems.sorted_by(problem => problem.line))
  }

  likely_subject = deepest(pedigree) else return :blank
  :accepted(Accepted { herd: reader.herd, likely_subject, lookalikes: lookalikes(pedigree) })
}

type Reader {
  problems: List<Problem>,
  herd: Herd = Herd {},
  // How each name was first written, by its key.
  spellings: Map<Text, Text> = Map(),
  by_child: Map<(Text, Role), Link> = Map(),
  first_by_parent: Map<Text, Link> = Map(),
}

fn Reader.add_row(edit self, row: Row) {
  child = @identify(row.animal) else {
    @refuse(row.line, "The animal needs a name or a tag of its own. Only a parent can be unknown.")
    return
  }

  if not @herd.records.has(child) { @herd.records[child] = Parents {} }
  if @identify(row.sire) is some(parent) {
    @add_link(Link { child, role: :sire, parent, line: row.line })
  }

  if @identify(row.dam) is some(parent) {
    @add_link(Link { child, role: :dam, parent, line: row.line })
  }
}

fn Reader.identify(edit self, written: Str) -> Text? {
  if names.is_unknown(written) { return none }
  @spellings.get_or_insert(names.key(written), written)
}

// An ancestor is often written out once for each side. That's fine if the lines agree.
fn Reader.add_link(edit self, link: Link) {
  said = copy @by_child.get_or_insert((link.child, link.role), link)
  if said.parent != link.parent {
    @refuse(
      link.line,
      "{link.child}’s {link.role.name} is {link.parent} here, but {said.parent} on line {said.line}.",
    )
    return
  }

  first = copy @first_by_parent.get_or_insert(link.parent, link)
  if first.role != link.role {
    @refuse(
      link.line,
      "{link.parent} is a {link.role.name} here, but a {first.role.name} on line {first.line}.",
    )
  }

  edit parents = @herd.records[link.child]
  match link.role {
    :sire => parents.sire = link.parent
    :dam => parents.dam = link.parent
  }
}

fn Reader.refuse(edit self, line: Size, message: Str) { @problems.push(Problem { line, message }) }

fn Reader.links_round(self, circle: Circle) -> List<Link> {
  List.filled_by(circle.names.size - 1, at => {
    child = circle.names[at]
    role: Role = if @herd.parent(child, :sire) == circle.names[at + 1] { :sire } else { :dam }
    copy @by_child[(child, role)]
  })
}

fn deepest(pedigree: Pedigree) -> Text? {
  depths = pedigree.depths()
  pedigree.animals[try depths.find(try depths.max())].name
}

fn lookalikes(pedigree: Pedigree) -> List<(Text, Text)> {
  var by_outline = Map<Text, Text>(), pairs = List<(Text, Text)>()
  for animal in pedigree.animals {
    first = by_outline.get_or_insert(names.outline(animal.name), animal.name)
    if first != animal.name { pairs.push((first, animal.name)) }
  }

  pairs
}
