// Turns pasted text into a herd, or says why it's refused.
import ./cutting { Problem }
import ./herd { Herd, Parents, Role }
import ./ignored_columns { LikelierColumn }
import ./likeness { lookalikes }
import ./names
import ./pedigree { Circle, Pedigree, ancestry, has_no_circle, is_circle }
import ./rows { Row }

part proofs/reading

// One thing that the text says: on this line, this child has this parent.
pub data Link { child: Text, role: Role, parent: Text, line: Size }

pub type Accepted {
  pub readonly herd: Herd,
  // The animal with the longest line of ancestors, whose pedigree this most likely is.
  pub readonly likely_subject: Text,
  // Pairs of names that are spelled nearly alike. Such a slip would hide a loop.
  pub readonly lookalikes: List<(Text, Text)>,
  // Parents that count as unknown, though they may have a name. That would hide a loop too.
  pub readonly set_aside: List<Link>,
  // So would taking the wrong column for the animal's.
  pub readonly likelier_columns: List<LikelierColumn>,
}
  claim @herd.keeps_roles_apart()
  claim every line: List<Text> { not is_circle(@herd, line) }
  // Two spellings of a name never become two animals, which would hide a loop.
  claim every one: Text, other: Text {
    if @herd.mentions(one) and @herd.mentions(other) and one != other {
      if names.key(one) returns key and names.key(other) returns other_key { key != other_key }
    }
  }

pub type Reading = blank | unreadable(List<Problem>) | circular(List<Link>) | accepted(Accepted)

pub fn Reading.likely_subject(self) -> Text? {
  if self is :accepted(accepted) { accepted.likely_subject } else { none }
}

pub fn Reading.faulty_lines(self) -> List<Size> {
  match self {
    :unreadable(problems) => problems.map(problem => problem.line)
    :circular(links) => links.map(link => link.line)
    else => []
  }
}

// Whether what was written means the animal with this name. A word for unknown means none.
spec fn means(written: Str, name: Str) -> Bool {
  not names.is_unknown(written) and names.key(written) == names.key(name)
}

spec fn says(row: Row, child: Str, role: Role, parent: Str) -> Bool {
  means(row.animal, child) and means(row.parent(role), parent)
}

spec fn Link.is_on(self, row: Row) -> Bool {
  row.line == @line and says(row, @child, @role, @parent)
}

// Whether the herd has the row's animal, with each parent that the row knows.
spec fn has_row(herd: Herd, row: Row) -> Bool {
  any child, _ in herd.records {
    means(row.animal, child)
      and has_parent(herd, child, :sire, row.sire)
      and has_parent(herd, child, :dam, row.dam)
  }
}

spec fn has_parent(herd: Herd, child: Str, role: Role, written: Str) -> Bool {
  names.is_unknown(written) or (herd.parent(child, role) is some(parent) and means(written, parent))
}

spec fn is_ring(links: [Link]) -> Bool {
  links.size > 0
    and links[links.size - 1].parent == links[0].child
    and every at in 1..links.size { links[at - 1].parent == links[at].child }
}

pub fn read(text: Str) -> Reading {
  extract = rows.read(text)
  read_rows(extract.rows, extract.problems, extract.likelier_columns)
}

fn read_rows(found: [Row], problems: [Problem], likelier_columns: [LikelierColumn]) -> Reading {
  // No line is skipped, and no parent is lost.
  claim if result is :accepted(accepted) {
    problems.is_empty() and every row in found { has_row(accepted.herd, row) }
  }

  // No parent is made up, so one that's only written as unknown stays unknown.
  claim if result is :accepted(accepted) {
    every child: Text, role: Role {
      if accepted.herd.parent(child, role) is some(parent) {
        any row in found { says(row, child, role, parent) }
      }
    }
  }

  // Each step of a circle that's shown is written on the line that it names.
  claim if result is :circular(links) {
    is_ring(links) and every link in links {
      any row in found { link.is_on(row) }
    }
  }

  var reader = Reader { problems }
  for at, row in found {
    invariant reader.is_from(found) and reader.problems.size >= problems.size
    invariant if reader.problems.is_empty() {
      every done in found[..at] { has_row(reader.herd, done) }
    }

    reader.add_row(row)
  }

  // A circle is shown first, since it's often the cause of the other problems.
  pedigree = match ancestry(reader.herd, reader.herd.records.keys()) {
    :circular(circle) => return :circular(reader.links_round(circle))
    :sound(everyone) => everyone
  }

  if not reader.problems.is_empty() {
    return :unreadable(reader.problems.sorted_by(problem => problem.line))
  }

  likely_subject = deepest(pedigree) else return :blank
  proof keeps_first_spellings(reader)
  proof keeps_roles_apart(reader)
  prove every line: List<Text> { not is_circle(reader.herd, line) } by {
    has_no_circle(reader.herd, pedigree, line)
  }

  :accepted(Accepted {
    herd: reader.herd,
    likely_subject,
    lookalikes: lookalikes(pedigree),
    set_aside: set_aside(found),
    likelier_columns,
  })
}

type Reader {
  problems: List<Problem>,
  herd: Herd = Herd {},
  // How each name was first written, by its key.
  spellings: Map<Text, Text> = Map(),
  by_child: Map<(Text, Role), Link> = Map(),
  first_by_parent: Map<Text, Link> = Map(),
}
  claim every key, name in @spellings { names.key(name) == key }
  claim every name, _ in @herd.records { is_first_spelling(@spellings, name) }
  claim every _, link in @by_child { is_first_spelling(@spellings, link.parent) }
  claim every child: Text, role: Role {
    @herd.parent(child, role) == @by_child.get((child, role))?.parent
  }
  claim every place, link in @by_child { place == (link.child, link.role) }
  claim if @problems.is_empty() {
    every _, link in @by_child { @first_by_parent.get(link.parent)?.role == link.role }
  }

fn Reader.add_row(edit self, row: Row) {
  claim @extends(old self)
  claim if @problems.is_empty() { has_row(@herd, row) }
  claim every place, link in @by_child { (old @by_child).get(place) == link or link.is_on(row) }

  child = @identify(row.animal) else {
    @refuse(row.line, "The animal needs a name or a tag of its own. Only a parent can be unknown.")
    return
  }

  if not @herd.records.has(child) { @herd.records[child] = Parents {} }
  if @identify(row.sire) is some(parent) {
    @add_link(Link { child, role: :sire, parent, line: row.line })
  }

  if @identify(row.dam) is some(parent) {
    @add_link(Link { child, role: :dam, parent, line: row.line })
  }
}

fn Reader.identify(edit self, written: Str) -> Text? {
  claim if result is some(name) { means(written, name) } else { names.is_unknown(written) }

  if names.is_unknown(written) { return none }
  @spellings.get_or_insert(names.key(written), written)
}

// An ancestor is often written out once for each side. That's fine if the lines agree.
fn Reader.add_link(edit self, link: Link) {
  proved require is_first_spelling(@spellings, link.parent)
  claim @extends(old self)
  claim if @problems.is_empty() { @herd.parent(link.child, link.role) == link.parent }
  claim every place, kept in @by_child { (old @by_child).get(place) == kept or kept == link }

  if @by_child.get((link.child, link.role)) is some(said) and said.parent != link.parent {
    @refuse(
      link.line,
      "{link.child}’s {link.role.name} is {link.parent} here, but {said.parent} on line {said.line}.",
    )
    return
  }

  first = copy @first_by_parent.get_or_insert(link.parent, link)
  if first.role != link.role {
    @refuse(
      link.line,
      "{link.parent} is a {link.role.name} here, but a {first.role.name} on line {first.line}.",
    )
  }

  _ = @by_child.get_or_insert((link.child, link.role), link)
  edit parents = @herd.records[link.child]
  match link.role {
    :sire => parents.sire = link.parent
    :dam => parents.dam = link.parent
  }
}

fn Reader.refuse(edit self, line: Size, message: Str) { @problems.push(Problem { line, message }) }

fn Reader.links_round(self, circle: Circle) -> List<Link> {
  proved require is_circle(@herd, circle.names)
  claim is_ring(result)
  claim every link in result { @by_child.get((link.child, link.role)) == link }

  List.filled_by(circle.names.size - 1, at => @link_between(circle.names[at], circle.names[at + 1]))
}

fn Reader.link_between(self, child: Text, parent: Text) -> Link {
  claim if @herd.is_child(child, parent) { result.child == child and result.parent == parent }
  claim @by_child.get((result.child, result.role)) == result

  role: Role = if @herd.parent(child, :sire) == parent { :sire } else { :dam }
  @by_child[(child, role)]
}

fn deepest(pedigree: Pedigree) -> Text? {
  depths = pedigree.depths()
  pedigree.animals[try depths.find(try depths.max())].name
}

fn set_aside(found: [Row]) -> List<Link> {
  var links = List<Link>()
  for row in found {
    for role in Role.all {
      if names.may_hide_name(row.parent(role)) {
        links.push(Link { child: row.animal, role, parent: row.parent(role), line: row.line })
      }
    }
  }

  links
}
