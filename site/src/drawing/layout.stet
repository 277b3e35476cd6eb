// Lays out the family chart. The subject is on the left, and each ancestor appears once, to the
// right of all its offspring.
import ../rules/herd { Role }
import ../rules/pedigree { Id, Pedigree }
import ../rules/trail { Trail }
import ./layers { Layers }
import ./shape { Shape, tight_style }

const lane_height = 18.0

// A chart is usually seen in a frame that's about this much wider than it's tall.
const frame_ratio = 1.6

pub data Point { x: F64, y: F64 }

// `at` is the middle of the card's left edge. The subject has no role.
pub data Card { key animal: Id, role: Role?, at: Point }

pub data Descent { child: Id, role: Role, parent: Id }

// A link runs from the child's right edge to the parent's left edge.
pub data Link { key descent: Descent, points: List<Point> }

// The cards are in the pedigree's order.
pub data Layout { shape: Shape, cards: List<Card>, links: List<Link>, width: F64, height: F64 }

// Returns them from the youngest child back.
pub fn descents(pedigree: Pedigree) -> List<Descent> {
  var found = List<Descent>()
  for child, animal in reverse pedigree.animals {
    for role in Role.all {
      if animal.parent(role) is some(parent) { found.push(Descent { child, role, parent }) }
    }
  }

  found
}

pub fn Descent.is_on(self, subject: Id, trail: Trail) -> Bool {
  @child == subject or @is_step_of(trail.by_sire) or @is_step_of(trail.by_dam)
}

fn Descent.is_step_of(self, line: [Id]) -> Bool {
  line.find(@child) is some(at) and line.get(at + 1) == @parent
}

// Draws all of a pedigree's descents, or some of them, in the style whose names come out largest.
pub fn Layout.new(pedigree: Pedigree, subject: Id, drawn: [Descent]) -> Layout {
  lanes = lanes_for(subject, drawn)
  names = lanes.keys().map(id => copy pedigree.animals[id].name)
  roomy = lay_out(copy lanes, drawn, Shape(:roomy, names))
  tight = lay_out(lanes, drawn, Shape(tight_style(names), names))
  if tight.frame_width() < roomy.frame_width() { tight } else { roomy }
}

pub fn Layout.frame_width(self) -> F64 { max(@width, @height * frame_ratio) }

// An animal has a spot in each column from just after its nearest offspring to its own. The last
// holds its card, and the others keep a lane clear for the links that lead to it.
type Lane { role: Role?, first_column: Int, last_column: Int, spots: List<Int> = [] }

fn Lane.spot(self, column: Int) -> Int { @spots[column - @first_column] }
fn Lane.card_spot(self) -> Int { @spot(@last_column) }

fn lanes_for(subject: Id, drawn: [Descent]) -> Map<Id, Lane> {
  var lanes = Map<Id, Lane>()
  lanes[subject] = Lane { role: none, first_column: 0, last_column: 0 }
  for Descent { child, role, parent } in drawn {
    column = lanes[child].last_column + 1
    edit lane =
      lanes.get_or_insert(parent, Lane { role, first_column: column, last_column: column })
    lane.first_column = min(lane.first_column, column)
    lane.last_column = max(lane.last_column, column)
  }

  lanes
}

fn lay_out(take lanes: Map<Id, Lane>, drawn: [Descent], shape: Shape) -> Layout {
  last_column = lanes.values().map(lane => lane.last_column).max() else 0
  var layers = Layers(last_column + 1)
  for _, edit lane in lanes { lane.reserve(edit layers, shape) }
  for Descent { child, role, parent } in drawn {
    // This puts a sire above his mate, and is too slight to mix them with the next couple.
    lean = if role == :sire { -1.0 } else { 1.0 }
    layers.tie(
      lanes[child].card_spot(),
      lanes[parent].spot(lanes[child].last_column + 1),
      lean: lean,
    )
  }

  levels = layers.arrange()
  cards = lanes.keys().sorted().map(animal => {
    lane = lanes[animal]
    at = Point { x: shape.left_of(lane.last_column), y: levels[lane.card_spot()] }
    Card { animal, role: lane.role, at }
  })

  links = drawn.map(descent => Link {
    descent,
    points: route(lanes[descent.child], lanes[descent.parent], levels, shape),
  })

  width = shape.left_of(last_column) + shape.width()
  height = (levels.max() else 0.0) + shape.row_height() / 2.0
  Layout { shape, cards, links, width, height }
}

fn Lane.reserve(edit self, edit layers: Layers, shape: Shape) {
  for column in @first_column..=@last_column {
    spot = layers.add(column, if column == @last_column { shape.row_height() } else { lane_height })
    if @spots.last() is some(previous) { layers.tie(previous, spot) }
    @spots.push(spot)
  }
}

fn route(child: Lane, parent: Lane, levels: [F64], shape: Shape) -> List<Point> {
  start = Point {
    x: shape.left_of(child.last_column) + shape.width(),
    y: levels[child.card_spot()],
  }

  var points: List<Point> = [start]
  for column in child.last_column + 1..=parent.last_column {
    (x, y) = (shape.left_of(column), levels[parent.spot(column)])
    points.push(Point { x, y })
    if column < parent.last_column { points.push(Point { x: x + shape.width(), y }) }
  }

  points
}

// An SVG path that's level at each of the link's points.
pub fn Link.path(self) -> Text {
  var path = "M{@points[0].text()}"
  for at in 1..@points.size {
    (from, to) = (@points[at - 1], @points[at])
    x = (from.x + to.x) / 2.0
    (leaving, arriving) = (Point { x, y: from.y }, Point { x, y: to.y })
    path.add(" C{leaving.text()} {arriving.text()} {to.text()}")
  }

  path
}

pub fn Point.text(self) -> Text { "{@x.to_fixed(1)},{@y.to_fixed(1)}" }
