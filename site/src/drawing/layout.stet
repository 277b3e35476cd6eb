// Lays out the family chart. The subject is on the left, and each ancestor appears once, to the
// right of all its offspring.
import ../rules/herd { Role }
import ../rules/pedigree { Id, Pedigree }
import ./layers { Layers }

pub const card_width = 104.0
pub const card_height = 42.0
const column_gap = 54.0
const row_gap = 46.0
const lane_height = 22.0

pub data Point { x: F64, y: F64 }

// `at` is the middle of the card's left edge. The subject has no role.
pub data Card { key animal: Id, role: Role?, at: Point }

// A link runs from the child's right edge to the parent's left edge.
pub data Link { child: Id, parent: Id, points: List<Point> }

// The cards are in the pedigree's order.
pub data Layout { cards: List<Card>, links: List<Link>, width: F64, height: F64 }

// An animal has a spot in each column from just after its nearest offspring to its own. The last
// holds its card, and the others keep a lane clear for the links that lead to it.
type Lane { first_column: Int, last_column: Int, spots: List<Int> = [] }

fn Lane.spot(self, column: Int) -> Int { @spots[column - @first_column] }
fn Lane.card_spot(self) -> Int { @spot(@last_column) }

pub fn Layout.new(pedigree: Pedigree) -> Layout {
  var lanes = lanes_for(pedigree)
  column_count = (lanes.map(lane => lane.last_column).max() else 0) + 1
  var layers = Layers(column_count)
  for edit lane in lanes { lane.reserve(edit layers) }
  for (child, role, parent) in parentage(pedigree) {
    lean = if role == :sire { -row_gap } else { row_gap }
    layers.tie(
      lanes[child].card_spot(),
      lanes[parent].spot(lanes[child].last_column + 1),
      lean: lean,
    )
  }

  heights = layers.arrange()
  var cards = List.filled_by(lanes.size, animal => Card {
    animal,
    role: none,
    at: Point { x: left_of(lanes[animal].last_column), y: heights[lanes[animal].card_spot()] },
  })

  var links = List<Link>()
  for (child, role, parent) in parentage(pedigree) {
    cards[parent].role = role
    links.push(Link { child, parent, points: route(lanes[child], lanes[parent], heights) })
  }

  height = (heights.max() else 0.0) + (card_height + row_gap) / 2.0
  Layout { cards, links, width: left_of(column_count) - column_gap, height }
}

// The links that join a line of animals, each of which is a child of the next.
pub fn Layout.links_along(self, line: [Id]) -> List<Link> {
  @links.filter(link => line.find(link.child) is some(at) and line.get(at + 1) == link.parent)
}

fn left_of(column: Int) -> F64 { F64(column) * (card_width + column_gap) }

fn parentage(pedigree: Pedigree) -> List<(Id, Role, Id)> {
  var found = List<(Id, Role, Id)>()
  for child, animal in pedigree.animals {
    for role in Role.all {
      if animal.parent(role) is some(parent) { found.push((child, role, parent)) }
    }
  }

  found
}

fn lanes_for(pedigree: Pedigree) -> List<Lane> {
  var lanes = List.filled(pedigree.animals.size, Lane { first_column: 0, last_column: 0 })
  for (child, _, parent) in parentage(pedigree).reversed() {
    column = lanes[child].last_column + 1
    edit lane = lanes[parent]
    if lane.first_column == 0 or column < lane.first_column { lane.first_column = column }
    lane.last_column = max(lane.last_column, column)
  }

  lanes
}

fn Lane.reserve(edit self, edit layers: Layers) {
  for column in @first_column..=@last_column {
    spot =
      layers.add(column, if column == @last_column { card_height + row_gap } else { lane_height })
    if @spots.last() is some(previous) { layers.tie(previous, spot) }
    @spots.push(spot)
  }
}

fn route(child: Lane, parent: Lane, heights: [F64]) -> List<Point> {
  var points: List<Point> = [
    Point { x: left_of(child.last_column) + card_width, y: heights[child.card_spot()] },
  ]
  for column in child.last_column + 1..=parent.last_column {
    y = heights[parent.spot(column)]
    points.push(Point { x: left_of(column), y })
    if column < parent.last_column { points.push(Point { x: left_of(column) + card_width, y }) }
  }

  points
}

// An SVG path that's level at each of the link's points.
pub fn Link.path(self) -> Text {
  var path = "M{@points[0].text()}"
  for at in 1..@points.size {
    (from, to) = (@points[at - 1], @points[at])
    x = (from.x + to.x) / 2.0
    (leaving, arriving) = (Point { x, y: from.y }, Point { x, y: to.y })
    path.add(" C{leaving.text()} {arriving.text()} {to.text()}")
  }

  path
}

pub fn Point.text(self) -> Text { "{@x.to_fixed(1)},{@y.to_fixed(1)}" }
