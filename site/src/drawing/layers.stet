// Places things in columns, so that the ties between neighboring columns are short and seldom
// cross.

const sweeps = 8

// A spot would like to be `lean` below the spot that it's tied to.
type Tie { to: Int, lean: F64 }
type Spot { height: F64, y: F64 = 0.0, left: List<Tie> = [], right: List<Tie> = [] }
type Pull = left | right | both

pub type Layers { spots: List<Spot> = [], columns: List<List<Int>> }

pub fn Layers.new(column_count: Size) -> Layers {
  Layers { columns: List.filled(column_count, List<Int>()) }
}

// Returns the new spot's number.
pub fn Layers.add(edit self, column: Int, height: F64) -> Int {
  @columns[column].push(@spots.size)
  @spots.push(Spot { height })
  @spots.size - 1
}

pub fn Layers.tie(edit self, left: Int, right: Int, lean: F64 = 0.0) {
  @spots[left].right.push(Tie { to: right, lean: -lean })
  @spots[right].left.push(Tie { to: left, lean })
}

// Returns the middle of each spot, measured from the top of the highest.
pub fn Layers.arrange(edit self) -> List<F64> {
  @untangle()
  for _ in 0..sweeps {
    for column in reverse 0..@columns.size { @settle(column, :both) }
  }

  top = @spots.map(spot => spot.y - spot.height / 2.0).min() else 0.0
  @spots.map(spot => spot.y - top)
}

// Sorts the columns by their neighbors, one way and then the other, and keeps the best order seen.
fn Layers.untangle(edit self) {
  for column in 0..@columns.size { @settle(column, :left) }
  var best = self, fewest = @crossings()
  for _ in 0..sweeps {
    for column in reverse 0..@columns.size { @settle(column, :right) }
    for column in 0..@columns.size { @settle(column, :left) }
    crossings = @crossings()
    if crossings < fewest { (best, fewest) = (copy self, crossings) }
  }

  self = best
}

// Moves a column's spots toward their ties. A pull from one side may reorder them.
fn Layers.settle(edit self, column: Int, pull: Pull) {
  var wishes = @columns[column].map(spot => (spot, @wish(@spots[spot], pull)))
  if pull != :both { wishes.sort_with((a, b) => a.1 < b.1) }
  @columns[column] = wishes.map(wish => wish.0)

  places = spread(wishes.map(wish => wish.1), wishes.map(wish => @spots[wish.0].height))
  for at, (spot, _) in wishes { @spots[spot].y = places[at] }
}

fn Layers.wish(self, spot: Spot, pull: Pull) -> F64 {
  ties = match pull {
    :left => spot.left
    :right => spot.right
    :both => spot.left + spot.right
  }

  if ties.is_empty() {
    spot.y
  } else {
    ties.sum(tie => @spots[tie.to].y + tie.lean) / F64(ties.size)
  }
}

fn Layers.crossings(self) -> Int {
  var count = 0
  for column in @columns {
    var ends_above = List<F64>()
    for spot in column {
      ends = @spots[spot].right.map(tie => @spots[tie.to].y)
      for end in ends { count += ends_above.count(other => other > end) }
      ends_above.extend(ends)
    }
  }

  count
}

// A run of spots that touch, and so move together.
type Run { total_shift: F64, size: Int }

fn Run.shift(self) -> F64 { @total_shift / F64(@size) }

// Puts each spot as near its wish as it can go, in order and with no overlap. The spots start in
// one stack, and neighbors that would run into each other share the mean of their shifts.
fn spread(wishes: [F64], heights: [F64]) -> List<F64> {
  var stacked = List<F64>(), runs = List<Run>(), bottom = 0.0
  for at, height in heights {
    stacked.push(bottom + height / 2.0)
    bottom += height
    var run = Run { total_shift: wishes[at] - stacked[at], size: 1 }
    while runs.last() is some(above) and above.shift() > run.shift() {
      run = Run { total_shift: above.total_shift + run.total_shift, size: above.size + run.size }
      _ = runs.pop()
    }

    runs.push(run)
  }

  shifts = runs.flat_map(run => List.filled(run.size, run.shift()))
  List.filled_by(stacked.size, at => stacked[at] + shifts[at])
}

expect spread([50.0, 50.0, 200.0], [20.0, 20.0, 20.0]) == [40.0, 60.0, 200.0]
