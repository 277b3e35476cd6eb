// Shares the cows out among the bulls. Stet's graph library solves such problems, but with costs of
// 32 bits, and an exact figure can need 200.
//
// The cows are added one at a time, each by the cheapest chain of moves that ends in a pen with
// room. That keeps the sharing the cheapest for the cows so far.
import big { Integer }

// Takes each cow's cost with each bull, or none where she mustn't go to him. Returns her bull, so
// that as many are placed as can be, and then at the least total cost. No cost may be negative.
// A cow with a chosen bull goes to him or to none, and comes before the others.
pub fn share_out(
  take costs: List<List<Integer?>>,
  limits: [Size?],
  choices: [Size?],
) -> List<Size?> {
  // One more pen holds the cows that are left out, and costs more than all the rest together.
  var penalty = Integer.from_int(1)
  for row in costs {
    for cost in row { penalty = penalty.add(cost else continue) }
  }

  for edit row in costs { row.push(penalty) }

  var ranch = Ranch {
    pens: (limits + [none]).map(limit => Pen {
      limit,
      moves: List.filled(limits.size + 1, Heap<Move>()),
    }),
    places: List.filled(costs.size, none),
  }

  ranch.add_chosen(choices, costs)
  for cow, choice in choices {
    if choice is none { ranch.add(cow, costs) }
  }

  ranch.places.map(pen => if pen == limits.size { none } else { pen })
}

// A cow that could go to some pen, and what that would add to the cost.
type Move { cow: Size, extra: Integer }

fn is_cheaper(a: Move, b: Move) -> Bool { a.extra.compare(b.extra) < 0 }

type Pen {
  limit: Size?,
  count: Size = 0,
  // What a place here is worth, once it's full. With the prices counted in, no move saves anything,
  // so the search can settle the pens from the cheapest up, as Dijkstra's does.
  price: Integer = Integer.from_int(0),
  // The moves from here to each pen. Those of a cow that has left are dropped as they come up.
  moves: List<Heap<Move>>,
}

fn Pen.is_full(self) -> Bool { @limit == @count }

type Ranch { pens: List<Pen>, places: List<Size?> }

// If a bull hasn't room for all that chose him, he gets the cheapest. They're given no moves, so no
// later chain can shift them.
fn Ranch.add_chosen(edit self, choices: [Size?], costs: [List<Integer?>]) {
  var wanted = List<(Size, Move)>()
  for cow, choice in choices {
    pen = choice else continue
    wanted.push((pen, Move { cow, extra: costs[cow][pen] else continue }))
  }

  wanted.sort_with((a, b) => is_cheaper(a.1, b.1))
  for (pen, move) in wanted {
    if @pens[pen].is_full() { continue }
    @places[move.cow] = pen
    @pens[pen].count += 1
  }
}

fn Ranch.add(edit self, cow: Size, costs: [List<Integer?>]) {
  (chains, end) = @search(cow, costs[cow])
  var next: Size? = end
  while next is some(pen) {
    moved = chains[pen].cow
    next = @places[moved]
    @put(moved, pen, costs[moved])
  }
}

// Finds the cheapest chain to a pen with room, and raises the prices of the full ones on the way.
// Returns the last move of the chain to each pen that it settled, and the pen with room.
fn Ranch.search(edit self, cow: Size, costs: [Integer?]) -> (Map<Size, Move>, Size) {
  // Here a move's `extra` is that of its whole chain, with the last pen's price.
  var open = Map<Size, Move>(), settled = Map<Size, Move>()
  for pen, cost in costs {
    open[pen] = Move { cow, extra: @pens[pen].price.add(cost else continue) }
  }

  loop {
    from = @nearest(open)
    reached = open.swap_remove(from) else panic("it's open")
    settled[from] = reached
    if not @pens[from].is_full() {
      for pen, chain in settled {
        @pens[pen].price = @pens[pen].price.add(reached.extra.sub(chain.extra))
      }

      return (settled, from)
    }

    spent = reached.extra.sub(@pens[from].price)
    for to in 0..@pens.size {
      if settled.has(to) { continue }
      move = @cheapest_move(from, to) else continue
      chain = Move { cow: move.cow, extra: spent.add(move.extra).add(@pens[to].price) }
      if not open.has(to) or is_cheaper(chain, open[to]) { open[to] = chain }
    }
  }
}

// A tie goes to the pen with room that has fewest cows, so that unrelated bulls share the work.
fn Ranch.nearest(self, open: Map<Size, Move>) -> Size {
  var best = open.keys().first() else panic("a cow can always be left out")
  for pen, chain in open {
    order = chain.extra.compare(open[best].extra)
    if order < 0 or (order == 0 and @pens[pen].crowding() < @pens[best].crowding()) { best = pen }
  }

  best
}

fn Pen.crowding(self) -> (Bool, Size) { (@is_full(), @count) }

fn Ranch.cheapest_move(edit self, from: Size, to: Size) -> Move? {
  edit moves = @pens[from].moves[to]
  while moves.peek() is some(move) {
    if @places[move.cow] == from { return move }
    _ = moves.pop(is_cheaper)
  }

  none
}

fn Ranch.put(edit self, cow: Size, pen: Size, costs: [Integer?]) {
  if @places[cow] is some(before) { @pens[before].count -= 1 }
  @places[cow] = pen
  @pens[pen].count += 1

  // A pen with no limit never has to give up a cow.
  if @pens[pen].limit is none { return }
  own = costs[pen] else panic("a cow only goes where she may")
  for to, cost in costs {
    @pens[pen].moves[to].push(Move { cow, extra: (cost else continue).sub(own) }, is_cheaper)
  }
}
