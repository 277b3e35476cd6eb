import graph { Network }
import random { Rng }

type Problem { costs: List<List<Int?>>, limits: List<Size?>, choices: List<Size?> }

// The costs may have many ties or few, and there's about enough room.
fn some_problem(edit rng: Rng, bulls: Size, cows: Size) -> Problem {
  spread = [1, 3, 1000][rng.below(3)]
  Problem {
    costs: List.filled_by(cows, _ => List.filled_by(bulls, _ => usually_below(edit rng, spread))),
    limits: List.filled_by(
      bulls,
      _ => usually_below(edit rng, 2 * cows / bulls + 1).map(it => Size(it)),
    ),
    choices: List.filled(cows, none),
  }
}

fn usually_below(edit rng: Rng, end: Int) -> Int? {
  if rng.below(4) == 0 { none } else { rng.below(end) }
}

// How many with a chosen bull are left out, how many in all, and the total cost. It's none if the
// sharing breaks a rule.
fn Problem.score(self, bulls: [Size?]) -> (Int, Int, Int)? {
  for bull, limit in @limits {
    if limit is some(most) and bulls.count(it => it == bull) > most { return none }
  }

  var chosen_left_out = 0
  for cow, choice in @choices {
    if choice is none or bulls[cow] == choice { continue }
    if bulls[cow] is not none { return none }
    chosen_left_out += 1
  }

  var total = 0
  for cow, row in @costs { total += try row[bulls[cow] else continue] }
  (chosen_left_out, bulls.count(it => it is none), total)
}

// Every cost is raised by 2^200, which leaves the best sharings the same unless they're rounded.
fn Problem.solve(self) -> List<Size?> {
  huge = Integer.from_int(1).shl(200)
  share_out(@costs.map(row => row.map(cost => cost.map(it => huge.add_int(it)))), @limits, @choices)
}

fn Problem.best_of_all(self, start: [Size?]) -> (Int, Int, Int)? {
  if start.size == @costs.size { return @score(start) }
  places: List<Size?> = List.filled_by(@limits.size, bull => some(bull)) + [none]
  places.filter_map(place => @best_of_all(start + [place])).min()
}

test "no sharing places more cows, or as many for less" (seed: u32) {
  var rng = random.new(seed)
  (bulls, cows) = (1 + rng.below(3), rng.below(6))
  problem = some_problem(edit rng, bulls, cows)
  expect problem.score(problem.solve()) == problem.best_of_all([])
}

test "the chosen cows come first, and no sharing of the others around them is better" (seed: u32) {
  var rng = random.new(seed)
  (bulls, cows) = (1 + rng.below(3), 2 + rng.below(4))
  var problem = some_problem(edit rng, bulls, cows)
  for edit choice in problem.choices {
    if rng.below(2) == 0 { choice = Size(rng.below(bulls)) }
  }

  expect problem.score(problem.solve()) == problem.best_of_all([])
}

// This is for problems in which no bull is chosen.
fn Problem.best_by_flow(self) -> (Int, Int, Int) {
  cows = @costs.size
  (source, sink) = (cows + @limits.size, cows + @limits.size + 1)

  // Each has its ends, its capacity and its cost.
  var edges = List<((Int, Int), Int, Int)>()
  for bull, limit in @limits { edges.push(((cows + bull, sink), limit else cows, 0)) }
  for cow, row in @costs {
    edges.push(((source, cow), 1, 0))
    for bull, cost in row { edges.push(((cow, cows + bull), 1, cost else continue)) }
  }

  network = Network.from_edges(sink + 1, edges.map(edge => edge.0)) else panic("the nodes exist")
  costs = edges.map(edge => u32(edge.2))
  flow = network.min_cost_flow(source, sink, edges.map(edge => u32(edge.1)), costs, cows)
  (0, cows - flow.total, Int(flow.cost(costs)))
}

test "a sharing among 8 bulls and 30 cows is as good as the graph library's" (seed: u32) {
  var rng = random.new(seed)
  problem = some_problem(edit rng, 8, 30)
  expect problem.score(problem.solve()) == problem.best_by_flow()
}

test "one more cow is placed, though every other has to take a worse bull" {
  (free, dear) = (some(Integer.from_int(0)), some(Integer.from_int(9)))
  costs: List<List<Integer?>> = [[free, dear, none], [none, free, dear], [dear, none, none]]
  expect share_out(costs, [1, 1, 1], [none, none, none]) == [1, 2, 0]
}

test "chosen cows count when equally good bulls share the work, wherever they're listed" {
  costs: List<List<Int?>> = List.filled(4, [0, 0])
  expect Problem { costs, limits: [none, none], choices: [none, none, 1, 1] }.solve()
    == [0, 0, 1, 1]
}

test "a bull that's chosen too often keeps the cheapest cows, and then the first listed" {
  problem = Problem { costs: [[3], [2], [2], [1], [0]], limits: [2], choices: [0, 0, 0, 0, none] }
  expect problem.solve() == [none, 0, none, 0, none]
}
