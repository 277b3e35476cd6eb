import random
import ./samples { accept, closed_herd, herd_of, tree_of_2500, tree_of_2501 }

fn figured(herd: Herd, bulls: [Text], cows: [Text]) -> Pairs {
  :figured(pairs) = pair_up(herd, bulls, cows) else panic("it's too large")
  pairs
}

test "a pair's figure is what a line for its calf gives" (seed: u32) {
  // A bull and a cow may be of any generations, so either may descend from the other.
  var rng = random.new(seed)
  lines = closed_herd(seed, 6, 4)
  bulls = List.filled_by(2, n => "G{1 + rng.below(6)}N{2 * n}")
  cows = List.filled_by(2, n => "G{1 + rng.below(6)}N{2 * n + 1}")
  herd = accept(lines).herd
  pairs = figured(herd, bulls, cows)
  for bull, sire in bulls {
    for cow, dam in cows {
      by_line = analyze(accept("{lines}\nNew, {sire}, {dam}").herd, "New")?.breakdown
      expect by_line?.coefficient == pairs.figure(Pair { bull, cow })
      expect analyze_calf(herd, sire, dam)?.breakdown == by_line
    }
  }
}

test "unknown parents aren't the same animal, and make the records thin" {
  pairs = figured(accept("Al, unknown, ?\nBea, unknown, ?").herd, ["Al"], ["Bea"])
  pair = Pair { bull: 0, cow: 0 }
  expect pairs.figure(pair).is_zero() and pairs.has_thin_records(pair)
}

test "any unknown parent of a pair makes its records thin, but a grandparent doesn't" {
  shorthand = each("BSD CTE", "B?D CTE", "BS? CTE", "BSD C?E", "BSD CT?")
  pairs = figured(herd_of(shorthand), ["B"], ["C"])
  expect pairs.has_thin_records(Pair { bull: 0, cow: 0 }) == shorthand.has('?')
}

test "a calf doesn't take the place of an animal that has its name" {
  herd = accept("B, a B × C calf, ?\nC, a B × C calf, ?").herd
  expect analyze_calf(herd, "B", "C")?.breakdown.coefficient.text() == "1/8"
}

test "a calf may have 100 generations on either side, and no more" {
  herd = accept(List.filled_by(100, n => "B{n}, B{n + 1}, ?\nC{n}, ?, C{n + 1}").join("\n")).herd
  expect pair_up(herd, ["B1", "B0"], ["C1", "C0"])
    == :too_large([Pair { bull: 1, cow: 0 }, Pair { bull: 0, cow: 1 }])
  expect analyze_calf(herd, "B1", "C1") is not none and analyze_calf(herd, "B0", "C1") is none
}

test "a calf may have 2,500 animals, however many the lists have between them" {
  expect pair_up(accept(tree_of_2501()).herd, ["Al", "2"], ["Bea", "3"])
    == :too_large([Pair { bull: 1, cow: 1 }])
  expect figured(accept(tree_of_2500()).herd, ["Al", "2"], ["Bea", "3"]).figures[1][1].text()
    == "1/1048576"
}
