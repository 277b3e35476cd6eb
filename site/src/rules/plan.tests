import ./pairs { Mate, pair_up }
import ./samples { accept, ranch, ranch_cows }
import ./wording

fn ranch_plan(
  limits: List<Size?>,
  hundredths: Size = 625,
  cows: [Str] = ranch_cows.lines(),
  for_rusty: [Str] = [],
  for_tex: [Str] = [],
) -> Plan {
  :figured(found) =
    pair_up(accept(ranch).herd, ["Rusty", "Tex"], cows.map(cow => "{cow}")) else panic("it's small")
  choices = cows.map(cow => if for_rusty.has(cow) {
    some(Size(0))
  } else if for_tex.has(cow) {
    some(Size(1))
  } else {
    none
  })

  Plan(found, Ceiling { hundredths }, limits, choices)
}

// Each bull's cows, then those for whom every bull is over, and then those who found no room.
// Any that their chosen bull can't take come last, with the reason.
fn outline(plan: Plan) -> Text {
  var groups = List<Text>(), unmet = ""
  for lot in plan.all_lots() {
    cows = plan.cows_in(lot).map(cow => copy plan.pairs.cows[cow].name).sorted().join(" ")
    match lot {
      :chosen_over => if not cows.is_empty() { unmet.add(", over: {cows}") }
      :chosen_full => if not cows.is_empty() { unmet.add(", full: {cows}") }
      else => groups.push(cows)
    }
  }

  groups.join("|") + unmet
}

test "with no limits, each cow has her best bull within the ceiling" {
  plan = ranch_plan([none, none])
  expect outline(plan) is "June Meg Nan|Ivy Lulu|Kate|" | "June Nan|Ivy Lulu Meg|Kate|"
  expect wording.placed(plan) == "5 of 6 cows placed, with an average of 3.13%."
}

test "a cow gives up her best bull to one that has no other, whichever is listed first" {
  plan = ranch_plan([4, 1], cows: each(ranch_cows.lines(), ranch_cows.lines().reversed()))
  expect outline(plan) == "June Lulu Meg Nan|Ivy|Kate|"
  expect wording.placed(plan) == "5 of 6 cows placed, with an average of 4.38%."
}

test "placing one more cow comes before a lower total" {
  (tight, roomier) = (ranch_plan([1, 3]), ranch_plan([1, 4]))
  expect outline(tight) == "Nan|Ivy Lulu Meg|Kate|June"
  expect wording.placed(tight) == "4 of 6 cows placed, with an average of 2.34%."
  expect outline(roomier) == "June|Ivy Lulu Meg Nan|Kate|"
  expect wording.placed(roomier) == "5 of 6 cows placed, with an average of 3.75%."
}

test "if nobody is placed, there's no average" {
  plan = ranch_plan([0, 0])
  expect outline(plan) == "||Kate|Ivy June Lulu Meg Nan"
  expect wording.placed(plan) == "0 of 6 cows placed."
}

test "the ceiling decides who can be placed" {
  (low, high) =
    (ranch_plan([none, none], hundredths: 313), ranch_plan([none, none], hundredths: 1250))
  expect outline(low) == "Nan|Ivy Lulu|June Kate Meg|"
  expect wording.placed(low) == "3 of 6 cows placed, with an average of 1.04%."
  expect wording.placed(high) == "6 of 6 cows placed, with an average of 4.69%."
  expect outline(ranch_plan([none, none], hundredths: each(312, 0)))
    == "|Ivy Lulu|June Kate Meg Nan|"
}

test "figures that are shown alike are still told apart" {
  sixteenth = Fraction.one().halved(times: 4)
  a_hair_more = sixteenth.plus(Fraction.one().halved(times: 190))
  mate = Mate { name: "X", has_unknown_parent: false }
  found = Pairs {
    bulls: [mate, mate, mate],
    cows: [mate],
    figures: [[a_hair_more], [sixteenth], [a_hair_more]],
  }

  expect outline(Plan(found, Ceiling { hundredths: 1000 }, [none, none, none], [none])) == "|X|||"
}

test "a cow goes to her chosen bull, though another is better" {
  plan = ranch_plan([none, none], for_tex: ["Nan"])
  expect outline(plan) is "June Meg|Ivy Lulu Nan|Kate|" | "June|Ivy Lulu Meg Nan|Kate|"
  expect wording.placed(plan) == "5 of 6 cows placed, with an average of 3.75%."
}

test "she keeps her place, even from a cow that has no other" {
  plan = ranch_plan(
    [4, 1],
    cows: each(ranch_cows.lines(), ranch_cows.lines().reversed()),
    for_tex: ["Lulu"],
  )
  expect outline(plan) == "June Meg Nan|Lulu|Kate|Ivy"
  expect wording.placed(plan) == "4 of 6 cows placed, with an average of 3.91%."
}

test "if he's over the ceiling, she's left out and takes none of his room" {
  plan = ranch_plan([3, 0], cows: ["Ivy", "June", "Kate", "Meg", "Nan"], for_rusty: ["Ivy", "Kate"])
  expect outline(plan) == "June Meg Nan|||, over: Ivy Kate"
  expect outline(ranch_plan([none, none], cows: ["Ivy"], for_rusty: ["Ivy"])) == "|||, over: Ivy"
}

test "if he's chosen for more than his limit, the highest figures are left out" {
  plan = ranch_plan([none, 1], for_tex: ["June", "Meg", "Lulu"])
  expect outline(plan) == "Nan|Lulu|Kate|Ivy, over: June, full: Meg"
  expect wording.placed(plan) == "2 of 6 cows placed, with an average of 1.56%."
  expect outline(ranch_plan([none, 0], cows: ["Nan"], for_tex: ["Nan"])) == "|||, full: Nan"
}

test "there's a plan for every way of choosing, and its figures are the same" {
  limits: List<Size?> = each([none, none], [1, 2], [0, 1])
  plain = ranch_plan(limits)
  for code in 0..3.pow(6) {
    choices: List<Size?> =
      List.filled_by(6, cow => [none, some(Size(0)), some(Size(1))][code / 3.pow(cow) % 3])
    plan = Plan(plain.pairs, plain.ceiling, limits, choices)
    expect plan.pairs == plain.pairs
    expect plan.placed().all(pair => (choices[pair.cow] else pair.bull) == pair.bull)
  }
}
