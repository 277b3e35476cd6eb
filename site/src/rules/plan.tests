import ./pairs { Mate, pair_up }
import ./samples { accept, ranch, ranch_cows }
import ./wording

fn ranch_plan(
  limits: List<Size?>,
  hundredths: Size = 625,
  cows: [Str] = ranch_cows.lines(),
) -> Plan {
  :figured(found) =
    pair_up(accept(ranch).herd, ["Rusty", "Tex"], cows.map(cow => "{cow}")) else panic("it's small")
  Plan(found, Ceiling { hundredths }, limits)
}

// Each bull's cows, then those for whom every bull is over, and then those who found no room.
fn outline(plan: Plan) -> Text {
  plan.all_lots()
    .map(lot => plan.cows_in(lot).map(cow => copy plan.pairs.cows[cow].name).sorted().join(" "))
    .join("|")
}

test "with no limits, each cow has her best bull within the ceiling" {
  plan = ranch_plan([none, none])
  expect outline(plan) is "June Meg Nan|Ivy Lulu|Kate|" | "June Nan|Ivy Lulu Meg|Kate|"
  expect wording.placed(plan) == "5 of 6 cows placed, with an average of 3.13%."
}

test "a cow gives up her best bull to one that has no other, whichever is listed first" {
  plan = ranch_plan([4, 1], cows: each(ranch_cows.lines(), ranch_cows.lines().reversed()))
  expect outline(plan) == "June Lulu Meg Nan|Ivy|Kate|"
  expect wording.placed(plan) == "5 of 6 cows placed, with an average of 4.38%."
}

test "placing one more cow comes before a lower total" {
  (tight, roomier) = (ranch_plan([1, 3]), ranch_plan([1, 4]))
  expect outline(tight) == "Nan|Ivy Lulu Meg|Kate|June"
  expect wording.placed(tight) == "4 of 6 cows placed, with an average of 2.34%."
  expect outline(roomier) == "June|Ivy Lulu Meg Nan|Kate|"
  expect wording.placed(roomier) == "5 of 6 cows placed, with an average of 3.75%."
}

test "if nobody is placed, there's no average" {
  plan = ranch_plan([0, 0])
  expect outline(plan) == "||Kate|Ivy June Lulu Meg Nan"
  expect wording.placed(plan) == "0 of 6 cows placed."
}

test "the ceiling decides who can be placed" {
  (low, high) =
    (ranch_plan([none, none], hundredths: 313), ranch_plan([none, none], hundredths: 1250))
  expect outline(low) == "Nan|Ivy Lulu|June Kate Meg|"
  expect wording.placed(low) == "3 of 6 cows placed, with an average of 1.04%."
  expect wording.placed(high) == "6 of 6 cows placed, with an average of 4.69%."
  expect outline(ranch_plan([none, none], hundredths: each(312, 0)))
    == "|Ivy Lulu|June Kate Meg Nan|"
}

test "figures that are shown alike are still told apart" {
  sixteenth = Fraction.one().halved(times: 4)
  a_hair_more = sixteenth.plus(Fraction.one().halved(times: 190))
  mate = Mate { name: "X", has_unknown_parent: false }
  found = Pairs {
    bulls: [mate, mate, mate],
    cows: [mate],
    figures: [[a_hair_more], [sixteenth], [a_hair_more]],
  }

  expect outline(Plan(found, Ceiling { hundredths: 1000 }, [none, none, none])) == "|X|||"
}
