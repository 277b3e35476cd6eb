import ./pairs { Mate, pair_up }
import ./samples { accept, ranch, ranch_cows }
import ./wording

fn ranch_plan(
  limits: List<Size?>,
  hundredths: Size = 625,
  cows: [Str] = ranch_cows.lines(),
  for_rusty: [Str] = [],
  for_tex: [Str] = [],
) -> Plan {
  :figured(found) =
    pair_up(accept(ranch).herd, ["Rusty", "Tex"], cows.map(cow => "{cow}")) else panic("it's small")
  choices = cows.map(cow => if for_rusty.has(cow) {
    some(Size(0))
  } else if for_tex.has(cow) {
    some(Size(1))
  } else {
    none
  })

  Plan(found, Ceiling { hundredths }, limits, choices)
}

// Each lot that has any cows, by its bull or by the reason that they're left out.
fn outline(plan: Plan) -> Text {
  var groups = List<Text>()
  for lot in plan.shown_lots() {
    title = match lot {
      :bull(bull) => plan.pairs.bulls[bull].name[..]
      :chosen_over => "chosen over"
      :chosen_full => "chosen full"
      :all_over => "all over"
      :all_full => "all full"
    }

    cows = plan.cows_in(lot).map(cow => copy plan.pairs.cows[cow].name).sorted()
    if not cows.is_empty() { groups.push("{title}: {cows.join(" ")}") }
  }

  groups.join(" / ")
}

test "with no limits, each cow has her best bull within the ceiling" {
  plan = ranch_plan([none, none])
  expect outline(plan) is "Rusty: June Meg Nan / Tex: Ivy Lulu / all over: Kate"
    | "Rusty: June Nan / Tex: Ivy Lulu Meg / all over: Kate"
  expect wording.placed(plan) == "5 of 6 cows placed, with an average of 3.13%."
}

test "a cow gives up her best bull to one that has no other, whichever is listed first" {
  plan = ranch_plan([4, 1], cows: each(ranch_cows.lines(), ranch_cows.lines().reversed()))
  expect outline(plan) == "Rusty: June Lulu Meg Nan / Tex: Ivy / all over: Kate"
  expect wording.placed(plan) == "5 of 6 cows placed, with an average of 4.38%."
}

test "placing one more cow comes before a lower total" {
  (tight, roomier) = (ranch_plan([1, 3]), ranch_plan([1, 4]))
  expect outline(tight) == "Rusty: Nan / Tex: Ivy Lulu Meg / all over: Kate / all full: June"
  expect wording.placed(tight) == "4 of 6 cows placed, with an average of 2.34%."
  expect outline(roomier) == "Rusty: June / Tex: Ivy Lulu Meg Nan / all over: Kate"
  expect wording.placed(roomier) == "5 of 6 cows placed, with an average of 3.75%."
}

test "if nobody is placed, there's no average" {
  plan = ranch_plan([0, 0])
  expect outline(plan) == "all over: Kate / all full: Ivy June Lulu Meg Nan"
  expect wording.placed(plan) == "0 of 6 cows placed."
}

test "the ceiling decides who can be placed" {
  (low, high) =
    (ranch_plan([none, none], hundredths: 313), ranch_plan([none, none], hundredths: 1250))
  expect outline(low) == "Rusty: Nan / Tex: Ivy Lulu / all over: June Kate Meg"
  expect wording.placed(low) == "3 of 6 cows placed, with an average of 1.04%."
  expect wording.placed(high) == "6 of 6 cows placed, with an average of 4.69%."
  expect outline(ranch_plan([none, none], hundredths: each(312, 0)))
    == "Tex: Ivy Lulu / all over: June Kate Meg Nan"
}

test "figures that are shown alike are still told apart" {
  sixteenth = Fraction.one().halved(times: 4)
  a_hair_more = sixteenth.plus(Fraction.one().halved(times: 190))
  found = Pairs {
    bulls: ["A", "B", "C"].map(name => Mate { name, has_unknown_parent: false }),
    cows: [Mate { name: "X", has_unknown_parent: false }],
    figures: [[a_hair_more], [sixteenth], [a_hair_more]],
  }

  expect outline(Plan(found, Ceiling { hundredths: 1000 }, [none, none, none], [none])) == "B: X"
}

test "a cow goes to her chosen bull, though another is better" {
  plan = ranch_plan([none, none], for_tex: ["Nan"])
  expect outline(plan) is "Rusty: June Meg / Tex: Ivy Lulu Nan / all over: Kate"
    | "Rusty: June / Tex: Ivy Lulu Meg Nan / all over: Kate"
  expect wording.placed(plan) == "5 of 6 cows placed, with an average of 3.75%."
}

test "a cow keeps her place with her chosen bull, even from one that has no other" {
  plan = ranch_plan(
    [4, 1],
    cows: each(ranch_cows.lines(), ranch_cows.lines().reversed()),
    for_tex: ["Lulu"],
  )
  expect outline(plan) == "Rusty: June Meg Nan / Tex: Lulu / all over: Kate / all full: Ivy"
  expect wording.placed(plan) == "4 of 6 cows placed, with an average of 3.91%."
}

test "a cow whose chosen bull is over the ceiling is left out, and takes none of his room" {
  plan = ranch_plan([3, 0], cows: ["Ivy", "June", "Kate", "Meg", "Nan"], for_rusty: ["Ivy", "Kate"])
  expect outline(plan) == "Rusty: June Meg Nan / chosen over: Ivy Kate"
  expect outline(ranch_plan([none, none], cows: ["Ivy"], for_rusty: ["Ivy"])) == "chosen over: Ivy"
}

test "if a bull is chosen for more than his limit, the highest figures are left out" {
  plan = ranch_plan([none, 1], for_tex: ["June", "Meg", "Lulu"])
  expect outline(plan)
    == "Rusty: Nan / Tex: Lulu / chosen over: June / chosen full: Meg / all over: Kate / all full: Ivy"
  expect wording.placed(plan) == "2 of 6 cows placed, with an average of 1.56%."
  expect outline(ranch_plan([none, 0], cows: ["Nan"], for_tex: ["Nan"])) == "chosen full: Nan"
}

test "there's a plan for every way of choosing, and its figures are the same" {
  limits: List<Size?> = each([none, none], [1, 2], [0, 1])
  plain = ranch_plan(limits)
  for code in 0..3.pow(6) {
    choices: List<Size?> =
      List.filled_by(6, cow => [none, some(Size(0)), some(Size(1))][code / 3.pow(cow) % 3])
    plan = Plan(plain.pairs, plain.ceiling, limits, choices)
    expect plan.pairs == plain.pairs
    expect plan.placed().all(pair => (choices[pair.cow] else pair.bull) == pair.bull)
  }
}
