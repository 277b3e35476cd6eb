// Which bull goes with which cows.
import big { Integer }
import ./ceiling { Ceiling }
import ./fraction { Fraction }
import ./pairs { Pair, Pairs }
import ./sharing { share_out }

// A cow goes to a bull, or is left out. The last two reasons are for a cow with a chosen bull.
pub type Lot = bull(Size) | all_over | all_full | chosen_over | chosen_full

// What may be said beside a pair's figure, in this order.
pub table Mark | words: Str {
  over         | "over"
  chosen       | "chosen"
  thin         | "thin records"
}

// There's a limit for each bull. Each cow has a lot, and may have a chosen bull.
pub type Plan {
  pub readonly pairs: Pairs,
  pub readonly ceiling: Ceiling,
  pub readonly limits: List<Size?>,
  pub readonly choices: List<Size?>,
  lots: List<Lot>,
}
  claim @limits.size == @pairs.bulls.size and @lots.size == @pairs.cows.size
  claim @choices.size == @lots.size
  claim every bull, limit in @limits {
    if limit is some(most) { @lots.count(it => it == :bull(bull)) <= most }
  }
  claim every cow, lot in @lots {
    if lot is :bull(bull) {
      bull < @limits.size and @ceiling.allows(@pairs.figures[bull][cow])
    }
  }
  // With no chosen bull, no cow is left out while a bull that she could safely go to has room.
  claim every cow, lot in @lots {
    every bull, limit in @limits {
      if @choices[cow] is none
          and lot is not :bull(_)
          and @ceiling.allows(@pairs.figures[bull][cow]) {
        lot == :all_full and limit == @lots.count(it => it == :bull(bull))
      }
    }
  }
  // Nor is she said to have found no room if no bull was within the ceiling.
  claim every cow, lot in @lots {
    if lot == :all_full { @pairs.figures.any(row => @ceiling.allows(row[cow])) }
  }
  // A cow with a chosen bull never goes to another, and only such a cow is left out because of one.
  claim every cow, lot in @lots {
    if @choices[cow] is some(bull) {
      lot == :bull(bull) or lot is :chosen_over | :chosen_full
    } else {
      lot is not :chosen_over | :chosen_full
    }
  }
  // She goes to him unless he's over the ceiling or full, and she's given the true reason.
  claim every cow, lot in @lots {
    if @choices[cow] is some(bull) {
      bull < @limits.size
        and (lot != :chosen_over) == @ceiling.allows(@pairs.figures[bull][cow])
        and (lot != :chosen_full or @limits[bull] == @lots.count(it => it == :bull(bull)))
    }
  }
  // She never loses her place to a cow for whom he wasn't chosen.
  claim every cow, lot in @lots {
    every other, theirs in @lots {
      if lot == :chosen_full and theirs is :bull(bull) and @choices[cow] == bull {
        @choices[other] == bull
      }
    }
  }

pub fn Plan.new(
  take pairs: Pairs,
  ceiling: Ceiling,
  take limits: List<Size?>,
  take choices: List<Size?>,
) -> Plan {
  require limits.size == pairs.bulls.size and choices.size == pairs.cows.size
  require not choices.any(choice => choice is some(bull) and bull >= limits.size)
  claim result.pairs == pairs and result.ceiling == ceiling and result.limits == limits
  claim result.choices == choices

  proposed = share_out(costs(pairs, ceiling), limits, choices)
  lots = List.filled_by(pairs.cows.size, cow => {
    if proposed[cow] is some(bull) { return Lot.bull(bull) }
    if choices[cow] is some(bull) {
      return if ceiling.allows(pairs.figures[bull][cow]) {
        Lot.chosen_full
      } else {
        Lot.chosen_over
      }
    }

    if pairs.figures.any(row => ceiling.allows(row[cow])) { Lot.all_full } else { Lot.all_over }
  })

  // The search isn't proved, so its answer is checked.
  if lots.any(lot => lot is :bull(bull) and bull >= limits.size) { panic("each bull is listed") }
  for bull, limit in limits {
    invariant every done in 0..bull {
      suits_bull(lots, choices, done, limits[done], pairs.figures[done], ceiling)
    }

    if not suits_bull(lots, choices, bull, limit, pairs.figures[bull], ceiling) {
      panic("the search keeps to the rules")
    }
  }

  Plan { pairs, ceiling, limits, choices, lots }
}

// Over one denominator, the figures are whole numbers.
fn costs(pairs: Pairs, ceiling: Ceiling) -> List<List<Integer?>> {
  halvings = pairs.figures.flat_map(row => row.map(figure => figure.halvings)).max() else 0
  List.filled_by(pairs.cows.size, cow => pairs.figures.map(row => {
    if ceiling.allows(row[cow]) {
      some(row[cow].numerator_over(halvings).to_integer())
    } else {
      none
    }
  }))
}

fn suits_bull(
  lots: [Lot],
  choices: [Size?],
  bull: Size,
  limit: Size?,
  figures: [Fraction],
  ceiling: Ceiling,
) -> Bool {
  if figures.size != lots.size or choices.size != lots.size { return false }
  count = lots.count(lot => lot == :bull(bull))
  has_only_chosen = every cow, lot in lots { lot != :bull(bull) or choices[cow] == bull }
  count <= (limit else count) and every cow, lot in lots {
    is_within = ceiling.allows(figures[cow])
    if choices[cow] == bull {
      if is_within {
        lot == :bull(bull) or (lot == :chosen_full and limit == count and has_only_chosen)
      } else {
        lot == :chosen_over
      }
    } else if choices[cow] is none and is_within {
      lot is :bull(_) or (lot == :all_full and limit == count)
    } else {
      lot != :bull(bull)
    }
  }
}

// Each bull's, even with no cows, and then those for which some cow is left out.
pub fn Plan.shown_lots(self) -> List<Lot> {
  claim every lot in @lots { result.has(lot) }
  claim result.all_distinct(lot => lot)

  all = List.filled_by(@limits.size, bull => Lot.bull(bull))
    + [:chosen_over, :chosen_full, :all_over, :all_full]
  prove every lot in @lots {
    if lot is :bull(bull) { all[bull] == lot }
  }

  all.filter(lot => lot is :bull(_) or @lots.has(lot))
}

// Returns them in their list's order.
pub fn Plan.cows_in(self, lot: Lot) -> List<Size> {
  claim every cow, hers in @lots { result.count(it => it == cow) == Int(hers == lot) }

  var found = List<Size>()
  for cow, hers in @lots {
    invariant every other, theirs in @lots {
      found.count(it => it == other) == Int(other < cow and theirs == lot)
    }

    if hers == lot { found.push(cow) }
  }

  found
}

pub fn Plan.placed(self) -> List<Pair> {
  var found = List<Pair>()
  for cow, lot in @lots {
    if lot is :bull(bull) { found.push(Pair { bull, cow }) }
  }

  found
}

// No pair that's placed is over, so only the table shows that mark.
pub fn Plan.marks(self, pair: Pair) -> List<Mark> {
  Mark.all.filter(mark => match mark {
    :over => not @ceiling.allows(@pairs.figure(pair))
    :chosen => @choices[pair.cow] == pair.bull
    :thin => @pairs.has_thin_records(pair)
  })
}

pub fn Plan.has_thin_records(self) -> Bool { @placed().any(pair => @pairs.has_thin_records(pair)) }

// The sum of the placed cows' figures.
pub fn Plan.total(self) -> Fraction {
  var total = Fraction.zero()
  for pair in @placed() { total = total.plus(@pairs.figure(pair)) }
  total
}
