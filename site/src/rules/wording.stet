// Puts the figures into words.
import big { Nat }
import ./analysis { Analysis }
import ./completeness { Completeness, Gap }
import ./fraction { Fraction }
import ./plan { Lot, Mark, Plan }

// From the closest down. Each gives a calf a coefficient of one half to this power.
table Mating    | halvings: Size | pair: Str {
  parent        | 2              | "a sire and his daughter"
  half_siblings | 3              | "half siblings"
  cousins       | 4              | "first cousins"
}

pub fn comparison(coefficient: Fraction) -> Text {
  if coefficient.is_zero() { return "These records show no ancestor on both sides." }
  for mating in Mating.all {
    benchmark = Fraction.one().halved(times: mating.halvings)
    if coefficient.is_less_than(benchmark) { continue }
    relation = if coefficient == benchmark { "The same as" } else { "More than" }
    return "{relation} for a calf of {mating.pair} ({benchmark.percent()})."
  }

  "Less than for a calf of first cousins (6.25%)."
}

pub fn both_ways(fraction: Fraction) -> Text { "{fraction.text()} ({fraction.percent()})" }

pub fn count(number: Nat) -> Text { number.to_integer().to_int()?.with_commas() else "{number}" }

pub fn loops(number: Nat) -> Text {
  match number.to_u64() {
    some(0) => "No loops"
    some(1) => "1 loop"
    else => "{count(number)} loops"
  }
}

pub fn unlisted(analysis: Analysis) -> Text {
  left_out = analysis.loop_count().checked_sub(Nat.from_u64(u64(analysis.breakdown.loops.size)))
    else panic("the listed loops are among those counted")
  "{loops(left_out)} not listed"
}

pub fn unknown_places(measured: Completeness) -> Text {
  places = "{measured.total()} places in {measured.generations.size} generations"
  if measured.unknown() == 0 { return "All {places} are known." }
  verb = if measured.unknown() == 1 { "is" } else { "are" }
  caution = "Unknown animals count as unrelated, so the true coefficient may be higher."
  "{measured.unknown()} of the {places} {verb} unknown. {caution}"
}

pub fn question(analysis: Analysis, gap: Gap) -> Text {
  "Who was {analysis.name(gap.child)}’s {gap.role.name}?"
}

pub fn relation(gap: Gap) -> Text {
  match gap.generation {
    1 => "{gap.role.name}"
    2 => "grand{gap.role.name}"
    3 => "great-grand{gap.role.name}"
    else => "{gap.generation} generations back"
  }
}

pub const thin_records = "“Thin records” means that the bull or the cow has an unknown parent, so she could be his daughter."

pub fn ceiling(plan: Plan) -> Text {
  "Each figure is the calf’s inbreeding coefficient. The ceiling is {plan.ceiling.percent()}."
}

pub fn placed(plan: Plan) -> Text {
  number = plan.placed().size
  share = "{number.with_commas()} of {plan.pairs.cows.size.with_noun("cow", "cows")} placed"
  if number == 0 { return "{share}." }
  "{share}, with an average of {plan.total().percent(divided_by: number)}."
}

pub fn marked(figure: Fraction, marks: [Mark]) -> Text {
  var text = figure.percent()
  for mark in marks { text.add(", {mark.words}") }
  text
}

// For a cow that's left out.
pub fn unmet_choice(plan: Plan, cow: Size) -> Text? {
  "{plan.pairs.bulls[try plan.choices[cow]].name} was chosen"
}

pub fn lot_title(plan: Plan, lot: Lot) -> Text {
  match lot {
    :all_over => "Left out, because every bull is over the ceiling"
    :all_full => "Left out, because the bulls within the ceiling are full"
    :chosen_over => "Left out, because the chosen bull is over the ceiling"
    :chosen_full => "Left out, because the chosen bull is full"
    :bull(bull) => {
      limit = plan.limits[bull].map(most => " (limit {most.with_commas()})") else ""
      "{plan.pairs.bulls[bull].name} has {plan.cows_in(lot).size.with_noun("cow", "cows")}{limit}"
    }
  }
}

expect comparison(Fraction.one().halved(times: 5)).starts_with("Less than")
