// The findings as plain text, to send back to the rancher.
import ./analysis { Analysis }
import ./completeness { Completeness }
import ./doubts
import ./loops { Loop }
import ./pairs { Pair }
import ./plan { Lot, Plan }
import ./reading { Accepted }
import ./wording

pub fn report(accepted: Accepted, analysis: Analysis, depth: Int) -> Text {
  coefficient = analysis.breakdown.coefficient
  paragraphs: List<List<Text>> = [
    [
      "Inbreeding coefficient of {analysis.name(analysis.subject)}: {wording.both_ways(coefficient)}",
      wording.comparison(coefficient),
    ],
    if doubts.note(accepted, analysis) is some(note) { [note] } else { [] },
    loop_lines(analysis),
    [wording.unknown_places(Completeness(analysis.pedigree, analysis.subject, depth))],
    doubts.warnings(accepted, analysis),
    doubts.nearest_gaps(analysis, depth).0.map(gap => wording.question(analysis, gap)),
  ]
  written(paragraphs)
}

fn written(paragraphs: [List<Text>]) -> Text {
  paragraphs.filter(lines => not lines.is_empty()).map(lines => lines.join("\n")).join("\n\n")
}

fn loop_lines(analysis: Analysis) -> List<Text> {
  breakdown = analysis.breakdown
  if breakdown.loops.is_empty() { return [] }

  var lines: List<Text> = [
    "{wording.loops(analysis.loop_count())}, with the common ancestor in brackets:",
  ]
  for found in breakdown.loops { lines.push(loop_line(analysis, found)) }
  if not breakdown.unlisted.is_zero() {
    lines.push("{wording.both_ways(breakdown.unlisted)}: {wording.unlisted(analysis)}")
  }

  lines
}

fn loop_line(analysis: Analysis, found: Loop) -> Text {
  names = found.path()
    .map(id => if id == found.ancestor() { "[{analysis.name(id)}]" } else { "{analysis.name(id)}" })
  "{found.contribution.text()}: {names.join(" – ")}"
}

pub fn plan_report(accepted: Accepted, plan: Plan) -> Text {
  var paragraphs: List<List<Text>> = [
    ["Mating plan: {wording.placed(plan)}", wording.ceiling(plan)],
    doubts.plan_warnings(accepted),
    if doubts.plan_note(accepted, plan.pairs) is some(note) { [note] } else { [] },
  ]
  for lot in plan.shown_lots() {
    cows = plan.cows_in(lot)
    paragraphs.push([wording.lot_title(plan, lot)] + cows.map(cow => cow_line(plan, lot, cow)))
  }

  if plan.has_thin_records() { paragraphs.push([wording.thin_records]) }
  written(paragraphs)
}

fn cow_line(plan: Plan, lot: Lot, cow: Size) -> Text {
  name = plan.pairs.cows[cow].name
  if lot is :bull(bull) {
    pair = Pair { bull, cow }
    return "- {name}: {wording.marked(plan.pairs.figure(pair), plan.marks(pair))}"
  }

  if wording.unmet_choice(plan, cow) is some(choice) { "- {name}: {choice}" } else { "- {name}" }
}
