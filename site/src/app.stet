import widgets/toasts
import widgets/tooltips
import ./planning
import ./rules/analysis { Analysis }
import ./rules/reading { Accepted }
import ./session
import ./views/ancestor_table { AncestorTable }
import ./views/chart { Chart }
import ./views/editor { Editor }
import ./views/gauge { Gauge }
import ./views/headline { Headline }
import ./views/loop_list { LoopList }
import ./views/masthead { Masthead }
import ./views/mating_plan { MatingPlan }
import ./views/pair_table { PairTable }
import ./views/plan_lists { PlanLists }
import ./views/questions { Questions, Warnings }
import ./views/refusals { Blank, Circular, TooLarge, Unreadable }

view Page() {
  <main on.keydown.escape={session.clear_loop()}>
    <Masthead/>
    <Editor/>
    match session.outcome {
      :blank => <Blank/>
      :unreadable(problems) => <Unreadable problems={problems}/>
      :circular(links) => <Circular links={links}/>
      :accepted(accepted) => if session.results is some(analysis) {
        <Results accepted={accepted} analysis={analysis}/>
      } else {
        <TooLarge/>
      }
    }
    <PlanLists/>
    if planning.current is some(plan) { <PairTable plan={plan}/> }
    <MatingPlan/>
    <toasts.ToastList/>
    <tooltips.Tooltips/>
  </main>
}

view Results(accepted: Accepted, analysis: Analysis) {
  <Headline accepted={accepted} analysis={analysis}/>
  <Gauge analysis={analysis}/>
  <Warnings accepted={accepted} analysis={analysis}/>
  <Chart analysis={analysis}/>
  <LoopList analysis={analysis}/>
  if not analysis.sources.is_empty() { <AncestorTable analysis={analysis}/> }
  <Questions analysis={analysis}/>
}
