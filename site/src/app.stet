import widgets/toasts
import widgets/tooltips
import ./session
import ./views/ancestor_table { AncestorTable }
import ./views/chart { Chart }
import ./views/editor { Editor }
import ./views/gauge { Gauge }
import ./views/headline { Headline }
import ./views/loop_list { LoopList }
import ./views/refusals { Blank, Circular, Unreadable }
import ./views/subject_picker { SubjectPicker }

view Page() {
  <main on.keydown.escape={session.clear_loop()}>
    <header class="masthead">
      <hgroup>
        <h1>"Bull Pedigree Taken Apart"</h1>
        <p>"How inbred is he, and through whom?"</p>
      </hgroup>
      if session.outcome is :accepted(accepted) {
        <div class="row tools screen-only"><SubjectPicker herd={accepted.herd}/></div>
      }
    </header>
    <Editor/>
    match session.outcome {
      :blank => <Blank/>
      :unreadable(problems) => <Unreadable problems={problems}/>
      :circular(links) => <Circular links={links}/>
      :accepted(_) => <Results/>
    }
    <toasts.ToastList/>
    <tooltips.Tooltips/>
  </main>
}

view Results() {
  analysis = session.results else return

  <Headline analysis={analysis}/>
  <Gauge analysis={analysis}/>
  <Chart analysis={analysis}/>
  <LoopList analysis={analysis}/>
  <AncestorTable analysis={analysis}/>
}
