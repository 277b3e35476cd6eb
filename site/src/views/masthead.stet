// The page's title, and the tools for its results.
import icons { Icon }
import ../rules/report { report }
import ../session
import ./copying
import ./subject_picker { SubjectPicker }

pub view Masthead() {
  <header class="masthead">
    <hgroup>
      <h1>"Bull Pedigree Taken Apart"</h1>
      <p>"How inbred is he, and through whom?"</p>
    </hgroup>
    if session.outcome is :accepted(accepted) {
      <div class="row tools screen-only">
        <SubjectPicker herd={accepted.herd}/>
        <button on.click={go_to_plan()}><Icon name={icons.arrow_down}/>"Plan matings"</button>
        if session.results is some(analysis) {
          <button class="wide-only" on.click={Window.print()}>
            <Icon name={icons.printer}/>"Print"
          </button>
          <button
            class="primary"
            on.click={copying.copy_out("report", report(accepted, analysis, session.gauge_depth))}
          >
            <Icon name={icons.clipboard}/>"Copy report"
          </button>
        }
      </div>
    }
  </header>
}

fn go_to_plan() {
  Window.focus("plan-lists")
  Window.scroll_to("plan-lists")
}
