// What to check with the rancher.
import ../rules/analysis { Analysis }
import ../rules/doubts
import ../rules/reading { Accepted }
import ../rules/wording
import ../session

pub view Warnings(accepted: Accepted, analysis: Analysis) {
  for warning in doubts.warnings(accepted, analysis) { <p class="alert warning">{warning}</p> }
}

pub view Questions(analysis: Analysis) {
  (nearest, others) = doubts.nearest_gaps(analysis, session.gauge_depth)

  <section class="panel questions">
    <header><h2>"Ask the rancher"</h2> <p class="hint">"The nearest gaps matter most"</p></header>
    if nearest.is_empty() {
      <p>"No parent is missing in {session.gauge_depth} generations."</p>
    }
    <ul>
      for at, gap in nearest key at {
        <li>
          <span>{wording.question(analysis, gap)}</span> <span class="hint">
            {wording.relation(gap)}
          </span>
        </li>
      }
    </ul>
    if others > 0 { <p class="hint">"The chart marks {others} more."</p> }
  </section>
}
