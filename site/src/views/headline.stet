// The coefficient, and how it compares with matings that a breeder knows.
import ../rules/analysis { Analysis }
import ../rules/wording
import ./share_bar { ShareBar }

pub view Headline(analysis: Analysis) {
  coefficient = analysis.breakdown.coefficient

  <section class="panel headline">
    <header><h2>"Inbreeding coefficient of {analysis.name(analysis.subject)}"</h2></header>
    <p class="figure" role="status">
      <strong class="percent">{coefficient.percent()}</strong>
      if not coefficient.is_zero() {
        <span class="exact">"exactly " <b>{coefficient.text()}</b></span>
      }
    </p>
    <p class="hint">
      "The chance that both copies of a gene descend from the same ancestral copy."
    </p>
    <p class="comparison">{wording.comparison(coefficient)}</p>
    <ShareBar analysis={analysis}/>
  </section>
}
