// The coefficient, and how it compares with matings that a breeder knows.
import ../rules/analysis { Analysis }
import ../rules/doubts
import ../rules/reading { Accepted }
import ../rules/wording
import ../session
import ./pair_table
import ./share_bar { ShareBar }

pub view Headline(accepted: Accepted, analysis: Analysis) {
  name = analysis.name(analysis.subject)
  coefficient = analysis.breakdown.coefficient

  <section id="headline" class="panel headline" tabindex="-1">
    <header>
      <h2>"Inbreeding coefficient of {name}"</h2>
      if session.shown_pair is some(pair) {
        <button class="link screen-only" on.click={pair_table.go_back_to(pair)}>
          "Back to the table"
        </button>
      }
      if session.outcome.likely_subject() is some(first) and first != name {
        <button class="link screen-only" on.click={session.choose_subject(first)}>
          "Back to {first}"
        </button>
      }
    </header>
    <p class="figure" role="status">
      <strong class="percent">{coefficient.percent()}</strong>
      if not coefficient.is_zero() {
        <span class="exact">"exactly " <b>{coefficient.text()}</b></span>
      }
    </p>
    <p class="hint">
      "The chance that both copies of a gene descend from the same ancestral copy."
    </p>
    <p class="comparison">{wording.comparison(coefficient)}</p>
    <ShareBar analysis={analysis}/>
    if doubts.note(accepted, analysis) is some(note) { <p class="hint" role="note">{note}</p> }
  </section>
}
