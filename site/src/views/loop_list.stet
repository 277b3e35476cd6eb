// The loops, as a sum that can be checked by eye.
import ../rules/analysis { Analysis }
import ../rules/loops { Loop }
import ../rules/wording
import ../session
import ./hues { hue_of }

pub view LoopList(analysis: Analysis) {
  breakdown = analysis.breakdown

  <section class="panel loops">
    <header>
      <h2>{wording.loops(analysis.loop_count())}</h2>
      if not breakdown.loops.is_empty() {
        <p class="hint screen-only">"Select one to light it up"</p>
      }
    </header>
    if breakdown.loops.is_empty() {
      <p class="hint">
        "A loop runs from the sire up to an ancestor, and down again to the dam. This pedigree has none."
      </p>
    } else {
      <ol id="loops">
        for at, found in breakdown.loops key at { <Row analysis={analysis} found={found}/> }
      </ol>
      if not breakdown.unlisted.is_zero() {
        <p class="sum unlisted">
          <span>{wording.unlisted(analysis)}</span> <b>{wording.both_ways(breakdown.unlisted)}</b>
        </p>
      }
      <p class="sum total"><span>"Together"</span> <b>{breakdown.coefficient.text()}</b></p>
    }
  </section>
}

view Row(analysis: Analysis, found: Loop) {
  live is_lit = session.lit_loop == found

  <li class="kin-{hue_of(analysis, found.ancestor())}">
    <button class="plain" aria-pressed={@is_lit} on.click={session.toggle_loop(found)}>
      <span class="path">
        for at, animal in found.path() key at {
          if at > 0 { " – " }
          if animal == found.ancestor() {
            <strong>{analysis.name(animal)}</strong>
          } else {
            {analysis.name(animal)}
          }
        }
      </span>
      <span class="amount">
        <b>{found.contribution.text()}</b> <small>{found.contribution.percent()}</small>
      </span>
    </button>
  </li>
}
