// How the lit loop's contribution is worked out.
import ../rules/analysis { Analysis }
import ../rules/loops { Loop }
import ../session
import ./hues { hue_of }

pub view Working(analysis: Analysis, edit wants_loop_alone: Bool) {
  <div class="working" aria-live="polite">
    if session.lit_loop is some(found) {
      <Formula analysis={analysis} found={found}/>
      <label class="screen-only">
        <input type="checkbox" role="switch" checked={edit @wants_loop_alone}/> "Loop alone"
      </label>
    } else {
      <p class="formula">"(½)" <sup>"n"</sup> " × (1 + F)"</p>
      <p class="hint">
        "Each loop adds this much, where n counts its animals from the sire round to the dam, and F is the common ancestor’s own inbreeding."
      </p>
    }
  </div>
}

view Formula(analysis: Analysis, found: Loop) {
  ancestor = analysis.name(found.ancestor())
  count = found.path().size
  own = analysis.source(found.ancestor())?.own_inbreeding else panic("a loop has a common ancestor")

  <p class="formula kin-{hue_of(analysis, found.ancestor())}">
    "(½)" <sup>"{count}"</sup> " × (1 + {own.text()}) = " <b>{found.contribution.text()}</b>
  </p>
  <p class="hint">
    "The chance is halved for each of the {count} numbered animals. "
    if own.is_zero() {
      "{ancestor} has no known inbreeding to add."
    } else {
      "{ancestor} was {own.percent()} inbred, which adds to it."
    }
  </p>
}
