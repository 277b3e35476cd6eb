// The coefficient as a bar, cut into its loops.
import ../rules/analysis { Analysis }
import ../rules/fraction { Fraction }
import ../rules/sources { Source }
import ../session
import ./hues { hue_of }

// A loop with less of the bar than this is too thin to see, so it isn't cut from its ancestor's
// part.
const thinnest = 0.01

// The list of loops says all this in words, and takes the keyboard, so the bar is hidden from
// screen readers.
pub view ShareBar(analysis: Analysis) {
  <div class="share-bar" class.has-lit={session.lit_loop is not none} aria-hidden="true">
    for source in analysis.sources { <Part analysis={analysis} source={source}/> }
  </div>
}

view Part(analysis: Analysis, source: Source) {
  whole = analysis.breakdown.coefficient
  name = analysis.name(source.ancestor)
  pieces = analysis.breakdown.loops.filter(found => {
    found.ancestor() == source.ancestor and found.contribution.part_of(whole) >= thinnest
  })

  <div
    class="part kin-{hue_of(analysis, source.ancestor)}"
    style.width="{percent_of(source.contribution, whole)}%"
  >
    <div class="pieces">
      for at, found in pieces key at {
        <span
          role="presentation"
          class.lit={session.lit_loop == found}
          style.width="{percent_of(found.contribution, source.contribution)}%"
          data-tip="{found.contribution.text()} through {name}"
          on.click={session.toggle_loop(found)}
        ></span>
      }
    </div>
    <small>{name}</small>
  </div>
}

fn percent_of(part: Fraction, whole: Fraction) -> F64 { 100.0 * part.part_of(whole) }
