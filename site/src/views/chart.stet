// The family chart.
import extra/zoomable { Zoomable }
import ../drawing/layout { Layout, descents }
import ../rules/analysis { Analysis }
import ../rules/loops { Loop }
import ../session
import ./animal_card { AnimalCard }
import ./hues { hue_of }
import ./working { Working }

const margin = 24.0

// A smaller chart is centered in this width, so that its cards aren't blown up.
const least_width = 560.0

pub view Chart(analysis: Analysis) {
  var wants_loop_alone = false
  live family = Layout(analysis.pedigree, analysis.subject, descents(analysis.pedigree))
  live plan = if @wants_loop_alone and session.lit_loop is some(found) {
    loop_alone(analysis, found)
  } else {
    @family
  }

  <section class="panel chart">
    <header><h2>"Family chart"</h2> <Legend/></header>
    <div
      class="frame"
      style.aspect-ratio="{max(@family.width, 2.0 * least_width) / @family.height}"
    >
      // A different drawing has a new key, and so starts zoomed out.
      <Zoomable
        key={(analysis.name(analysis.subject), @plan.cards.size)}
        label="Family chart"
        fills={true}
        most={max(2.0, 2.0 * @plan.frame_width() / least_width)}
      >
        <Drawing analysis={analysis} plan={@plan}/>
      </Zoomable>
    </div>
    <Working analysis={analysis} wants_loop_alone={edit @wants_loop_alone}/>
  </section>
}

fn loop_alone(analysis: Analysis, found: Loop) -> Layout {
  drawn = descents(analysis.pedigree).filter(it => it.is_on(analysis.subject, found.trail))
  Layout(analysis.pedigree, analysis.subject, drawn)
}

view Legend() {
  <ul class="legend hint">
    <li><i></i>"Sire"</li>
    <li><i class="round"></i>"Dam"</li>
    <li><i class="tinted"></i>"Common ancestor"</li>
    <li><i class="dashed"></i>"Unknown"</li>
  </ul>
}

view Drawing(analysis: Analysis, plan: Layout) {
  width = max(plan.width + 2.0 * margin, least_width)

  <svg
    class.has-lit={session.lit_loop is not none}
    viewBox="{(plan.width - width) / 2.0} {-margin / 2.0} {width} {plan.height + margin}"
    role="img"
    aria-label="The ancestors of {analysis.name(analysis.subject)}"
  >
    for link in plan.links { <path class="descent" d={link.path()}/> }
    if session.lit_loop is some(found) {
      <LitLinks analysis={analysis} plan={plan} found={found}/>
    }
    for card in plan.cards {
      <AnimalCard analysis={analysis} card={card} shape={plan.shape}/>
    }
  </svg>
}

// Beads run down both sides of the loop, as copies of the ancestor's gene would.
view LitLinks(analysis: Analysis, plan: Layout, found: Loop) {
  <g class="kin-{hue_of(analysis, found.ancestor())}">
    for link in plan.links.filter(it => it.descent.is_on(analysis.subject, found.trail)) {
      <path class="glow" d={link.path()}/>
      <path class="beads" d={link.path()}/>
    }
  </g>
}
