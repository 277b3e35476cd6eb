// The completeness gauge.
import ../drawing/fan
import ../rules/analysis { Analysis }
import ../rules/completeness { Completeness }
import ../rules/wording
import ../session
import ./hues { hue_of }

const depths = [3, 5, 8]

pub view Gauge(analysis: Analysis) {
  live measured = Completeness(analysis.pedigree, analysis.subject, session.gauge_depth)

  <section class="panel gauge">
    <header>
      <h2>"Completeness"</h2>
      <span class="hint screen-only">"Generations"</span>
      <div class="segmented screen-only">
        for depth in depths {
          <button
            class="small"
            aria-label="{depth} generations"
            aria-pressed={depth == session.gauge_depth}
            on.click={session.set_gauge_depth(depth)}
          >
            "{depth}"
          </button>
        }
      </div>
    </header>
    <Fan analysis={analysis} measured={@measured}/>
    <p class="hint">{wording.unknown_places(@measured)}</p>
  </section>
}

view Fan(analysis: Analysis, measured: Completeness) {
  <svg viewBox="-101 -101 202 114" role="img" aria-label="{measured.percent_unknown()}% unknown">
    for ring, generation in measured.generations key ring {
      <g class="ring">
        for at, place in generation.places key at {
          outline = fan.wedge(ring, measured.generations.size, at)
          if place is some(animal) {
            <path
              class="known kin-{hue_of(analysis, animal)}"
              d={outline}
              data-tip={analysis.name(animal)}
            />
          } else {
            <path d={outline}/>
          }
        }
      </g>
    }
    <text class="reading" y="-12">"{measured.percent_unknown()}%"</text>
    <text y="-2">"unknown"</text>
    <text x="-69" y="10">"sire’s side"</text>
    <text x="69" y="10">"dam’s side"</text>
  </svg>
}
