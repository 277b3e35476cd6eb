// The family chart.
import extra/zoomable { Zoomable }
import ../drawing/labels { label_lines }
import ../drawing/layout { Card, Layout, card_height, card_width }
import ../rules/analysis { Analysis }
import ../rules/herd { Role }
import ./hues { hue_of }

const margin = 12.0

pub view Chart(analysis: Analysis) {
  live plan = Layout(analysis.pedigree)

  // However large the chart is, it can be enlarged until a few cards fill the frame.
  live most_zoom = max(2.0, max(@plan.width, @plan.height) / (2.0 * card_width))

  <section class="panel chart">
    <header>
      <h2>"Family chart"</h2>
      <ul class="legend hint">
        <li><i></i>"Sire"</li>
        <li><i class="round"></i>"Dam"</li>
        <li><i class="tinted"></i>"Common ancestor"</li>
        <li><i class="dashed"></i>"Unknown"</li>
      </ul>
    </header>
    <div class="frame">
      <Zoomable
        key={(analysis.name(analysis.subject), @plan.cards.size)}
        label="Family chart"
        fills={true}
        most={@most_zoom}
      >
        <svg
          viewBox="{-margin} 0 {@plan.width + 2.0 * margin} {@plan.height}"
          role="img"
          aria-label="The ancestors of {analysis.name(analysis.subject)}"
        >
          for link in @plan.links key (link.child, link.parent) {
            <path class="descent" d={link.path()}/>
          }
          for card in @plan.cards { <AnimalCard analysis={analysis} card={card}/> }
        </svg>
      </Zoomable>
    </div>
  </section>
}

view AnimalCard(analysis: Analysis, card: Card) {
  animal = analysis.pedigree.animals[card.animal]
  lines = label_lines(animal.name)
  source = analysis.sources.first_where(found => found.ancestor == card.animal)

  <g
    class="animal kin-{hue_of(analysis, card.animal)}"
    class.subject={card.role is none}
    class.common={source is not none}
    transform="translate({card.at.x} {card.at.y})"
  >
    <title>{animal.name}</title>
    for role in Role.all {
      if animal.parent(role) is none { <UnknownParent role={role}/> }
    }
    <rect
      y={-card_height / 2.0}
      width={card_width}
      height={card_height}
      rx={if card.role == :dam { card_height / 2.0 } else { 3.0 }}
    />
    for at, line in lines key at {
      <text class="name" x={card_width / 2.0} y={12 + 14 * at - 7 * lines.size}>{line}</text>
    }
    if source is some(found) and not found.own_inbreeding.is_zero() {
      <text class="own" x={card_width / 2.0} y={card_height / 2.0 + 14.0}>
        "{found.own_inbreeding.percent()} inbred"
      </text>
    }
  </g>
}

// Each unknown parent has a mark of its own, and no two are ever joined.
view UnknownParent(role: Role) {
  y = if role == :sire { -32 } else { 32 }
  x = card_width - 2.0

  <g class="unknown">
    <line x1={card_width - 20.0} y1="0" x2={x} y2={y}/>
    <circle cx={x} cy={y} r="8"/>
    <text x={x} y={y + 4}>"?"</text>
  </g>
}
