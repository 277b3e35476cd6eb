// The family chart.
import extra/zoomable { Zoomable }
import ../drawing/labels { label_lines }
import ../drawing/layout { Card, Layout, card_height, card_width }
import ../rules/analysis { Analysis }
import ../rules/herd { Role }
import ../rules/loops { Loop }
import ../session
import ./hues { hue_of }
import ./working { Working }

const margin = 12.0

pub view Chart(analysis: Analysis) {
  live plan = Layout(analysis.pedigree)

  // However large the chart is, it can be enlarged until a few cards fill the frame.
  live most_zoom = max(2.0, max(@plan.width, @plan.height) / (2.0 * card_width))

  <section class="panel chart">
    <header>
      <h2>"Family chart"</h2>
      <ul class="legend hint">
        <li><i></i>"Sire"</li>
        <li><i class="round"></i>"Dam"</li>
        <li><i class="tinted"></i>"Common ancestor"</li>
        <li><i class="dashed"></i>"Unknown"</li>
      </ul>
    </header>
    <div class="frame">
      <Zoomable
        key={(analysis.name(analysis.subject), @plan.cards.size)}
        label="Family chart"
        fills={true}
        most={@most_zoom}
      >
        <svg
          class.has-lit={session.lit_loop is not none}
          viewBox="{-margin} 0 {@plan.width + 2.0 * margin} {@plan.height}"
          role="img"
          aria-label="The ancestors of {analysis.name(analysis.subject)}"
        >
          for link in @plan.links key (link.child, link.parent) {
            <path class="descent" d={link.path()}/>
          }
          if session.lit_loop is some(found) {
            <LitLinks analysis={analysis} plan={@plan} found={found}/>
          }
          for card in @plan.cards { <AnimalCard analysis={analysis} card={card}/> }
        </svg>
      </Zoomable>
    </div>
    <Working analysis={analysis}/>
  </section>
}

// Beads run down both sides of the loop, as copies of the ancestor's gene would.
view LitLinks(analysis: Analysis, plan: Layout, found: Loop) {
  links = plan.links_along([analysis.subject] + found.trail.by_sire)
    + plan.links_along([analysis.subject] + found.trail.by_dam)

  <g class="kin-{hue_of(analysis, found.ancestor())}">
    for link in links key (link.child, link.parent) {
      <path class="glow" d={link.path()}/>
      <path class="beads" d={link.path()}/>
    }
  </g>
}

view AnimalCard(analysis: Analysis, card: Card) {
  animal = analysis.pedigree.animals[card.animal]
  lines = label_lines(animal.name)
  source = analysis.source(card.animal)
  place = session.lit_loop?.path().find(card.animal)

  <g
    class="animal kin-{hue_of(analysis, card.animal)}"
    class.subject={card.role is none}
    class.common={source is not none}
    class.lit={place is not none}
    transform="translate({card.at.x} {card.at.y})"
  >
    <title>{animal.name}</title>
    for role in Role.all {
      if animal.parent(role) is none { <UnknownParent role={role}/> }
    }
    <rect
      y={-card_height / 2.0}
      width={card_width}
      height={card_height}
      rx={if card.role == :dam { card_height / 2.0 } else { 3.0 }}
    />
    for at, line in lines key at {
      <text class="name" x={card_width / 2.0} y={12 + 14 * at - 7 * lines.size}>{line}</text>
    }
    if source is some(found) and not found.own_inbreeding.is_zero() {
      <text class="own" x={card_width / 2.0} y={card_height / 2.0 + 14.0}>
        "{found.own_inbreeding.percent()} inbred"
      </text>
    }
    if place is some(at) {
      <g class="place" transform="translate(14 {-card_height / 2.0 - 3.0})">
        <circle r="10"/>
        <text y="4">"{at + 1}"</text>
      </g>
    }
  </g>
}

// Each unknown parent has a mark of its own, and no two are ever joined.
view UnknownParent(role: Role) {
  y = if role == :sire { -32 } else { 32 }
  x = card_width - 2.0

  <g class="unknown">
    <line x1={card_width - 20.0} y1="0" x2={x} y2={y}/>
    <circle cx={x} cy={y} r="8"/>
    <text x={x} y={y + 4}>"?"</text>
  </g>
}
