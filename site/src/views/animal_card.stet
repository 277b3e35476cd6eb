// One animal on the family chart.
import ../drawing/layout { Card }
import ../drawing/shape { Shape }
import ../rules/analysis { Analysis }
import ../rules/herd { Role }
import ../session
import ./hues { hue_of }

pub view AnimalCard(analysis: Analysis, card: Card, shape: Shape) {
  live lines = shape.label(analysis.name(card.animal))
  live source = analysis.source(card.animal)
  live place = session.lit_loop?.path().find(card.animal)

  half = shape.height() / 2.0

  <g
    class="animal kin-{hue_of(analysis, card.animal)}"
    class.subject={card.role is none}
    class.common={@source is not none}
    class.lit={@place is not none}
    class.apex={session.lit_loop?.ancestor() == card.animal}
    transform="translate({card.at.x} {card.at.y})"
    data-tip={analysis.name(card.animal)}
  >
    for role in Role.all {
      if analysis.pedigree.animals[card.animal].parent(role) is none {
        <UnknownParent role={role} shape={shape}/>
      }
    }
    <rect
      y={-half}
      width={shape.width()}
      height={shape.height()}
      rx={if card.role == :dam { half } else { 3.0 }}
    />
    for at, line in @lines key at {
      <text
        class="name"
        class.capitals={line == line.upper_ascii()}
        x={shape.width() / 2.0}
        y={12 + 14 * at - 7 * @lines.size}
      >
        {line}
      </text>
    }
    if shape.style == :roomy and @source is some(source) and not source.own_inbreeding.is_zero() {
      <text class="own" x={shape.width() / 2.0} y={half + 14.0}>
        "{source.own_inbreeding.percent()} inbred"
      </text>
    }
    if @place is some(place) {
      <g class="place" transform="translate(0 {-half})">
        <circle r="10"/><text y="4">"{place + 1}"</text>
      </g>
    }
  </g>
}

// Each unknown parent has a mark of its own, and no two are ever joined.
view UnknownParent(role: Role, shape: Shape) {
  (out, apart) = if shape.style == :roomy { (-2.0, 32.0) } else { (14.0, 8.0) }
  (x, y) = (shape.width() + out, if role == :sire { -apart } else { apart })

  <g class="unknown">
    <line x1={shape.width() - 20.0} y1="0" x2={x} y2={y}/>
    <circle cx={x} cy={y} r="7.5"/>
    <text x={x} y={y + 4.0}>"?"</text>
  </g>
}
