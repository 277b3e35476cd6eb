// The family chart.
import browser
import extra/zoomable { Zoom, Zoomable }
import ../drawing/layout { Layout, Point, descents }
import ../rules/analysis { Analysis }
import ../rules/loops { Loop }
import ../rules/pedigree { Id }
import ../session
import ./animal_card { AnimalCard }
import ./hues { hue_of }
import ./working { Working }

const margin = 24.0

// A smaller chart is centered in this width, so that its cards aren't blown up.
const least_width = 560.0

// In pixels to one of the chart's units. Names are 14 units high, so these make about 11 and 12.
const least_readable = 0.78
const readable = 0.875

pub view Chart(analysis: Analysis) {
  var frame = Point { x: 0.0, y: 0.0 }
  var wants_loop_alone = false
  live family = Layout(analysis.pedigree, analysis.subject, descents(analysis.pedigree))
  live layout = if @wants_loop_alone and session.lit_loop is some(found) {
    loop_alone(analysis, found)
  } else {
    @family
  }

  fn measure(element: HTMLElement) {
    ResizeObserver(_ => {
      box = element.get_bounding_client_rect()
      @frame = Point { x: box.width, y: box.height }
    }).observe(element)
  }

  <section class="panel chart">
    <header><h2>"Family chart"</h2> <Legend/></header>
    <div
      class="frame"
      style.aspect-ratio="{max(@family.width, 2.0 * least_width) / @family.height}"
      on.mount={measure(element)}
    >
      // A different drawing has a new key, and so starts afresh.
      <Zoomed
        key={(analysis.name(analysis.subject), @layout.cards.size)}
        analysis={analysis}
        layout={@layout}
        frame={@frame}
      />
    </div>
    <Working analysis={analysis} wants_loop_alone={edit @wants_loop_alone}/>
  </section>
}

// `frame` is the frame's size in pixels.
view Zoomed(analysis: Analysis, layout: Layout, frame: Point) {
  live best = readable_zoom(layout, frame, session.lit_loop?.ancestor() else analysis.subject)
  var zoom = Zoom(), offered = Zoom()

  // The zoom follows the frame's size until the vet has changed it herself.
  task follow_frame {
    restart on @best

    if @zoom == @offered { @zoom = @best }
    @offered = @best
  }

  <Zoomable
    label="Family chart"
    class.untouched={@zoom == @offered}
    fills={true}
    zoom={edit @zoom}
    most={2.0 * max(@best.scale, layout.frame_width() / least_width)}
  >
    <Drawing analysis={analysis} layout={layout}/>
  </Zoomable>
  if @zoom == @offered and @zoom.scale > 1.0 {
    <p class="hint screen-only">"Drag to see the rest"</p>
  }
}

// Shows the whole chart if its names can be read so, and otherwise the part round this animal.
fn readable_zoom(layout: Layout, frame: Point, animal: Id) -> Zoom {
  whole = min(frame.x / drawn_width(layout), frame.y / (layout.height + margin))
  if whole == 0.0 or whole >= least_readable { return Zoom() }

  // How far the view can move from the chart's middle each way, in the chart's units.
  across = max(0.0, layout.width + margin / 2.0 - frame.x / readable) / 2.0
  down = max(0.0, layout.height + margin - frame.y / readable) / 2.0
  at = layout.cards.first_where(card => card.animal == animal)?.at else panic("it's on the chart")
  right = (at.x + (layout.shape.width() - layout.width) / 2.0).clamp(-across, across)
  below = (at.y - layout.height / 2.0).clamp(-down, down)
  Zoom(scale: readable / whole, x: 0.5 + right * whole / frame.x, y: 0.5 + below * whole / frame.y)
}

fn drawn_width(layout: Layout) -> F64 { max(layout.width + 2.0 * margin, least_width) }

fn loop_alone(analysis: Analysis, found: Loop) -> Layout {
  drawn = descents(analysis.pedigree).filter(it => it.is_on(analysis.subject, found.trail))
  Layout(analysis.pedigree, analysis.subject, drawn)
}

view Legend() {
  <ul class="legend hint">
    <li><i></i>"Sire"</li>
    <li><i class="round"></i>"Dam"</li>
    <li><i class="tinted"></i>"Common ancestor"</li>
    <li><i class="dashed"></i>"Unknown"</li>
  </ul>
}

view Drawing(analysis: Analysis, layout: Layout) {
  width = drawn_width(layout)

  <svg
    class.has-lit={session.lit_loop is not none}
    viewBox="{(layout.width - width) / 2.0} {-margin / 2.0} {width} {layout.height + margin}"
    role="img"
    aria-label="The ancestors of {analysis.name(analysis.subject)}"
  >
    for link in layout.links { <path class="descent" d={link.path()}/> }
    if session.lit_loop is some(found) {
      <LitLinks analysis={analysis} layout={layout} found={found}/>
    }
    for card in layout.cards {
      <AnimalCard analysis={analysis} card={card} shape={layout.shape}/>
    }
  </svg>
}

// Beads run down both sides of the loop, as copies of the ancestor's gene would.
view LitLinks(analysis: Analysis, layout: Layout, found: Loop) {
  <g class="kin-{hue_of(analysis, found.ancestor())}">
    for link in layout.links.filter(it => it.descent.is_on(analysis.subject, found.trail)) {
      <path class="glow" d={link.path()}/>
      <path class="beads" d={link.path()}/>
    }
  </g>
}
