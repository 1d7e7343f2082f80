// The board: a ruler, a lane for each row, and the wires that run between the lanes.
import ../rules/layout
import ../rules/marble_labels
import ../state/document
import ../state/playhead
import ../state/selection
import ./ruler { Ruler }
import ./help { Legend }
import ./lane { Lane }
import ./pieces { percent }

pub view Board() {
  <section class="board" class.timed={document.bench.tick_length is not none} aria-label="Timeline">
    <div
      class="sheet"
      style.--margin="{marble_labels.margin(document.bench)}px"
      style.--least-width="{layout.least_width(document.bench.length)}px"
    >
      <Ruler/>
      <div class="lanes" class.tracing={selection.event_id is not none}>
        <div class="overlay">
          <div class="future" style.left="{percent(playhead.tick)}%"></div>
          <Wires/>
        </div>
        for row, drawn in document.rows key row { <Lane row={row} drawn={drawn}/> }
      </div>
    </div>
    <Legend/>
  </section>
}

// The drawing is stretched to fit, so that its units are ticks across and pixels down.
view Wires() {
  live height = document.rows.sum(row => row.height)

  <svg
    viewBox="0 0 {document.bench.length} {@height}"
    preserveAspectRatio="none"
    aria-hidden="true"
  >
    for tick in 0..=document.bench.length by 5 {
      <path class="gridline" d="M{tick} 0V{@height}"/>
    }
    for at, wire in document.rows.flat_map(row => row.wires) key at {
      <g class="wire color-{wire.color}" class.lit={selection.is_lit(wire.cause, wire.effect)}>
        <path d={wire.path}/>
        if wire.bypass is some(bypass) { <path class="bypass" d={bypass}/> }
      </g>
    }
  </svg>
}
