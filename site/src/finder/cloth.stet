// The large picture of the cloth, as it lies on the loom.
import messages
import ../pictures/floats { floats_of }
import ../pictures/patch { Patch, Span, cell, page_with }
import ../pictures/weave { Weave }
import ../rules/loom { Loom }
import ../rules/symptom { Direction }
import ./search

// A larger cloth is shown a page at a time.
const most_threads = 144
const most_rows = 42

table Say                                       | text: Literal? {
  intended(name: Text)                          | `{name}, as it should weave`
  flawed(name: Text)                            | `{name}, with the flaw that you chose`
  sizes(threads: Int, frames: Int, pedals: Int) | `{threads} threads · {frames} frames · {pedals} pedals`
}

Say is translated

pub view Cloth() {
  live chosen = if search.stage is :at_loom(visit) { some(visit.swatch) } else { none }
  live loom = if @chosen is some(swatch) {
    swatch.loom(search.pattern)
  } else {
    Loom.intended(search.pattern)
  }

  live patch = Patch {
    threads: page_with(search.spot.thread, most_threads, search.pattern.width()),
    rows: page_with(search.spot.row, most_rows, search.pattern.length()),
  }

  pattern = search.pattern
  title = say(if @chosen is none { :intended(pattern.name) } else { :flawed(pattern.name) })

  <section class="cloth">
    <header>
      <hgroup>
        <h2>{title}</h2>
        <p>{say(:sizes(pattern.width(), pattern.frames, pattern.pedals))}</p>
      </hgroup>
    </header>
    <div class="on-loom" style.max-width="{@patch.width() * 3 / 2}px">
      <BareWarp loom={@loom} threads={@patch.threads}/>
      <svg
        id="cloth"
        viewBox="0 0 {@patch.width()} {@patch.height()}"
        role="img"
        aria-label={title}
        class.pointing={search.stage is :comparing(_)}
        on.click={search.point_at(@patch.spot_at(event.x / event.width, event.y / event.height))}
      >
        <Weave loom={@loom} weft={pattern.weft} patch={@patch}/>
        if search.stage is :comparing(symptom) {
          <Marker patch={@patch} direction={symptom.direction}/>
        }
      </svg>
    </div>
  </section>
}

// Outlines the line that she's pointing at, and rings the spot on it.
view Marker(patch: Patch, direction: Direction) {
  spot = search.spot

  <g class="marker">
    <path d={patch.outline(direction, spot.line(direction))}/>
    <circle
      cx={patch.left_of(spot.thread) + cell / 2}
      cy={patch.top_of(spot.row) + cell / 2}
      r="34"
    />
  </g>
}

// The threads that are still to be woven, which run on toward the reed.
view BareWarp(loom: Loom, threads: Span) {
  patch = Patch { threads, rows: Span { start: 0, end: 3 } }

  <svg class="bare-warp" viewBox="0 0 {patch.width()} {patch.height()}" aria-hidden="true">
    for strokes in floats_of(loom, patch).warp {
      <path d={strokes.lengths} stroke={strokes.yarn.shade} stroke-width="5"/>
      <path d={strokes.lengths} stroke={strokes.yarn.color} stroke-width="3.6"/>
    }
  </svg>
}
