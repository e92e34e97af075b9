// The large picture of the cloth, as it lies on the loom.
import messages
import ../pictures/floats { floats_of }
import ../pictures/framing { page_at, page_for, page_with_row }
import ../pictures/patch { Patch, Span, cell }
import ../pictures/weave { Weave }
import ../rules/loom { Loom }
import ../search/inquiry { row_to_unweave }
import ../words/places { kind_name, sizes_of }
import ./practice
import ./practicing { PracticeButtons }
import ./search

table Say                     | text: Literal? {
  intended(name: Text)        | `{name}, as it should weave`
  flawed(name: Text)          | `{name}, with the flaw that you chose`
  hiding(name: Text)          | `{name}, with a mistake hidden in it`
  part(first: Int, last: Int) | `showing threads {first} to {last}`
}

Say is translated

pub view Cloth() {
  live chosen = match search.stage {
    :looking(visit, _) | :at_loom(visit) => some(visit.chosen())
    else => none
  }

  live marked_row = match search.stage {
    :at_loom(visit) => row_to_unweave(search.pattern, visit.rivals)
    else => none
  }

  live page = match @chosen {
    some(mistake) if practice.hidden is none => page_for(mistake, search.pattern, search.spot)
    else => page_at(search.spot, search.pattern)
  }

  live patch = match (@marked_row, @chosen) {
    (some(row), some(mistake)) => page_with_row(@page, row, mistake, search.pattern, search.spot)
    else => @page
  }

  live loom = practice.loom else @chosen?.loom(search.pattern) else Loom.intended(search.pattern)

  pattern = search.pattern
  title = title_for(pattern.name, @chosen is not none)

  <section class="cloth">
    <header>
      <hgroup>
        <h2>{title}</h2>
        <Sizes shown={@patch.threads}/>
        <p class="kind">{kind_name(pattern.kind)}</p>
      </hgroup>
      <PracticeButtons/>
    </header>
    // The key makes a new practice cloth weave itself in.
    <div
      class="on-loom"
      role="img"
      aria-label={title}
      key={(practice.hidden, practice.is_solved)}
      style.max-width="{@patch.width() * 3 / 2}px"
    >
      <BareWarp loom={@loom} threads={@patch.threads}/>
      // A tap is a shortcut for the sliders beside the swatches, which the keyboard can reach.
      <svg
        id="cloth"
        viewBox="0 0 {@patch.width()} {@patch.height()}"
        role="presentation"
        on.click={search.point_at(@patch.spot_at(event.x / event.width, event.y / event.height))}
      >
        <Weave loom={@loom} weft={pattern.weft} patch={@patch}/>
        if not practice.is_solved { <Marker patch={@patch} row={@marked_row}/> }
      </svg>
    </div>
  </section>
}

fn title_for(name: Str, is_chosen: Bool) -> Text {
  if practice.hidden is none {
    return say(if is_chosen { :flawed(name) } else { :intended(name) })
  }

  say(if practice.is_solved { :intended(name) } else { :hiding(name) })
}

view Sizes(shown: Span) {
  pattern = search.pattern

  <p>
    {sizes_of(pattern)}
    if shown.size() < pattern.width() { " · {say(:part(shown.start + 1, shown.end))}" }
  </p>
}

// Rings the spot that she has pointed at, and outlines its line while she compares swatches. A
// `row` to unweave is outlined in the ring's place, so that only one row is marked.
view Marker(patch: Patch, row: Size?) {
  spot = search.spot

  <g class="marker">
    if search.stage is :comparing(symptom) {
      <path d={patch.outline(symptom.direction, spot.line(symptom.direction))}/>
    }
    if row is some(marked) {
      <path d={patch.outline(:across, marked)}/>
    } else if search.stage is :comparing(_) or spot != search.middle_of(search.pattern) {
      <circle
        cx={patch.left_of(spot.thread) + cell / 2}
        cy={patch.top_of(spot.row) + cell / 2}
        r="34"
      />
    }
  </g>
}

// The threads that are still to be woven, which run on toward the reed.
view BareWarp(loom: Loom, threads: Span) {
  patch = Patch { threads, rows: Span { start: 0, end: 3 } }

  <svg class="bare-warp" viewBox="0 0 {patch.width()} {patch.height()}" aria-hidden="true">
    for strokes in floats_of(loom, patch).warp {
      <path d={strokes.lengths} stroke={strokes.yarn.shade} stroke-width="5"/>
      <path d={strokes.lengths} stroke={strokes.yarn.color} stroke-width="3.6"/>
    }
  </svg>
}
