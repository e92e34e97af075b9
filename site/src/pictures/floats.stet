// Turns a loom's crossings into SVG paths. A float is a stretch where one yarn stays on top, and is
// drawn as a single stroke.
import ../rules/loom { Loom }
import ../rules/yarn { Yarn }
import ./patch { Patch, cell }

// A stroke runs down the middle of its cells. It stops this far short, to leave room for its caps.
const inset = 3

// All the threads of one color. `lengths` has each from end to end, to show between the rows.
pub data Strokes { key yarn: Yarn, lengths: Text = "", floats: Text = "" }

pub data Floats { warp: List<Strokes>, weft: Text, gaps: Text }

pub fn floats_of(loom: Loom, patch: Patch) -> Floats {
  var warp = Map<Yarn, Strokes>(), gaps = "", weft = ""
  for thread in patch.threads.start..patch.threads.end {
    length = "M{patch.left_of(thread) + cell / 2} 0v{patch.height()}"
    match loom.crossing(thread, patch.rows.start) {
      :gap => gaps.add(length)
      :thread_on_top(yarn) | :weft_on_top(yarn) => {
        edit strokes = warp.get_or_insert(yarn, Strokes { yarn })
        strokes.lengths.add(length)
        strokes.floats.add(thread_floats(loom, patch, thread))
      }
    }
  }

  for row in patch.rows.start..patch.rows.end { weft.add(row_floats(loom, patch, row)) }

  Floats { warp: warp.values(), weft, gaps }
}

fn thread_floats(loom: Loom, patch: Patch, thread: Size) -> Text {
  x = patch.left_of(thread) + cell / 2
  is_up = List.filled_by(patch.rows.size(), down => {
    loom.crossing(thread, patch.rows.end - 1 - down) is :thread_on_top(_)
  })

  runs(is_up).map(((start, length)) => "M{x} {start}v{length}").join("")
}

fn row_floats(loom: Loom, patch: Patch, row: Size) -> Text {
  y = patch.top_of(row) + cell / 2
  is_up = List.filled_by(patch.threads.size(), column => {
    loom.crossing(patch.threads.start + column, row) is not :thread_on_top(_)
  })

  runs(is_up).map(((start, length)) => "M{start} {y}h{length}").join("")
}

// Where each float's stroke starts, and how long it is.
fn runs(is_up: [Bool]) -> List<(Int, Int)> {
  var found = List<(Int, Int)>(), at = 0
  for run in is_up.chunks_by(up => up) {
    if run[0] { found.push((at * cell + inset, run.size * cell - 2 * inset)) }
    at += run.size
  }

  found
}
