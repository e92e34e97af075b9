import ../rules/loom { Loom }
import ../rules/mistake { Mistake }
import ../rules/pattern { Pattern }
import ../rules/symptom { Direction, Spot, direction_of, lines_of, lines_running }
import ./patch { Patch, cell }
import ./weave { Weave }

// The room round a swatch for the arrows that point at its flaw.
const margin = 9

// Some threads or rows to draw attention to.
pub data Marks { direction: Direction = :along, lines: List<Size> = [] }

pub fn marks_of(mistake: Mistake, pattern: Pattern) -> Marks {
  Marks { direction: direction_of(mistake), lines: lines_of(mistake, pattern) }
}

// A piece of the cloth that's woven with a mistake. Its arrows go in the direction that she gave,
// if the flaw has lines that way.
pub view FlawedSwatch(pattern: Pattern, mistake: Mistake, direction: Direction, patch: Patch) {
  live loom = mistake.loom(pattern)
  live lines = lines_running(direction, mistake, pattern)
  live marks = if @lines.is_empty() {
    marks_of(mistake, pattern)
  } else {
    Marks { direction, lines: @lines }
  }

  <Swatch pattern={pattern} loom={@loom} patch={patch} marks={@marks}/>
}

// A piece of any loom's cloth. The styles decide when the veil dims all but the marked lines. A
// spot gets arrows on both its thread and its row.
pub view Swatch(
  pattern: Pattern,
  loom: Loom,
  patch: Patch,
  marks: Marks = Marks {},
  spot: Spot? = none,
) {
  live lines = marks.lines.filter(line => patch.lines(marks.direction).has(line))

  (width, height) = (patch.width(), patch.height())
  pointers = match spot {
    some(at) => arrows(patch, :along, at.thread) + arrows(patch, :across, at.row)
    none => @lines.map(line => arrows(patch, marks.direction, line)).join("")
  }

  <svg
    class="swatch"
    viewBox="{-margin} {-margin} {width + 2 * margin} {height + 2 * margin}"
    aria-hidden="true"
  >
    <svg width={width} height={height}>
      <Weave loom={loom} weft={pattern.weft} patch={patch}/>
      if not @lines.is_empty() {
        <path class="veil" fill-rule="evenodd" d={veil(patch, marks.direction, @lines)}/>
      }
    </svg>
    <path class="arrows" d={pointers}/>
  </svg>
}

// Covers the patch, with a hole for each line.
fn veil(patch: Patch, direction: Direction, lines: [Size]) -> Text {
  holes = lines.map(line => patch.outline(direction, line))
  "M0 0h{patch.width()}v{patch.height()}H0z{holes.join("")}"
}

// A small triangle at each end of a line.
fn arrows(patch: Patch, direction: Direction, line: Size) -> Text {
  if direction == :along {
    x = patch.left_of(line) + cell / 2
    return "M{x} -1l-4 -7h8zM{x} {patch.height() + 1}l-4 7h8z"
  }

  y = patch.top_of(line) + cell / 2
  "M-1 {y}l-7 -4v8zM{patch.width() + 1} {y}l7 -4v8z"
}
