// Chooses the patch of cloth that each picture shows.
import ../rules/fix { Fix, fix_for }
import ../rules/loom { Loom }
import ../rules/mistake { Mistake }
import ../rules/pattern { Pattern }
import ../rules/symptom { Spot, direction_of, lines_of, nearest_line, rhythm_of }
import ./patch { Patch, Span, page_with, span_around }

// The large picture shows this much, and a larger cloth a page at a time.
const most_threads = 144
const most_rows = 42

pub fn page_at(spot: Spot, pattern: Pattern) -> Patch {
  Patch {
    threads: page_with(spot.thread, most_threads, pattern.width()),
    rows: page_with(spot.row, most_rows, pattern.length()),
  }
}

pub table Zoom | threads: Size | rows: Size {
  close        | 17            | 16
  wide         | 45            | 28
}

pub fn Zoom.around(self, spot: Spot, pattern: Pattern) -> Patch {
  Patch.around(spot, @threads, @rows, pattern)
}

pub fn patch_for(mistake: Mistake, pattern: Pattern, spot: Spot, zoom: Zoom) -> Patch {
  showing(mistake, pattern, spot, middle => zoom.around(middle, pattern))
}

// The large picture stays on her page if a flaw that repeats shows there, even if it has a nearer
// line on the next.
pub fn page_for(mistake: Mistake, pattern: Pattern, spot: Spot) -> Patch {
  page = page_at(spot, pattern)
  does_repeat = rhythm_of(mistake, pattern) != :once
  if does_repeat and not changes(mistake, pattern, page).is_empty() { return page }
  showing(mistake, pattern, spot, middle => page_at(middle, pattern))
}

// The fix for a misstep names a row of the large picture, so that turns to the row's flaw if the
// row isn't on its page.
pub fn page_with_row(
  page: Patch,
  row: Size,
  mistake: Mistake,
  pattern: Pattern,
  spot: Spot,
) -> Patch {
  claim result.rows.has(row)

  if page.rows.has(row) { return page }
  whole_row = Patch { ..Patch.whole(pattern), rows: Span { start: row, end: row + 1 } }
  nearest = changes(mistake, pattern, whole_row).min_by(at => at.distance_to(spot)) else spot
  page_at(nearest.on_line(:across, row), pattern)
}

// Pictures are easiest to compare if they all show the same patch, so this is the one at the spot,
// unless the flaw can't be seen there.
fn showing(mistake: Mistake, pattern: Pattern, spot: Spot, patch_at: fn(Spot) -> Patch) -> Patch {
  usual = patch_at(spot)
  direction = direction_of(mistake)
  line = nearest_line(mistake, pattern, spot) else return usual

  // Half of a crossed pair looks like one thread on the wrong frame.
  needed: List<Size> = if rhythm_of(mistake, pattern) == :once {
    lines_of(mistake, pattern)
  } else {
    [line]
  }

  is_in_view = needed.all(each => usual.lines(direction).has(each))
  middle = if is_in_view { spot } else { spot.on_line(direction, line) }
  patch = patch_at(middle)
  if not changes(mistake, pattern, patch).is_empty() { return patch }

  // A pattern that's woven in blocks can hide a flaw for many rows or threads.
  nearest = changes(mistake, pattern, Patch.whole(pattern)).min_by(at => at.distance_to(middle))
  patch_at(nearest else middle)
}

// The fix for a misstep goes by the arrows on the row to unweave, so its picture has to have that
// row.
pub fn patch_for_fix(fix: Fix, mistake: Mistake, pattern: Pattern, spot: Spot) -> Patch {
  require mistake.is_possible(pattern) and fix == fix_for(mistake, pattern)
  claim if fix is :reweave(row) { result.rows.has(row) }

  patch = patch_for(mistake, pattern, spot, :close)
  :reweave(row) = fix else return patch
  if patch.rows.has(row) { return patch }
  Patch { ..patch, rows: span_around(row, Zoom.close.rows, pattern.length()) }
}

// The crossings of a patch that a mistake changes, on the side of the cloth that faces up.
pub fn changes(mistake: Mistake, pattern: Pattern, patch: Patch) -> List<Spot> {
  (loom, intended) = (mistake.loom(pattern), Loom.intended(pattern))
  var found = List<Spot>()
  for thread in patch.threads.start..patch.threads.end {
    for row in patch.rows.start..patch.rows.end {
      (woven, meant) = (loom.crossing(thread, row), intended.crossing(thread, row))
      is_covered = woven is :weft_on_top(_) and meant is :weft_on_top(_)
      if woven != meant and not is_covered { found.push(Spot { thread, row }) }
    }
  }

  found
}
