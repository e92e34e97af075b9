// The test weaver at the real page, with a flaw that began after some rows of good cloth.
import test_tabs { BrowserTab, css }
import ../helpers { at_swatches, card, causes_on, choose, compare, heading, open_with, point_at }
import ../pictures/framing { Zoom, changes, patch_for }
import ../pictures/helpers as patches { cloth_at, cut_out }
import ../rules/catalog { Catalog }
import ../rules/helpers as rule_helpers { blocks, drawn_pattern, is_listed_as_lasting, stretched }
import ../rules/loom { Loom, Misstep }
import ../rules/mistake { Mistake }
import ../rules/samples { samples }
import ../rules/symptom { Direction, Spot, Symptom, fitting }
import ./helpers as at_the_page { Weaving, go_to_the_fix, mended }
import ./meanings { mistake_in }

with test_tabs

// She points, takes the swatch with this cause, and goes on to a fix, whose title this gives.
fn fix_from(tab: BrowserTab, hers: Weaving, cause: Str, spot: Spot, zoom: Zoom = :close) -> Text {
  point_at(tab, thread: spot.thread + 1, row: spot.row + 1)
  if zoom == :wide { tab.click("Wide") }
  choose(tab, cause)
  _ = go_to_the_fix(tab, hers, zoom.around(spot, hers.pattern), :english)
  heading(tab)
}

test "in Blocks, good cloth before the flaw doesn't clear a slack frame or a lost tie" {
  (truth, first_row, fix) = each(
    (Mistake.slack_frame(3), 49, "Hang frame 4 again"),
    (:slack_frame(3), 44, "Hang frame 4 again"),
    (:slack_frame(3), 1, "Hang frame 4 again"),
    (:lost_tie(3, 3), 49, "Tie pedal 4 to frame 4"),
  )
  tab = at_swatches("Along the cloth", "More often", pattern: blocks())
  if each(false, true) { tab.click("My cloth was fine until now") }
  hers = Weaving(blocks(), truth, start: first_row - 1, rows: 72)
  swatch = "Frame 4 hangs slack, and never rises"
  expect fix_from(tab, hers, swatch, Spot { thread: 11, row: 59 }) == fix
}

const habit = Mistake.habit(0, :one(1))
const at_row_15 = Spot { thread: 56, row: 14 }

test "a habit that began at row 15 is told from one misstep there" {
  (truth, fix) = each(
    (habit, "Press pedal 1 at step 1"),
    (:misstep(Misstep { row: 14, kind: :pressed(:one(1)) }), "Weave again from the marked row"),
  )
  tab = at_swatches("Across the cloth", "I can’t tell")
  hers = Weaving(samples[0], truth, start: 14, rows: 56)
  expect fix_from(tab, hers, "Step 1 is always woven with pedal 2, not 1", at_row_15) == fix
}

test "it's found from the misstep's wide swatch too, which takes in the good round before it" {
  tab = at_swatches("Across the cloth", "I can’t tell")
  hers = Weaving(samples[0], habit, start: 14, rows: 56)
  expect fix_from(tab, hers, "Row 15 was woven with pedal 2, not 1", at_row_15, zoom: :wide)
    == "Press pedal 1 at step 1"
}

test "whatever row her flaw began in, any swatch that's like her cloth leads to its fix" {
  set_time_limit(5m)
  (seed, direction) = (each(0..6), each(Direction.along, :across))
  pattern = stretched(drawn_pattern(u64(seed)), 1 + seed % 3 * 2)
  spot = Spot { thread: pattern.width() / 2, row: pattern.length() * 3 / 4 }
  tab = open_with(pattern)
  compare(tab, "{if direction == :along { "Along" } else { "Across" }} the cloth", "I can’t tell")
  point_at(tab, thread: spot.thread + 1, row: spot.row + 1)

  truths =
    fitting(Catalog(pattern), Symptom { direction, rhythm: none }).filter(is_listed_as_lasting)
  for number in 1..=12 {
    swatch = card(number)
    named = mistake_in(causes_on(tab, swatch)[0], pattern, :english)
    patch = patch_for(named, pattern, spot, :close)
    shown = cloth_at(named.loom(pattern), patch)
    flaw = changes(named, pattern, patch).min_by(change => change.row) else continue
    for truth in truths.filter(truth => changes(truth, pattern, patch).has(flaw)) {
      for start in [flaw.row, flaw.row * 2 / 3, flaw.row / 3] {
        hers = Weaving(pattern, truth, start: start)
        if cut_out(hers.cloth, patch) != shown { continue }
        tab.click(css(swatch))
        expect mended(tab, hers, patch, :english) == Loom.intended(pattern)
      }
    }
  }
}
