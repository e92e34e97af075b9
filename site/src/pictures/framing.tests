import ../rules/catalog { Catalog }
import ../rules/helpers as rule_helpers { drawn_pattern, spoiled, twill }
import ../rules/lookalikes { group_by_cloth }
import ../rules/loom { Misstep }
import ../rules/pattern { Press, ties_of }
import ../rules/samples { samples }
import ../rules/symptom { Symptom, symptom_of }
import ./helpers { cloth_at }
import ./patch { Span }

const spot = Spot { thread: 50, row: 14 }

test "a flaw near the spot is shown in the patch round the spot" {
  expect patch_for(:snapped(44), samples[0], spot, :close)
    == Patch { threads: Span { start: 42, end: 59 }, rows: Span { start: 6, end: 22 } }
}

test "the patch moves to a flaw that's further away" {
  expect patch_for(:snapped(90), samples[0], spot, :close).threads == Span { start: 82, end: 99 }
}

test "two crossed threads aren't cut apart by the edge of the patch" {
  // The patch round the spot has threads 42 to 58.
  expect patch_for(:crossed(58), samples[0], spot, :close).threads.has(59)
  expect patch_for(:crossed(41), samples[0], spot, :close).threads.has(41)
}

test "the patch moves along a thread to the rows where its flaw shows" {
  // Frames 0 and 1 rise together under the first pedal, which is pressed for 60 rows.
  blocks = Pattern { ..samples[0], steps: List.filled(60, Press.one(0)) + [:one(1)] }
  expect patch_for(:wrong_frame(56, 1), blocks, spot, :close).rows == Span { start: 52, end: 68 }
}

test "crossing two threads that never rise changes nothing on the face of the cloth" {
  untied = Pattern { ..twill(), ties: ties_of([]) }
  expect changes(:crossed(3), untied, Patch.whole(untied)).is_empty()
}

test "wherever she points, a swatch shows some of its flaw" (seed: u64, at: u16, zoom: Zoom) {
  pattern = drawn_pattern(seed)
  pointed = Spot { thread: Int(at) % pattern.width(), row: Int(at) % pattern.length() }
  for mistake in Catalog(pattern).mistakes {
    if changes(mistake, pattern, patch_for(mistake, pattern, pointed, zoom)).is_empty() {
      expect changes(mistake, pattern, Patch.whole(pattern)).is_empty()
    }
  }
}

test "a swatch shows every thread that a slip in one place spoils" (
  seed: u64,
  at: u16,
  zoom: Zoom,
) {
  pattern = drawn_pattern(seed)
  pointed = Spot { thread: Int(at) % pattern.width(), row: Int(at) % pattern.length() }
  for thread in 0..pattern.width() {
    slips: List<Mistake> = [
      :crossed(thread),
      :swapped(thread),
      :snapped(thread),
      :no_heddle(thread),
    ]
    for slip in slips.filter(slip => slip.is_possible(pattern)) {
      patch = patch_for(slip, pattern, pointed, zoom)
      expect spoiled(pattern, slip.loom(pattern), :along).all(line => patch.threads.has(line))
    }
  }
}

test "the large picture never leaves a page on which the flaw shows" {
  set_time_limit(120s)

  // Its cloth takes four pages, which meet after thread 75 and row 22.
  pattern = Pattern {
    ..samples[0],
    warp: samples[0].warp + samples[0].warp[..37],
    steps: samples[0].steps + samples[0].steps[..8],
  }

  pointed = Spot { thread: each(74, 75), row: each(21, 22) }
  page = page_at(pointed, pattern)
  for mistake in Catalog(pattern).mistakes {
    // The rows after these are sound in themselves, so the flaw only shows where they break.
    if mistake is :misstep(Misstep { row, kind: :skipped | :doubled }) and not page.rows.has(row) {
      continue
    }

    expect changes(mistake, pattern, page).is_empty() or page_for(mistake, pattern, pointed) == page
  }
}

// A skipped step and a wrong pedal are alike in a swatch's last row, but they have the same fix.
test "in the samples, flaws of one direction and rhythm with the same picture have the same fix" {
  set_time_limit(120s)
  (pattern, zoom) = (samples[each(0..samples.size)], Zoom.all[each(0, 1)])
  catalog = Catalog(pattern)
  var fixes = Map<(Symptom, Patch, List<Text>), Fix>()
  for group in group_by_cloth(catalog, catalog.mistakes, 100_000) {
    (patch, fix) = (patch_for(group[0], pattern, spot, zoom), fix_for(group[0], pattern))
    shown = cloth_at(group[0].loom(pattern), patch)
    expect fixes.get_or_insert((symptom_of(group[0], pattern), patch, shown), fix) == fix
  }
}
