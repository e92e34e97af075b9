import ../rules/helpers { SmallPattern, drawn_pattern, is_listed_as_lasting, twill }
import ../rules/samples { samples }
import ../rules/symptom { Direction, Rhythm, Spot, Symptom, fitting, nearest_first }

// All the swatches, in the order that the page has them.
fn swatches(
  catalog: Catalog,
  candidates: [Mistake],
  spot: Spot,
  way: Direction,
) -> List<List<Mistake>> {
  group_by_cloth(catalog, nearest_first(candidates, catalog.pattern, spot, way), 100_000)
}

// The model makes every swatch, and then strikes some out.
fn expect_swatches_struck_out(pattern: Pattern, spot: Spot) {
  catalog = Catalog(pattern)
  rhythms: List<Rhythm?> = [:once, :each_repeat, :more_often, none]
  for direction in Direction.all {
    for rhythm in rhythms {
      candidates = fitting(catalog, Symptom { direction, rhythm })
      all = swatches(catalog, candidates, spot, direction)
      kept = all.filter(
        group => group.any(mistake => mistake is :misstep(_) or is_listed_as_lasting(mistake))
      )

      sifted = sift(catalog, candidates, true)
      expect swatches(catalog, sifted.shown, spot, direction) == kept
      expect sifted.hides_a_swatch(catalog) == (kept.size < all.size)
      expect sift(catalog, candidates, false) == Sifted { shown: candidates, hidden: [] }
    }
  }
}

test "the swatches that are left are those with a listed cause, in their order" (seed: u64) {
  set_time_limit(120s)
  pattern = drawn_pattern(seed)
  expect_swatches_struck_out(pattern, Spot { thread: pattern.width() / 2, row: Int(seed % 28) })
}

test "so they are where many mistakes weave alike" (small: SmallPattern) {
  set_time_limit(120s)
  expect_swatches_struck_out(small.pattern(), Spot { thread: 3, row: 14 })
}

test "so they are in every sample" {
  set_time_limit(120s)
  expect_swatches_struck_out(samples[each(0..samples.size)], Spot { thread: 56, row: 14 })
}

test "a slip in setting up stays if its cloth could also have started midway" {
  slips: List<Mistake> = [:no_heddle(2), :crossed(1), :moved_tie(1, 2, 0), :extra_tie(0, 2)]
  expect sift(Catalog(twill()), slips, true) == Sifted {
    shown: [:no_heddle(2), :moved_tie(1, 2, 0)],
    hidden: [:crossed(1), :extra_tie(0, 2)],
  }

  // Frame 5 never rises, and the last thread is the only one on frame 4.
  spare = Pattern { ..twill(), frames: 5, threading: [0, 1, 2, 0, 1, 2, 0, 3] }
  expect sift(Catalog(spare), [:wrong_frame(0, 4), :wrong_frame(7, 0)], true)
    == Sifted { shown: [:wrong_frame(0, 4)], hidden: [:wrong_frame(7, 0)] }
}

test "a slip that changes no crossing doesn't count as a hidden swatch" {
  catalog = Catalog(Pattern { ..twill(), threading: [0, 0, 1, 1] })
  expect not sift(catalog, [:crossed(0), :snapped(0)], true).hides_a_swatch(catalog)
  expect sift(catalog, [:crossed(0), :crossed(1)], true).hides_a_swatch(catalog)
}
