import ../rules/catalog { Catalog }
import ../rules/helpers { drawn_pattern, spoiled, twill }
import ../rules/loom { Misstep }
import ../rules/pattern { ties_of }
import ../rules/samples { samples }

const middle = Spot { thread: 56, row: 14 }

fn flaw_of(swatch: Mistake, pointed: Spot) -> Spot {
  look_at_swatch(swatch, samples[0], pointed, :close).spot
}

test "her flaw is the spoiled crossing that's nearest to where she points" {
  // Pedal 0, which weaves row 14, raises frames 0 and 1 alike.
  expect flaw_of(:wrong_frame(56, 1), middle) == Spot { thread: 56, row: 13 }
  expect flaw_of(:snapped(59), middle) == Spot { thread: 59, row: 14 }
}

test "a skipped step's flaw is where the rows break, even if she points at a later one" {
  expect flaw_of(:misstep(Misstep { row: 10, kind: :skipped }), middle).row == 10
}

test "the color of a thread under the weft only counts if the swatch has no other flaw" {
  untied = Pattern { ..twill(), ties: ties_of([[1], [2], [1, 2], [2]]) }
  (crossed, intended) = (Mistake.crossed(3).loom(untied), Loom.intended(untied))
  corner = Spot { thread: 0, row: 0 }
  on_the_face = look_at_swatch(:snapped(1), untied, corner, :close)
  expect on_the_face.is_alike(crossed, intended)

  beneath = look_at_swatch(:crossed(3), untied, corner, :close)
  expect beneath.spot == Spot { thread: 3, row: 0 }
  expect not beneath.is_alike(crossed, intended)
}

test "wherever she points, every flaw's swatch has a spoiled crossing to count from" (
  seed: u64,
  at: u16,
  zoom: Zoom,
) {
  pattern = drawn_pattern(seed)
  pointed = Spot { thread: Int(at) % pattern.width(), row: Int(at) % pattern.length() }
  for swatch in Catalog(pattern).mistakes {
    looms = [swatch.loom(pattern), Loom.intended(pattern)]
    if spoiled(pattern, looms[0], :along).is_empty() { continue }
    look = look_at_swatch(swatch, pattern, pointed, zoom)
    expect differ_at(looms, look.depth, look.spot)
  }
}

test "of two differences that are equally near, the one in the earlier row is taken" {
  looms = [Mistake.habit(0, :one(1)).loom(twill()), Loom.intended(twill())]
  from = Spot { thread: 0, row: 6 }
  expect nearest_difference(twill(), looms, :face, Patch.whole(twill()), from)
    == Spot { thread: 0, row: 4 }
}
