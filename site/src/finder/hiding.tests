import ../pictures/framing { page_at }
import ../rules/helpers { SmallPattern, order, picture, pulling_twill, twill }
import ../rules/loom { Loom, Misstep }
import ../rules/pattern { Frame, Pattern, ties_of }
import ../rules/samples { samples }
import ../rules/symptom { Spot }
import ../rules/yarn { Yarn }

test "a hidden mistake always spoils the cloth" (small: SmallPattern, seed: u64) {
  pattern = small.pattern()
  hidden = mistake_to_hide(Catalog(pattern), Patch.whole(pattern), seed)
  expect picture(hidden.loom(pattern), rows: pattern.length())
    != picture(Loom.intended(pattern), rows: pattern.length())
}

test "flaws of every direction and rhythm come up" {
  (pattern, catalog) = (samples[0], Catalog(samples[0]))
  var seen = List<Symptom>()
  for seed in 0..60 {
    seen.push_unique(symptom_of(mistake_to_hide(catalog, Patch.whole(pattern), u64(seed)), pattern))
  }

  expect seen.size == 6
}

test "a lost tie that the other pedal always covers is never hidden" {
  pattern = Pattern {
    ..pulling_twill(),
    ties: ties_of([[0, 1], [1], [2], [3]]),
    steps: order("1+2 3+4"),
  }

  catalog = Catalog(pattern)
  hidden = List.filled_by(600, seed => mistake_to_hide(catalog, Patch.whole(pattern), u64(seed)))
  expect hidden.any(mistake => mistake is :lost_tie(_, _))
  expect not hidden.has(:lost_tie(0, 1)) and not hidden.has(:lost_tie(1, 1))
}

// Whether the patch of a cloth is a stretch of the intended one, begun at some step.
fn looks_faultless(hidden: Mistake, pattern: Pattern, patch: Patch) -> Bool {
  shown = picture(hidden.loom(pattern), rows: patch.rows.end)[patch.rows.start..]
  sound = picture(Loom.intended(pattern), rows: pattern.steps.size + shown.size)
  List.filled_by(pattern.steps.size, step => step).any(step => sound[step..][..shown.size] == shown)
}

test "in Diamond, the large picture always has a flaw, and some are skipped or doubled steps" {
  set_time_limit(120s)
  steps = order("1 2 3 4 1 2 3 4 1 2 3 4 3 2 1 4 3 2 1 4 3 2")
  threading: List<Frame> = steps.map(press => Frame(press.lowest()))
  diamond = Pattern { ..twill(), warp: List.filled(88, Yarn.white), threading, steps, weft: :black }
  (catalog, page) = (Catalog(diamond), page_at(Spot { thread: 44, row: 22 }, diamond))
  hidden = List.filled_by(400, seed => mistake_to_hide(catalog, page, u64(seed)))
  expect hidden.count(mistake => looks_faultless(mistake, diamond, page)) == 0
  expect hidden.any(mistake => mistake is :misstep(Misstep { kind: :skipped, .. }))
  expect hidden.any(mistake => mistake is :misstep(Misstep { kind: :doubled, .. }))
}
