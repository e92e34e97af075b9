import ../rules/helpers { SmallPattern, order, picture, sarga }
import ../rules/loom { Loom }
import ../rules/pattern { Pattern, ties_of }
import ../rules/samples { samples }

test "a hidden mistake always spoils the cloth" (small: SmallPattern, seed: u64) {
  pattern = small.pattern()
  hidden = mistake_to_hide(Catalog(pattern), Patch.whole(pattern), seed)
  expect picture(hidden.loom(pattern), rows: pattern.length())
    != picture(Loom.intended(pattern), rows: pattern.length())
}

test "flaws of every direction and rhythm come up" {
  (pattern, catalog) = (samples[0], Catalog(samples[0]))
  var seen = List<Symptom>()
  for seed in 0..60 {
    seen.push_unique(symptom_of(mistake_to_hide(catalog, Patch.whole(pattern), u64(seed)), pattern))
  }

  expect seen.size == 6
}

test "a lost tie that the other pedal always covers is never hidden" {
  pattern = Pattern { ..sarga(), ties: ties_of([[0, 1], [1], [2], [3]]), steps: order("1+2 3+4") }
  catalog = Catalog(pattern)
  hidden = List.filled_by(600, seed => mistake_to_hide(catalog, Patch.whole(pattern), u64(seed)))
  expect hidden.any(mistake => mistake is :loose_tie(_, _))
  expect not hidden.has(:loose_tie(0, 1)) and not hidden.has(:loose_tie(1, 1))
}
