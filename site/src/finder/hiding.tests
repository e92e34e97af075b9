import ../rules/helpers { SmallPattern, picture }
import ../rules/loom { Loom }
import ../rules/samples { samples }

test "a hidden mistake always spoils the cloth" (small: SmallPattern, seed: u64) {
  pattern = small.pattern()
  hidden = mistake_to_hide(Catalog(pattern), Patch.whole(pattern), seed)
  expect picture(hidden.loom(pattern), rows: pattern.length())
    != picture(Loom.intended(pattern), rows: pattern.length())
}

test "flaws of every direction and rhythm come up" {
  (pattern, catalog) = (samples[0], Catalog(samples[0]))
  var seen = List<Symptom>()
  for seed in 0..60 {
    seen.push_unique(symptom_of(mistake_to_hide(catalog, Patch.whole(pattern), u64(seed)), pattern))
  }

  expect seen.size == 6
}
