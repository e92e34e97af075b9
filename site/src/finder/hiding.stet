// Chooses a mistake to hide in the practice loom.
import random
import ../pictures/framing { changes }
import ../pictures/patch { Patch }
import ../rules/catalog { Catalog }
import ../rules/loom { Loom }
import ../rules/mistake { Mistake }
import ../rules/pattern { Pattern }
import ../rules/symptom { Spot, Symptom, symptom_of }
import ../search/look { Depth, Look }

// A single line along the cloth has the most kinds of cause, so it's listed three times.
const symptoms: List<Symptom> = [
  Symptom { direction: :along, rhythm: :once },
  Symptom { direction: :along, rhythm: :once },
  Symptom { direction: :along, rhythm: :once },
  Symptom { direction: :along, rhythm: :each_repeat },
  Symptom { direction: :along, rhythm: :more_often },
  Symptom { direction: :across, rhythm: :once },
  Symptom { direction: :across, rhythm: :each_repeat },
  Symptom { direction: :across, rhythm: :more_often },
]

// Her cloth has no row numbers, so a patch looks sound if the intended cloth has it at any step.
spec fn looks_sound(loom: Loom, patch: Patch, pattern: Pattern) -> Bool {
  any step in 0..pattern.steps.size {
    every spot: Spot {
      if patch.has(spot) {
        Depth.face.seen(loom, spot) == Depth.face.seen(Loom.intended(pattern), Spot {
          ..spot,
          row: spot.row - patch.rows.start + step,
        })
      }
    }
  }
}

// The mistake's flaw can be seen in the patch. There's always one, since a snapped thread shows.
pub fn mistake_to_hide(catalog: Catalog, shown: Patch, seed: u64) -> Mistake {
  require shown.is_within(catalog.pattern)
  claim not looks_sound(result.loom(catalog.pattern), shown, catalog.pattern)

  var rng = random.new(seed), mistakes = copy catalog.mistakes
  wanted = symptoms[rng.below(symptoms.size)]
  rng.shuffle(edit mistakes)
  mistakes.sort_by(mistake => symptom_of(mistake, catalog.pattern) != wanted)
  mistakes.first_where(mistake => can_be_seen(mistake, shown, catalog.pattern))
    else panic("no mistake shows")
}

// After a skipped or a doubled step, the rows differ from the pattern's but are sound in
// themselves.
fn can_be_seen(mistake: Mistake, patch: Patch, pattern: Pattern) -> Bool {
  require mistake.is_possible(pattern) and patch.is_within(pattern)
  claim if result { not looks_sound(mistake.loom(pattern), patch, pattern) }

  spot = changes(mistake, pattern, patch).first() else return false
  look = Look { patch, spot, depth: :face }
  (loom, intended) = (mistake.loom(pattern), Loom.intended(pattern))
  for step in 0..pattern.steps.size {
    if look.rows_alike(loom, intended, step) == patch.rows.size() { return false }
  }

  true
}
