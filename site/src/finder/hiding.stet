// Chooses a mistake to hide in the practice loom.
import random
import ../pictures/framing { changes }
import ../pictures/look { Depth }
import ../pictures/patch { Patch }
import ../rules/catalog { Catalog }
import ../rules/loom { Loom }
import ../rules/mistake { Mistake }
import ../rules/pattern { Pattern }
import ../rules/symptom { Spot, Symptom, symptom_of }

// A single line along the cloth has the most kinds of cause, so it's listed three times.
const symptoms: List<Symptom> = [
  Symptom { direction: :along, rhythm: :once },
  Symptom { direction: :along, rhythm: :once },
  Symptom { direction: :along, rhythm: :once },
  Symptom { direction: :along, rhythm: :each_repeat },
  Symptom { direction: :along, rhythm: :more_often },
  Symptom { direction: :across, rhythm: :once },
  Symptom { direction: :across, rhythm: :each_repeat },
  Symptom { direction: :across, rhythm: :more_often },
]

// Her cloth has no row numbers, so a patch looks sound if the intended cloth has it at any step.
spec fn looks_sound(loom: Loom, patch: Patch, pattern: Pattern) -> Bool {
  any step in 0..pattern.steps.size {
    every spot: Spot {
      if patch.has(spot) {
        Depth.face.seen(loom, spot) == Depth.face.seen(Loom.intended(pattern), Spot {
          ..spot,
          row: spot.row - patch.rows.start + step,
        })
      }
    }
  }
}

// The mistake's flaw can be seen in the patch. There's always one, since a snapped thread shows.
pub fn mistake_to_hide(catalog: Catalog, shown: Patch, seed: u64) -> Mistake {
  require shown.is_within(catalog.pattern)
  claim not looks_sound(result.loom(catalog.pattern), shown, catalog.pattern)

  var rng = random.new(seed), mistakes = copy catalog.mistakes
  wanted = symptoms[rng.below(symptoms.size)]
  rng.shuffle(edit mistakes)
  mistakes.sort_by(mistake => symptom_of(mistake, catalog.pattern) != wanted)
  mistakes.first_where(mistake => not changes(mistake, catalog.pattern, shown).is_empty())
    else panic("no mistake shows")
}
