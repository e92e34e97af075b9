// Chooses a mistake to hide in the practice loom.
import random
import ../pictures/framing { changes }
import ../pictures/patch { Patch }
import ../rules/catalog { Catalog }
import ../rules/mistake { Mistake }
import ../rules/symptom { Symptom, symptom_of }

// A single line along the cloth has the most kinds of cause, so it's listed three times.
const symptoms: List<Symptom> = [
  Symptom { direction: :along, rhythm: :once },
  Symptom { direction: :along, rhythm: :once },
  Symptom { direction: :along, rhythm: :once },
  Symptom { direction: :along, rhythm: :each_repeat },
  Symptom { direction: :along, rhythm: :more_often },
  Symptom { direction: :across, rhythm: :once },
  Symptom { direction: :across, rhythm: :each_repeat },
  Symptom { direction: :across, rhythm: :more_often },
]

// The mistake's flaw can be seen in the patch. There's always one, since a snapped thread shows.
pub fn mistake_to_hide(catalog: Catalog, shown: Patch, seed: u64) -> Mistake {
  var rng = random.new(seed), mistakes = copy catalog.mistakes
  wanted = symptoms[rng.below(symptoms.size)]
  rng.shuffle(edit mistakes)
  mistakes.sort_by(mistake => symptom_of(mistake, catalog.pattern) != wanted)
  mistakes.first_where(mistake => not changes(mistake, catalog.pattern, shown).is_empty())
    else panic("no mistake shows")
}
