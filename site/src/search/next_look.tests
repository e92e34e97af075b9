import ../pictures/helpers { cloth_at }
import ../rules/catalog { Catalog }
import ../rules/helpers as rule_helpers { blocks, drawn_pattern, spoiled, stretched, twill }
import ../rules/loom { Misstep, MisstepKind }
import ../rules/pattern { ties_of }
import ../rules/samples { samples }
import ../rules/symptom { Direction, Symptom, fitting }
import ./choices { choices_at }
import ./rivals { rivals_of }

const middle = Spot { thread: 56, row: 14 }
const along = Symptom { direction: :along, rhythm: none }
const across = Symptom { direction: :across, rhythm: none }

// A swatch's rivals, and the place of the second look.
fn rivals_and_look(
  pattern: Pattern,
  symptom: Symptom,
  swatch: Mistake,
  pointed: Spot,
  zoom: Zoom = :close,
) -> (List<Mistake>, Spot?) {
  taken = TakenSwatch(swatch, pattern, pointed, zoom)
  rivals = rivals_of(Catalog(pattern), symptom, taken)
  (rivals, next_look(pattern, rivals, taken)?.spot)
}

test "a slip in one thread is a rival of one in each repeat, unless she can see that it isn't" {
  (once, in_each) = (Mistake.wrong_frame(56, 1), Mistake.wrong_in_each_repeat(0, 1))
  next_repeat = Spot { thread: 42, row: 13 }
  expect rivals_and_look(samples[0], along, once, middle) == ([once, in_each], next_repeat)
  expect rivals_and_look(samples[0], along, in_each, middle) == ([in_each, once], next_repeat)
  expect rivals_and_look(samples[0], Symptom { ..along, rhythm: :once }, once, middle)
    == ([once], none)
  expect rivals_and_look(samples[0], along, once, middle, zoom: :wide) == ([once], none)
}

test "in a pattern of blocks, the look is in the nearest other block" {
  expect rivals_and_look(blocks(), across, :lost_tie(3, 3), Spot { thread: 12, row: 11 })
    == ([:lost_tie(3, 3), :slack_frame(3), :moved_tie(3, 3, 7)], Spot { thread: 11, row: 24 })
}

test "there's no look between cloths that have the same fix" {
  // Row 21 is the swatch's last, and the steps on both sides of it are on pedal 2.
  kinds: List<MisstepKind> = [:skipped, :pressed(:one(2)), :doubled]
  rivals = kinds.map(kind => Mistake.misstep(Misstep { row: 21, kind }))
  expect rivals_and_look(samples[0], Symptom { ..across, rhythm: :once }, rivals[0], middle)
    == (rivals, none)
}

test "there's no look between mistakes that weave one cloth" {
  expect rivals_and_look(samples[0], along, :no_heddle(56), middle, zoom: :wide)
    == ([:no_heddle(56), :broken_heddle(56)], none)
}

test "cloths that only differ under the weft are told apart there" {
  untied = Pattern { ..twill(), warp: [:red, :green, :pink], ties: ties_of([]) }
  rivals: List<Mistake> = [:crossed(0), :crossed(1)]
  look =
    nearest_look(untied, rivals, Spot { thread: 1, row: 0 }, :close) else panic("there's no look")
  expect look.depth == :beneath and choices_at(look, rivals, untied).size == 2
}

test "from any swatch whose face is like her cloth, her looks leave only her cloth or her fix" (
  seed: u64,
  at: u16,
  direction: Direction,
  zoom: Zoom,
) {
  set_time_limit(120s)
  pattern = stretched(drawn_pattern(seed), 1 + Int(seed % 3))
  pointed = Spot { thread: Int(at) % pattern.width(), row: Int(at) % pattern.length() }
  (catalog, symptom, whole) =
    (Catalog(pattern), Symptom { direction, rhythm: none }, Patch.whole(pattern))
  candidates = fitting(catalog, symptom)
  for pick in 0..min(3, candidates.size) {
    swatch = candidates[(Int(at) + pick * 101) % candidates.size]
    if spoiled(pattern, swatch.loom(pattern), :along).is_empty() { continue }
    taken = TakenSwatch(swatch, pattern, pointed, zoom)
    seen = taken.look
    if seen.depth == :beneath { continue }
    (shown, all) = (cloth_at(swatch.loom(pattern), seen.patch), rivals_of(catalog, symptom, taken))
    for truth in candidates.filter(truth => cloth_at(truth.loom(pattern), seen.patch) == shown) {
      var rivals = copy all
      while nearest_look(pattern, rivals, seen.spot, zoom) is some(look) {
        hers = cloth_at(truth.loom(pattern), look.patch)
        [choice] = choices_at(look, rivals, pattern)
            .filter(choice => { cloth_at(choice[0].loom(pattern), look.patch) == hers })
          else panic("she can't choose")
        expect choice.size < rivals.size
        rivals = choice
      }

      expect rivals.has(truth)
      expect rivals.all(rival => fix_for(rival, pattern) == fix_for(truth, pattern))
        or rivals.all(
          rival => cloth_at(rival.loom(pattern), whole) == cloth_at(truth.loom(pattern), whole)
        )
    }
  }
}
