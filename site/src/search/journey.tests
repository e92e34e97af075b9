import ../rules/helpers { drawn_pattern, spoiled, twill }
import ../rules/pattern { Pattern }
import ../rules/samples { samples }
import ../rules/symptom { Rhythm }

// Every answer that she could honestly give from looking at the cloth.
fn honest_answers(pattern: Pattern, loom: Loom) -> List<Symptom> {
  (threads, rows) = (spoiled(pattern, loom, :along), spoiled(pattern, loom, :across))
  if threads.is_empty() { return [] }

  // The rows after a skipped or doubled step are sound in themselves, so she sees just one break.
  if loom.misstep is not none { return [Symptom { direction: :across, rhythm: :once }] }
  if threads[threads.size - 1] - threads[0] <= 1 {
    return [Symptom { direction: :along, rhythm: :once }]
  }

  // A flaw that repeats is a grid of crossings, and she can't know which way its cause lies.
  along = seen_rhythms(threads, pattern.threading.size, pattern.width())
  across = seen_rhythms(rows, pattern.steps.size, pattern.length())
  along.map(rhythm => Symptom { direction: :along, rhythm })
    + across.map(rhythm => Symptom { direction: :across, rhythm })
}

// She may count each thread or row that's spoiled, or take those that touch as one band.
fn seen_rhythms(lines: [Int], repeat: Int, total: Int) -> List<Rhythm> {
  is_one_in_each = lines.all(line => line % repeat == lines[0] % repeat)
  var seen: List<Rhythm> = [if is_one_in_each { :each_repeat } else { :more_often }]

  // A band ends where sound cloth begins, so there's none if it's all spoiled.
  if lines.size == total { return seen }
  ends = lines.filter(line => not lines.has(line + 1))
  if ends.size == 1 { return seen + [:once] }

  // The edge may cut the last band short.
  whole = ends.filter(end => end + 1 < total or not lines.has(total % repeat))
  if List.filled_by(whole.size - 1, at => whole[at + 1] - whole[at]).all(gap => gap == repeat) {
    seen.push(:each_repeat)
  }

  seen
}

// The mistakes that she's shown if she asks for every swatch.
fn shown(catalog: Catalog, symptom: Symptom) -> Set<Mistake> {
  corner = Spot { thread: 0, row: 0 }
  candidates = nearest_first(fitting(catalog, symptom), catalog.pattern, corner, symptom.direction)
  Set.of(group_by_cloth(catalog, candidates, 100_000).flat_map(group => group))
}

fn expect_every_flaw_shown(pattern: Pattern) {
  catalog = Catalog(pattern)
  var swatches = Map<Symptom, Set<Mistake>>()
  for truth in catalog.mistakes {
    honest = honest_answers(pattern, truth.loom(pattern))
    for symptom in honest + honest.map(answer => Symptom { ..answer, rhythm: none }) {
      if not swatches.has(symptom) { swatches[symptom] = shown(catalog, symptom) }
      expect swatches[symptom].has(truth)
    }
  }
}

test "answers that are read off the cloth lead to the true mistake's swatch" (seed: u64) {
  set_time_limit(120s)
  expect_every_flaw_shown(drawn_pattern(seed))
}

test "they do so for every mistake in every sample" {
  set_time_limit(120s)
  for pattern in samples { expect_every_flaw_shown(pattern) }
}

test "a tie to a frame that lifts one thread, or two neighbors, is also one line along the cloth" {
  one_line = Symptom { direction: :along, rhythm: :once }
  catalog = Catalog(Pattern { ..twill(), threading: [0, 1, 2, 2, 0, 3, 1, 0] })
  expect fitting(catalog, one_line).filter(mistake => mistake is :lost_tie(_, _))
    == [:lost_tie(1, 2), :lost_tie(2, 2), :lost_tie(2, 3), :lost_tie(3, 3)]
  expect fitting(catalog, Symptom { direction: :across, rhythm: :each_repeat }).has(:lost_tie(2, 3))
  expect_every_flaw_shown(catalog.pattern)
  expect_every_flaw_shown(Pattern { ..twill(), warp: [:red, :red], threading: [0] })
}
