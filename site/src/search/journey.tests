// A search without the page, which leaves time for many more patterns.
import ../pictures/framing { Zoom, changes }
import ../pictures/helpers { cloth_at, cut_out }
import ../pictures/patch { Patch, Span }
import ../rules/fix { Fix }
import ../rules/helpers as rule_helpers {
  drawn_pattern, is_listed_as_lasting, picture, picture_from, spoiled, stretched, twill,
}
import ../rules/loom { Misstep }
import ../rules/samples { samples }
import ../rules/symptom { Rhythm }

// Every answer that she could honestly give from looking at the cloth.
fn honest_answers(pattern: Pattern, loom: Loom) -> List<Symptom> {
  (threads, rows) = (spoiled(pattern, loom, :along), spoiled(pattern, loom, :across))
  if threads.is_empty() { return [] }

  // The rows after a skipped or doubled step are sound in themselves, so she sees just one break.
  if loom.misstep is not none { return [Symptom { direction: :across, rhythm: :once }] }
  if threads[threads.size - 1] - threads[0] <= 1 {
    return [Symptom { direction: :along, rhythm: :once }]
  }

  // A flaw that repeats is a grid of crossings, and she can't know which way its cause lies.
  along = seen_rhythms(threads, pattern.threading.size, pattern.width())
  across = seen_rhythms(rows, pattern.steps.size, pattern.length())
  along.map(rhythm => Symptom { direction: :along, rhythm })
    + across.map(rhythm => Symptom { direction: :across, rhythm })
}

// She may count each thread or row that's spoiled, or take those that touch as one band.
fn seen_rhythms(lines: [Int], repeat: Int, total: Int) -> List<Rhythm> {
  is_one_in_each = lines.all(line => line % repeat == lines[0] % repeat)
  var seen: List<Rhythm> = [if is_one_in_each { :each_repeat } else { :more_often }]

  // A band ends where sound cloth begins, so there's none if it's all spoiled.
  if lines.size == total { return seen }
  ends = lines.filter(line => not lines.has(line + 1))
  if ends.size == 1 { return seen + [:once] }

  // The edge may cut the last band short.
  whole = ends.filter(end => end + 1 < total or not lines.has(total % repeat))
  if List.filled_by(whole.size - 1, at => whole[at + 1] - whole[at]).all(gap => gap == repeat) {
    seen.push(:each_repeat)
  }

  seen
}

// The mistakes that she's shown if she asks for every swatch.
fn shown(catalog: Catalog, symptom: Symptom) -> Set<Mistake> {
  corner = Spot { thread: 0, row: 0 }
  candidates = nearest_first(fitting(catalog, symptom), catalog.pattern, corner, symptom.direction)
  Set.of(group_by_cloth(catalog, candidates, 100_000).flat_map(group => group))
}

fn expect_every_flaw_shown(pattern: Pattern) {
  catalog = Catalog(pattern)
  var swatches = Map<Symptom, Set<Mistake>>()
  for truth in catalog.mistakes {
    honest = honest_answers(pattern, truth.loom(pattern))
    for symptom in honest + honest.map(answer => Symptom { ..answer, rhythm: none }) {
      if not swatches.has(symptom) { swatches[symptom] = shown(catalog, symptom) }
      expect swatches[symptom].has(truth)
    }
  }
}

test "answers that are read off the cloth lead to the true mistake's swatch" (seed: u64) {
  set_time_limit(120s)
  expect_every_flaw_shown(drawn_pattern(seed))
}

test "they do so for every mistake in every sample" {
  set_time_limit(120s)
  for pattern in samples { expect_every_flaw_shown(pattern) }
}

test "a tie to a frame that lifts one thread, or two neighbors, is also one line along the cloth" {
  one_line = Symptom { direction: :along, rhythm: :once }
  catalog = Catalog(Pattern { ..twill(), threading: [0, 1, 2, 2, 0, 3, 1, 0] })
  expect fitting(catalog, one_line).filter(mistake => mistake is :lost_tie(_, _))
    == [:lost_tie(1, 2), :lost_tie(2, 2), :lost_tie(2, 3), :lost_tie(3, 3)]
  expect fitting(catalog, Symptom { direction: :across, rhythm: :each_repeat }).has(:lost_tie(2, 3))
  expect_every_flaw_shown(catalog.pattern)
  expect_every_flaw_shown(Pattern { ..twill(), warp: [:red, :red], threading: [0] })
}

data Search { catalog: Catalog, symptom: Symptom, swatch: TakenSwatch }

// She answers each check from a loom with the `truth` in it, and each look from her `cloth`.
fn Search.fix(self, truth: Mistake, cloth: [Text]) -> Fix {
  pattern = @catalog.pattern
  var rivals = rivals_of(@catalog, @symptom, @swatch), findings = List<Finding>()
  loop {
    if next_look(pattern, rivals, @swatch) is some(look) {
      hers = cut_out(cloth, look.patch)
      [choice] = choices_at(look, rivals, pattern)
          .filter(choice => cloth_at(choice[0].loom(pattern), look.patch) == hers)
        else panic("she can't choose")
      expect choice.size < rivals.size
      rivals = choice
      continue
    }

    match line_up(@catalog, rivals, findings).advice {
      :check(check, _) => {
        findings.push(Finding { check, sight: check.sight(truth.loom(pattern)) })
        rivals = rivals_after_check(@catalog, rivals, findings)
      }
      :mend(fix, _) => return fix
      :nothing_fits => panic("her mistake was cleared")
    }
  }
}

test "from any swatch that's like her cloth she ends at her own fix, wherever her flaw began" (
  seed: u64,
  at: u16,
  direction: Direction,
  zoom: Zoom,
) {
  set_time_limit(120s)
  pattern = stretched(drawn_pattern(seed), 1 + Int(seed % 5))
  pointed = Spot { thread: Int(at) % pattern.width(), row: Int(seed % 997) % pattern.length() }
  (catalog, symptom) = (Catalog(pattern), Symptom { direction, rhythm: none })
  candidates = fitting(catalog, symptom)
  lasting = candidates.filter(is_listed_as_lasting)

  for pick, swatches in [candidates, lasting, lasting] {
    swatch = swatches[(Int(at) + pick * 101) % swatches.size]
    if changes(swatch, pattern, Patch.whole(pattern)).is_empty() { continue }
    search = Search { catalog, symptom, swatch: TakenSwatch(swatch, pattern, pointed, zoom) }
    patch = search.swatch.look.patch
    flaw = changes(swatch, pattern, patch).min_by(change => change.row) else continue
    shown = cloth_at(swatch.loom(pattern), patch)
    for truth in candidates {
      woven = truth.loom(pattern).crossing(flaw.thread, flaw.row)
      if woven != swatch.loom(pattern).crossing(flaw.thread, flaw.row) { continue }
      for start in [0, flaw.row / 2, flaw.row] {
        if start > 0 and not lasting.has(truth) { continue }
        cloth = picture_from(start, truth.loom(pattern), pattern, pattern.length())
        if cut_out(cloth, patch) != shown { continue }
        expect search.fix(truth, cloth) == fix_for(truth, pattern)
      }
    }
  }
}

test "if a lost tie or a slack frame has spoiled just one row, a misstep's swatch leads to its fix" (
  seed: u64,
  at: u16,
) {
  set_time_limit(120s)
  pattern = drawn_pattern(seed)
  pointed = Spot { thread: Int(at) % pattern.width(), row: Int(seed % 997) % pattern.length() }
  (catalog, symptom) = (Catalog(pattern), Symptom { direction: :across, rhythm: :once })
  row = Patch { ..Patch.whole(pattern), rows: Span { start: pointed.row, end: pointed.row + 1 } }
  faults = catalog.mistakes.filter(fault => fault is :lost_tie(_, _) | :slack_frame(_))
  for swatch in fitting(catalog, symptom) {
    if swatch is not :misstep(Misstep { kind: :pressed(_), .. }) { continue }
    if changes(swatch, pattern, row).is_empty() { continue }
    search = Search { catalog, symptom, swatch: TakenSwatch(swatch, pattern, pointed, :wide) }
    cloth = picture(swatch.loom(pattern), rows: pattern.length())
    for truth in faults {
      if cloth_at(truth.loom(pattern), row) != cloth_at(swatch.loom(pattern), row) { continue }
      expect search.fix(truth, cloth) == fix_for(truth, pattern)
    }
  }
}
