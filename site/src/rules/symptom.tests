import ./helpers {
  SmallPattern, drawn_pattern, order, pulling_twill, spoiled, twill, with_selvedges,
}
import ./loom { Loom, Misstep }
import ./pattern { singly, ties_of }
import ./yarn { Yarn }

test "each mistake only changes crossings on its own lines" (small: SmallPattern, pick: u16) {
  pattern = small.pattern()
  mistakes = Catalog(pattern).mistakes
  expect_changes_on_its_lines(mistakes[Int(pick) % mistakes.size], pattern)
}

test "that holds for every mistake on a loom of any size" (seed: u64) {
  pattern = drawn_pattern(seed)
  for mistake in Catalog(pattern).mistakes { expect_changes_on_its_lines(mistake, pattern) }
}

fn expect_changes_on_its_lines(mistake: Mistake, pattern: Pattern) {
  (loom, intended) = (mistake.loom(pattern), Loom.intended(pattern))
  lines = lines_of(mistake, pattern)

  // After a skipped or doubled step the pattern goes on out of step, so the flaw is where it
  // breaks.
  does_shift = mistake is :misstep(Misstep { kind: :skipped | :doubled, .. })
  for thread in 0..pattern.width() {
    for row in 0..pattern.length() {
      if loom.crossing(thread, row) == intended.crossing(thread, row) { continue }
      line = Spot { thread, row }.line(direction_of(mistake))
      expect lines.has(line) or (does_shift and row > lines[0])
    }
  }
}

test "a tie's flaw comes back as often as its pedal is pressed" {
  pattern = Pattern { ..twill(), steps: singly([0, 1, 2, 3, 2, 1]) }
  expect rhythm_of(:lost_tie(0, 0), pattern) == :each_repeat
  expect lines_of(:lost_tie(0, 0), pattern) == [0, 6, 12, 18, 24]
  expect rhythm_of(:lost_tie(2, 2), pattern) == :more_often
  expect lines_of(:lost_tie(2, 2), pattern) == [2, 4, 8, 10, 14, 16, 20, 22, 26, 28]
}

test "a tie's flaw isn't in the rows or on the threads where the other pedal of a pair covers it" {
  pattern = Pattern { ..pulling_twill(), ties: ties_of([[0, 1], [1], [2], [3]]) }
  expect lines_of(:lost_tie(0, 0), pattern)[..4] == [0, 3, 4, 7]
  expect rhythm_of(:lost_tie(0, 0), pattern) == :more_often
  expect lines_of(:lost_tie(0, 1), pattern)[..2] == [3, 7]
  expect rhythm_of(:lost_tie(0, 1), pattern) == :each_repeat

  covered = Pattern { ..pattern, steps: order("1+2 3+4") }
  expect lines_of(:lost_tie(0, 1), covered).is_empty()
  expect lines_running(:along, :moved_tie(0, 1, 2), covered)[..2] == [2, 6]
}

test "a tie's lines are just those that it spoils, in both directions" (seed: u64) {
  pattern = drawn_pattern(seed)
  for mistake in Catalog(pattern).mistakes {
    if mistake is not :lost_tie(_, _) | :extra_tie(_, _) | :moved_tie(_, _, _) { continue }
    for direction in Direction.all {
      lines = spoiled(pattern, mistake.loom(pattern), direction)
      expect lines.is_empty()
        or lines == lines_running(direction, mistake, pattern).map(line => Int(line))
    }
  }
}

test "a slack frame's flaw comes back as often as the frame is threaded" {
  pattern = Pattern { ..twill(), threading: [0, 1, 2, 1] }
  expect rhythm_of(:slack_frame(0), pattern) == :each_repeat
  expect rhythm_of(:slack_frame(1), pattern) == :more_often
  expect lines_of(:slack_frame(1), pattern) == [1, 3, 5, 7]
}

test "the answers choose the mistakes, and not knowing the rhythm keeps them all" {
  catalog = Catalog(twill())
  expect fitting(catalog, Symptom { direction: :along, rhythm: :once }).size == 62

  // There are 12 slips in each repeat, 4 slack frames, 16 ties that are lost or extra, and 8 that
  // have moved to a neighboring frame.
  expect fitting(catalog, Symptom { direction: :along, rhythm: :each_repeat }).size == 40

  // Each of the 16 moved ties and the 12 habits upsets two frames or more.
  expect fitting(catalog, Symptom { direction: :along, rhythm: :more_often }).size == 28
  expect fitting(catalog, Symptom { direction: :along, rhythm: none }).size == 122
}

test "a flaw that repeats is as near as its nearest line" {
  mistakes: List<Mistake> = [:snapped(1), :snapped(7), :slack_frame(1), :crossed(2)]
  expect nearest_first(mistakes, twill(), Spot { thread: 5, row: 0 }, :along)
    == [:slack_frame(1), :snapped(7), :crossed(2), :snapped(1)]
}

test "flaws within two lines of where she points come first, and each lot is in order" (seed: u64) {
  pattern = drawn_pattern(seed)
  spot = Spot { thread: Int(seed % 61) % pattern.width(), row: Int(seed % 59) % pattern.length() }
  for direction in Direction.all {
    var latest = (false, false, 0)
    candidates = fitting(Catalog(pattern), Symptom { direction, rhythm: none })
    for mistake in nearest_first(candidates, pattern, spot, direction) {
      // The rows after these are all out of step, so the cloth doesn't say where their line is.
      if mistake is :misstep(Misstep { kind: :skipped | :doubled, .. }) { continue }
      lines = spoiled(pattern, mistake.loom(pattern), direction)
      away = lines.map(line => (line - spot.line(direction)).abs()).min() else continue

      // In each lot, grids that usually run the other way come last, and start again from the spot.
      span = lines[lines.size - 1] - lines[0] + 1
      is_one_line = span <= 2 or (span == lines.size and 2 * span <= pattern.width())
      is_unlikely = direction != direction_of(mistake) and not (direction == :along and is_one_line)
      expect latest <= (away > 2, is_unlikely, away)
      latest = (away > 2, is_unlikely, away)
    }
  }
}

test "threads or rows that lie side by side are one line, which may come once in each repeat" {
  doubled = Pattern {
    ..twill(),
    warp: List.filled(32, Yarn.red),
    threading: [0, 0, 1, 1, 2, 2, 3, 3],
    steps: singly([0, 1, 1, 2, 2, 3, 3, 0]),
  }

  expect Symptom { direction: :along, rhythm: :each_repeat }.describes(:slack_frame(1), doubled)
  expect Symptom { direction: :across, rhythm: :each_repeat }.describes(:lost_tie(0, 1), doubled)

  corded = with_selvedges([0, 1, 2])
  expect Symptom { direction: :along, rhythm: :once }.describes(:slack_frame(4), corded)
}
