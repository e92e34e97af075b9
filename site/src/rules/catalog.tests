import ./helpers { drawn_pattern, order, pulling_twill, twill }
import ./samples { samples }

test "each mistake is listed once" {
  threads = 8 * 3 + 8 * 3 + 7 + 7
  repeats_and_frames = 4 * 3 + 4
  ties = 8 + 8 + 4 * 4
  rows = 4 * 3 + 28 * 3 + 27 * 2
  expect Catalog(twill()).mistakes.size == threads + repeats_and_frames + ties + rows
}

test "a threading that doesn't repeat has no mistake in each repeat" {
  pattern = Pattern { ..twill(), threading: [0, 1, 2, 3, 2, 1, 0, 1] }
  expect not Catalog(pattern).mistakes.any(mistake => mistake is :wrong_in_each_repeat(_, _))
}

// Rombos has 113 threads in a repeat of 14, and 8 pedals that each raise 4 of its 8 frames.
test "the mistakes of a loom with eight frames are all listed" {
  threads = 113 * 7 + 113 * 3 + 112 + 112
  repeats_and_frames = 14 * 7 + 8
  ties = 8 * (4 + 4 + 4 * 4)
  rows = 14 * 7 + 28 * 7 + 27 * 2
  expect Catalog(samples[3]).mistakes.size == threads + repeats_and_frames + ties + rows
}

test "no mistake is listed twice, on a loom of any size" (seed: u64) {
  mistakes = Catalog(drawn_pattern(seed)).mistakes
  expect Set.of(mistakes).size == mistakes.size
}

// The ways to weave a step wrongly, which have to be the same in every round and in just the third.
fn wrong_presses(steps: Str, step: Size) -> List<Press> {
  pattern = Pattern { ..pulling_twill(), steps: order(steps) }
  var always = List<Press>(), once = List<Press>()
  for mistake in Catalog(pattern).mistakes {
    match mistake {
      :habit(at, press) if at == step => always.push(press)
      :misstep(Misstep { row, kind: :pressed(press) }) if row == 2 * pattern.steps.size + step =>
        once.push(press)
      else => {}
    }
  }

  expect once == always
  always
}

test "a pair can lose a pedal, have one replaced, or give way to another step" {
  expect wrong_presses("1+2 2+3 3+4 1+4", 2) == order("3 4 1+2 1+3 1+4 2+3 2+4")
  expect wrong_presses("2+3 3+4", 1) == order("3 4 1+3 1+4 2+3 2+4")
  expect wrong_presses("1 2+3 4", 1) == order("1 2 3 4 1+2 1+3 2+4 3+4")
}

test "a single pedal can gain a second, but only if the order has a pair" {
  expect wrong_presses("1 2+3 4", 0) == order("2 3 4 1+2 1+3 1+4 2+3")
  expect wrong_presses("1 2 3 4", 0) == order("2 3 4")
}
