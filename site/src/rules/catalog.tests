import ./helpers { twill }

test "each mistake is listed once" {
  threads = 8 * 3 + 8 * 3 + 7 + 7
  repeats_and_frames = 4 * 3 + 4
  ties = 8 + 8 + 4 * 4
  rows = 4 * 3 + 28 * 3 + 27 * 2
  expect Catalog(twill()).mistakes.size == threads + repeats_and_frames + ties + rows
}

test "a threading that doesn't repeat has no mistake in each repeat" {
  pattern = Pattern { ..twill(), threading: [0, 1, 2, 3, 2, 1, 0, 1] }
  expect not Catalog(pattern).mistakes.any(mistake => mistake is :wrong_in_each_repeat(_, _))
}
