import ../rules/helpers { SmallPattern, drawn_pattern, twill }
import ../rules/samples { samples }

fn striped(counts: [Int?]) -> Draft {
  var draft = Draft { ..Draft.of(twill()), stripes: [] }
  for threads in counts { draft.add_stripe(:red, threads) }
  draft
}

test "a pattern comes back from its draft unchanged" (small: SmallPattern) {
  for pattern in samples + [small.pattern()] { expect Draft.of(pattern).pattern() == pattern }
}

test "so does a pattern for a loom of any size" (seed: u64) {
  expect Draft.of(drawn_pattern(seed)).pattern() == drawn_pattern(seed)
}

test "the warp has from 2 to 2,000 threads, and every stripe has some" {
  expect striped([1000, 1000]).pattern().width() == 2000
  expect striped([1000, 1001]).pattern() fails Problem.bad_width(2001)
  expect striped([]).pattern() fails Problem.bad_width(0)
  expect striped([4, none]).pattern() fails Problem.bad_stripe(1)
  expect striped([0, 4]).pattern() fails Problem.bad_stripe(0)
  expect striped([Int.max_value(), 4]).pattern() fails Problem.bad_stripe(0)
}

test "ties to a frame that was taken away are left out" {
  draft = Draft { ..Draft.of(twill()), frames: 3, threading: "123" }
  expect draft.pattern().ties == ties_of([[0, 1], [1, 2], [2], [0]])
}

test "mirroring repeats every stripe but the middle one" {
  var draft = striped([1, 2, 3])
  draft.mirror()
  expect draft.stripes.map(stripe => stripe.threads else 0) == [1, 2, 3, 2, 1]
  expect Set.of(draft.stripes.map(stripe => stripe.id)).size == 5
}

test "any draft gives a pattern or a problem, and never a panic" (draft: Draft) {
  _ = draft.pattern() catch _ { return }
}
