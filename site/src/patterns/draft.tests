import ../rules/helpers { SmallPattern, drawn_pattern, twill }
import ../rules/samples { samples }

fn threaded(text: Str) -> Pattern { Draft { ..Draft.of(twill()), threading: text }.pattern() }

fn striped(counts: [Int?]) -> Draft {
  var draft = Draft { ..Draft.of(twill()), stripes: [] }
  for threads in counts { draft.add_stripe(:red, threads) }
  draft
}

test "a pattern comes back from its draft unchanged" (small: SmallPattern) {
  for pattern in samples + [small.pattern()] { expect Draft.of(pattern).pattern() == pattern }
}

test "so does a pattern for a loom of any size" (seed: u64) {
  expect Draft.of(drawn_pattern(seed)).pattern() == drawn_pattern(seed)
}

test "numbers can be parted by spaces, commas or dashes, or run together" {
  expect threaded(" 1,2 - 3\n432 ").threading == [0, 1, 2, 3, 2, 1]
  expect Draft { ..Draft.of(twill()), pedals: 10, steps: "10 1 2109" }.pattern().steps
    == [9, 0, 1, 9, 8]
}

test "a sequence that the loom can't follow is refused" {
  expect threaded(" ") fails Problem.empty(:threading)
  expect threaded("1 2 tres") fails Problem.not_a_number(:threading, "tres")
  expect threaded("1 5") fails Problem.out_of_range(:threading, 5)
  expect threaded("0 1") fails Problem.out_of_range(:threading, 0)
  expect threaded("1".repeat(2001)) fails Problem.too_long(:threading)
  expect Draft { ..Draft.of(twill()), pedals: 3 }.pattern() fails Problem.out_of_range(:steps, 4)
}

test "the warp has from 2 to 2,000 threads, and every stripe has some" {
  expect striped([1000, 1000]).pattern().width() == 2000
  expect striped([1000, 1001]).pattern() fails Problem.bad_width(2001)
  expect striped([]).pattern() fails Problem.bad_width(0)
  expect striped([4, none]).pattern() fails Problem.bad_stripe(1)
  expect striped([0, 4]).pattern() fails Problem.bad_stripe(0)
  expect striped([Int.max_value(), 4]).pattern() fails Problem.bad_stripe(0)
}

test "ties to a frame that was taken away are left out" {
  draft = Draft { ..Draft.of(twill()), frames: 3, threading: "123" }
  expect draft.pattern().ties == ties_of([[0, 1], [1, 2], [2], [0]])
}

test "mirroring repeats every stripe but the middle one" {
  var draft = striped([1, 2, 3])
  draft.mirror()
  expect draft.stripes.map(stripe => stripe.threads else 0) == [1, 2, 3, 2, 1]
  expect Set.of(draft.stripes.map(stripe => stripe.id)).size == 5
}

test "any draft gives a pattern or a problem, and never a panic" (draft: Draft) {
  _ = draft.pattern() catch _ { return }
}
