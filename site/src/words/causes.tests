import ../rules/helpers { order, twill }

with Intl = messages.English {}

test "each mistake is told with numbers that start at 1" {
  told: List<(Mistake, Text)> = [
    (:wrong_frame(6, 0), "Thread 7 is on frame 1, not 3"),
    (:no_heddle(6), "Thread 7 missed its heddle"),
    (:broken_heddle(6), "The heddle of thread 7 has broken"),
    (:snapped(6), "Thread 7 has snapped, and left a gap"),
    (:crossed(6), "Threads 7 and 8 are crossed"),
    (:swapped(6), "Threads 7 and 8 are on each other’s frames"),
    (:wrong_in_each_repeat(1, 3), "Thread 2 of each repeat is on frame 4, not 2"),
    (:slack_frame(2), "Frame 3 hangs slack, and never rises"),
    (:lost_tie(1, 2), "Pedal 2 has lost its tie to frame 3"),
    (:extra_tie(1, 0), "Pedal 2 has an extra tie, to frame 1"),
    (:moved_tie(1, 2, 3), "Pedal 2 is tied to frame 4, not 3"),
    (:habit(1, :one(3)), "Step 2 is always woven with pedal 4, not 2"),
    (:misstep(Misstep { row: 6, kind: :pressed(:one(0)) }), "Row 7 was woven with pedal 1, not 3"),
    (:misstep(Misstep { row: 6, kind: :skipped }), "A step was skipped at row 7"),
    (:misstep(Misstep { row: 6, kind: :doubled }), "A step was woven twice at row 7"),
  ]
  for (mistake, words) in told { expect cause(twill(), mistake) == words }
}

test "a pair is told with its lower pedal first, and a single pedal beside one is said to be alone" {
  pattern = Pattern { ..twill(), steps: order("3+1 2") }
  expect cause(pattern, :habit(0, :one(0)))
    == "Step 1 is always woven with pedal 1 alone, not pedals 1 and 3"
  expect cause(pattern, :misstep(Misstep { row: 3, kind: :pressed(Press.of(3, 1)) }))
    == "Row 4 was woven with pedals 2 and 4, not pedal 2 alone"
}
