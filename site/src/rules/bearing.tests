// Threads 0 to 4 are red, 5 and 6 green, 7 to 10 red, 11 yellow, and 12 to 14 red.
fn warp() -> List<Yarn> {
  runs = [(5, Yarn.red), (2, Yarn.green), (4, Yarn.red), (1, Yarn.yellow), (3, Yarn.red)]
  runs.flat_map(((count, yarn)) => List.filled(count, yarn))
}

test "a thread is counted from the nearer side of its stripe" {
  expect bearing_of(warp(), 1).count == Count { from: :left, number: 2 }
  expect bearing_of(warp(), 3).count == Count { from: :right, number: 2 }
  expect bearing_of(warp(), 7).count == Count { from: :left, number: 1 }
  expect bearing_of(warp(), 14).count == Count { from: :right, number: 1 }
}

test "counting aloud ends on the thread" {
  for thread in 0..15 {
    bearing = bearing_of(warp(), thread)
    expect bearing.thread_at(bearing.count.number) == thread
  }
}

test "a stripe is told from the others of its color, from the nearer edge" {
  expect stripes(warp()).map(stripe => stripe.among_its_color(warp())) == [
    Count { from: :left, number: 1 },
    none,
    Count { from: :left, number: 2 },
    none,
    Count { from: :right, number: 1 },
  ]
}

test "a pair is found by whichever of its threads has the shorter count" {
  expect nearer_of_pair(warp(), 1) == (1, 2)
  expect nearer_of_pair(warp(), 2) == (3, 2)
}
