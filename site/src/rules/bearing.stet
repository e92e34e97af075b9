// Says where something is in the way that a weaver would find it, by a short count.
import ./yarn { Yarn }

pub type Side = left | right

// One of a row of things, counted from the nearer end. The one at that end is number 1.
pub data Count { from: Side, number: Int }

pub fn count_to(index: Int, total: Int) -> Count {
  require 0 <= index < total
  claim index == if result.from == :left { result.number - 1 } else { total - result.number }
  claim result.number <= index + 1 and result.number <= total - index

  (from_left, from_right) = (index + 1, total - index)
  if from_left <= from_right { return Count { from: :left, number: from_left } }
  Count { from: :right, number: from_right }
}

// The threads from `start` up to `end`, which are all of one color.
pub data Stripe { yarn: Yarn, start: Size, end: Size }

pub fn stripe_at(warp: [Yarn], thread: Size) -> Stripe {
  require thread < warp.size
  claim result.start <= thread < result.end <= warp.size
  claim every at in result.start..result.end { warp[at] == result.yarn }
  claim is_landmark(warp, result.start) and is_landmark(warp, result.end)

  yarn = warp[thread]
  var start = thread, end = thread + 1
  while start > 0 and warp[start - 1] == yarn { start -= 1 }
  while end < warp.size and warp[end] == yarn { end += 1 }
  Stripe { yarn, start, end }
}

pub fn stripes(warp: [Yarn]) -> List<Stripe> {
  var found = List<Stripe>(), next: Size = 0
  while next < warp.size {
    stripe = stripe_at(warp, next)
    found.push(stripe)
    next = stripe.end
  }

  found
}

// Gap `n` is just left of thread `n`. She can see it if it's an edge or a change of color.
spec fn is_landmark(warp: [Yarn], gap: Int) -> Bool {
  gap == 0 or gap == warp.size or (0 < gap < warp.size and warp[gap - 1] != warp[gap])
}

// A thread, counted from one side of its stripe.
pub data Bearing { stripe: Stripe, count: Count }

// The gap between threads at which the count starts.
pub fn Bearing.landmark(self) -> Size {
  if @count.from == :left { @stripe.start } else { @stripe.end }
}

// The thread that she has reached when she says this number.
pub fn Bearing.thread_at(self, number: Int) -> Int {
  if @count.from == :left { @stripe.start + number - 1 } else { @stripe.end - number }
}

pub fn bearing_of(warp: [Yarn], thread: Size) -> Bearing {
  require thread < warp.size

  // The count starts at an edge or a change of color, and ends on the thread.
  claim is_landmark(warp, result.landmark())
  claim result.count.number == threads_between(result.landmark(), thread)
  claim (result.count.from == :left) == (result.landmark() <= thread)

  // No other edge or change of color is nearer.
  claim every gap in 0..=warp.size {
    if is_landmark(warp, gap) { result.count.number <= threads_between(gap, thread) }
  }

  stripe = stripe_at(warp, thread)
  Bearing { stripe, count: count_to(thread - stripe.start, stripe.end - stripe.start) }
}

// How many threads she counts from a gap to reach a thread, including that one.
spec fn threads_between(gap: Int, thread: Int) -> Int {
  if gap <= thread { thread - gap + 1 } else { gap - thread }
}

// Which of the stripes of its color this one is. It's none if no other has that color.
pub fn Stripe.among_its_color(self, warp: [Yarn]) -> Count? {
  alike = stripes(warp).filter(stripe => stripe.yarn == @yarn)
  if alike.size == 1 { return none }
  count_to(alike.find(self) else panic("the stripe is from another warp"), alike.size)
}

// Of a thread and the one to its right, the one that has the shorter count, and then the other.
pub fn nearer_of_pair(warp: [Yarn], left: Size) -> (Size, Size) {
  require left + 1 < warp.size
  claim result == (left, left + 1) or result == (left + 1, left)

  // No edge or change of color is nearer to either thread.
  claim every gap in 0..=warp.size {
    if is_landmark(warp, gap) {
      bearing_of(warp, result.0).count.number
        <= min(threads_between(gap, left), threads_between(gap, left + 1))
    }
  }

  right = left + 1
  is_right_nearer = bearing_of(warp, right).count.number < bearing_of(warp, left).count.number
  if is_right_nearer { (right, left) } else { (left, right) }
}
