import ../rules/bearing { bearing_of }
import ../rules/samples { samples }

with Intl = messages.English {}

// From the left, this warp is 14 red, 4 yellow, 12 turquoise, 4 white, 12 pink, 4 yellow and 13
// green, and then the same again in reverse.
fn way(thread: Size) -> Text {
  way_to_thread(samples[0], bearing_of(samples[0].warp, thread))
}

test "a thread near an edge is counted from that edge" {
  expect way(0) == "Take the first thread at the left edge."
  expect way(110) == "Count 3 threads in from the right edge."
}

test "any other thread is counted from the nearer side of its stripe" {
  expect way(11) == "In the 1st red stripe from the left, count 3 threads from its right side."
  expect way(50) == "In the green stripe, take the first thread on its left side."
  expect way(64) == "In the 2nd yellow stripe from the right, count 2 threads from its left side."
}

test "pedals and frames are counted from the nearer end" {
  expect way_to_pedal(samples[2], 4) == "Pedal 5 is the 2nd from the right."
  expect way_to_frame(samples[3], 2) == "Frame 3 is the 3rd from the front."
  expect way_to_frame(samples[3], 7) == "Frame 8 is the 1st from the back."
}
