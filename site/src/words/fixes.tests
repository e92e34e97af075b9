import ../rules/helpers { order, twill }
import ../rules/pattern { singly }
import ../rules/yarn { Yarn }

with Intl = messages.English {}

// The twill has four red threads and then four green, on frames 1, 2, 3 and 4 in turn.
fn told(fix: Fix) -> List<Text> { [title_of(twill(), fix)] + instructions(twill(), fix) }

test "a fix for one thread counts to it, and names its frame" {
  expect told(:rethread(6, 2)) == [
    "Move thread 7 to frame 3",
    "Count 2 threads in from the right edge.",
    "Draw the thread out, and pass it through a heddle on frame 3. If none is free there, tie one from string.",
    "Bring it back through its own place in the reed, and pin it to the cloth.",
  ]
  expect told(:new_heddle(2, 2)) == [
    "Give thread 3 a new heddle",
    "In the red stripe, count 2 threads from its right side.",
    "Cut away the broken heddle, and tie a new one round the thread on frame 3.",
  ]
  expect told(:join(5, 1))[..3] == [
    "Join thread 6",
    "In the green stripe, count 2 threads from its left side. Count the empty place as a thread.",
    "Knot on a length of green yarn, and pass it through its heddle on frame 2.",
  ]
}

test "a fix for two threads counts to the nearer one" {
  expect told(:swap_heddles(6))[..3] == [
    "Swap the heddles of threads 7 and 8",
    "Take the first thread at the right edge. You need that thread and its left neighbor.",
    "Draw both out. Pass the left one through a heddle on frame 3, and the right one through a heddle on frame 4.",
  ]
  expect told(:uncross(1))[..2] == [
    "Uncross threads 2 and 3",
    "Count 2 threads in from the left edge. You need that thread and its right neighbor.",
  ]
}

test "crossed threads of two colors are found by their colors" {
  expect told(:uncross(3))[1]
    == "At the right side of the red stripe, take the red thread and the green one that have changed places."
}

test "crossed pinstripes are counted as they lie, since the crossing merges them" {
  // With threads 5 and 6 crossed, rgrgrgrg has become rgrggrrg.
  pinstripes = Pattern { ..twill(), warp: List.filled_by(8, at => [Yarn.red, :green][at % 2]) }
  expect instructions(pinstripes, :uncross(4))[0]
    == "In the 2nd green stripe from the left, take the first thread on its right side. You need that thread and its right neighbor."
}

test "a fix for each repeat says how many threads there are, and how far apart" {
  words = told(:rethread_each(1, 4, 1))
  expect words[..2] == ["Move 2 threads to frame 2", "Count 2 threads in from the left edge."]
  expect words[4] == "Do the same every 4 threads to the right, as far as the edge."
}

test "with a threading of one thread, the fix is for every thread" {
  expect instructions(Pattern { ..twill(), threading: [1] }, :rethread_each(0, 1, 1))[3]
    == "Do the same with every thread to the right, as far as the edge."
}

test "a fix for a tie counts to its pedal and its frames" {
  expect told(:move_tie(2, 0, 3)) == [
    "Move pedal 3’s tie from frame 1 to frame 4",
    "Pedal 3 is the 2nd from the right.",
    "Take off the cord that joins pedal 3 to frame 1. Frame 1 is the 1st from the front.",
    "Tie a cord from pedal 3 to frame 4, as long as the others. Frame 4 is the 1st from the back.",
  ]
  expect told(:tie(0, 1))[0] == "Tie pedal 1 to frame 2"
  expect told(:untie(0, 2))[0] == "Untie pedal 1 from frame 3"
  expect told(:rehang(2))[..2] == ["Hang frame 3 again", "Frame 3 is the 2nd from the back."]
}

test "a fix for the weaver's feet names the step and its pedal" {
  pattern = Pattern { ..twill(), steps: singly([3, 2, 0]) }
  expect title_of(pattern, :correct_step(1, :one(2))) == "Press pedal 3 at step 2"
  expect instructions(pattern, :correct_step(1, :one(2)))[1]
    == "Press it at step 2 of the 3 in every round. Nothing on the loom has to change."
  expect title_of(pattern, :reweave(7)) == "Weave again from the marked row"
  expect instructions(pattern, :reweave(7)) == [
    "Take the weft out, back to and including the row that the arrows mark. That is row 8 of the large picture.",
    "Start again at step 2, with pedal 3.",
  ]
}

test "in an order with a pair, a fix counts to both pedals, or says that one is pressed alone" {
  pattern = Pattern { ..twill(), steps: order("1+3 2") }
  expect title_of(pattern, :correct_step(0, pattern.steps[0])) == "Press pedals 1 and 3 at step 1"
  counts = "Pedal 1 is the 1st from the left. Pedal 3 is the 2nd from the right."
  expect instructions(pattern, :correct_step(0, pattern.steps[0])) == [
    counts,
    "Press just those two together at step 1 of the 2 in every round. Nothing on the loom has to change.",
  ]
  expect instructions(pattern, :correct_step(1, :one(1)))[1]
    == "Press it by itself at step 2 of the 2 in every round. Nothing on the loom has to change."
  expect instructions(pattern, :reweave(6))[1]
    == "Start again at step 1, with pedals 1 and 3. {counts}"
}
