import test_tabs { css }
import ../helpers { at_swatches, choose, point_at }
import ../rules/helpers as rule_helpers { order, pairs }
import ../rules/pattern { Pattern }

with test_tabs

test "crossed and swapped threads are told apart by following one" {
  tab = at_swatches("Along the cloth", "Just once")
  choose(tab, "Threads 56 and 57 are crossed")
  expect tab.texts(css(".question > *")) == [
    "Where does thread 56 go?",
    "In the green stripe, count 6 threads from its left side. Follow that thread from the reed back through the frames.",
  ]
  expect tab.texts(css(".sights :is(strong, small)")) == [
    "The green thread crosses its right neighbor, to a heddle on frame 1",
    "Threads 56 and 57 are crossed",
    "The green thread runs straight to a heddle on frame 1",
    "Threads 56 and 57 are on each other’s frames",
  ]
}

test "the picture of a thread shows its count, and its heddle on the right frame" {
  tab = at_swatches("Along the cloth", "Just once")
  choose(tab, "Threads 56 and 57 are crossed")
  expect tab.texts(css(".sights > button:nth-of-type(1) .count")) == ["1", "2", "3", "4", "5", "6"]

  // The count ends at x = 224, the next thread is at 244, and frame 1 is the lowest, at y = 96.
  expect tab.attribute(css(".sights > button:nth-of-type(1) .count.reached"), "x") == "224"
  for (choice, x) in [(1, "244"), (2, "224")] {
    eye = css(".sights > button:nth-of-type({choice}) .marked .eye")
    expect tab.attribute(eye, "cx") == x and tab.attribute(eye, "cy") == "96"
  }
}

test "what she can't find on the loom sends her back to the swatches, with that one marked" {
  tab = at_swatches("Along the cloth", "Just once")
  choose(tab, "Thread 57 missed its heddle")
  tab.click("I see something else")
  expect tab.texts(css(".rejected .cause"))
    == ["Thread 57 missed its heddle", "The heddle of thread 57 has broken"]
}

test "when the suspects weave one cloth, each answer lists all of its causes" {
  // Pedals 5 to 10 have no cords.
  spares = Pattern {
    ..pairs(),
    name: "Spares",
    pedals: 10,
    kind: :raising,
    steps: order("2 3 4 1"),
  }

  lost_tie = "Pedal 1 has lost its tie to frame 1"
  tab = at_swatches("Across the cloth", "Every 4 rows", pattern: spares)
  point_at(tab, row: 16)
  choose(tab, lost_tie)
  expect tab.texts(css(".lead"))
    == ["8 mistakes weave exactly this cloth, so only the loom can tell them apart."]

  habits = List.filled_by(6, at => "Step 4 is always woven with pedal {at + 5}, not 1")
  expect tab.texts(css(`.sights [aria-label="It is tied to frame 1"] span > small`))
    == [Text("Frame 1 hangs slack, and never rises")] + habits
  expect tab.texts(css(`.sights [aria-label="It has no cords"] span > small`)) == [lost_tie]
}
