import test_tabs { BrowserTab, css, open_tab }
import ../helpers { at_swatches, choose, cloth_in, compare, corner, heading, point_at }

with test_tabs

const crossing = "The red thread crosses its right neighbor, to a heddle on frame 3"
const straight = "The red thread runs straight to a heddle on frame 3"

// She has chosen the swatch in which the second and third threads have changed places.
fn at_the_check() -> BrowserTab {
  tab = at_swatches("Along the cloth", "Just once")
  point_at(tab, thread: 3, row: 1)
  choose(tab, "Threads 2 and 3 are crossed")
  tab
}

test "no fix is given until the check is made, and then it follows what she saw" {
  tab = at_the_check()
  expect tab.count(css(".instructions")) == 0
  tab.click(crossing)
  expect heading(tab) == "Uncross threads 2 and 3"
  expect tab.texts(css(".instructions li"))[0]
    == "Count 2 threads in from the left edge. You need that thread and its right neighbor."

  tab.click("Back")
  tab.click(straight)
  expect heading(tab) == "Swap the heddles of threads 2 and 3"
}

test "the fix is shown with the flawed cloth before it and the intended cloth after it" {
  tab = at_the_check()
  tab.click(crossing)
  expect corner(cloth_in(tab, "#cloth"), 6, 3) == [".r.r..", ".rr..r", "r.r.rr"]
  expect corner(cloth_in(tab, ".before"), 6, 3) == [".r.r..", ".rr..r", "r.r.rr"]
  expect corner(cloth_in(tab, ".after"), 6, 3) == ["..rr..", ".rr..r", "rr..rr"]
  expect tab.is_visible("With this fix, the loom weaves all 3,164 crossings as intended.")
}

test "a tie is drawn where it is now, and where it belongs" {
  tab = at_swatches("Across the cloth", "More often")
  choose(tab, "Pedal 1 has lost its tie to frame 2")
  expect heading(tab) == "Tie pedal 1 to frame 2"

  // Frame 1 is drawn at y = 96, and frame 2 at y = 74.
  expect tab.attribute(css(".before .pedal.marked .knot"), "cy") == "96"
  expect tab.count(css(".after .pedal.marked .knot")) == 2
  expect tab.attribute(css(".after .pedal.marked .knot:last-child"), "cy") == "74"
}

test "a slip in each repeat gives the way to every one of its threads" {
  tab = at_swatches("Along the cloth", "Every 14 threads")
  choose(tab, "Thread 1 of each repeat is on frame 2, not 1")
  expect heading(tab) == "Move 9 threads to frame 1"
  tab.click("The way to each thread")
  ways = tab.texts(css(".each-thread li"))
  expect ways.size == 9
  expect ways[2]
    == "Thread 29. In the 1st turquoise stripe from the left, count 2 threads from its right side."
  expect ways[8] == "Thread 113. Take the first thread at the right edge."
}

test "the trail leads back to any question, and a new search forgets the old one" {
  tab = at_the_check()
  expect tab.texts(css(".trail li")) == ["Along the cloth", "Just once", "Swatch", "At the loom"]
  tab.click(crossing)
  tab.click("That isn’t what I find")
  expect tab.count(css(".rejected")) == 1
  tab.click("Just once")
  expect heading(tab) == "How does it repeat?"

  tab.click("I can’t tell")
  choose(tab, "Thread 3 has snapped, and left a gap")
  tab.click("Look for another flaw")
  compare(tab, "Along the cloth", "Just once")
  point_at(tab, thread: 3)
  expect tab.count(css(".rejected")) == 0
}

test "a habit is told from a moved tie at the pedals, and shown in the order of the steps" {
  tab = open_tab("/")
  tab.click("Patterns")
  tab.click("Use Espiga")
  compare(tab, "Across the cloth", "Every 4 rows")
  choose(tab, "Step 3 is always woven with pedal 2, not 3")
  tab.click("It is tied to frames 3 and 4")
  expect heading(tab) == "Press pedal 3 at step 3"
  expect tab.texts(css(".before .steps b")) == ["1", "2", "2", "4"]
  expect tab.texts(css(".after .steps b")) == ["1", "2", "3", "4"]
  expect tab.texts(css(".after .steps .marked small")) == ["3"]
}

test "mistakes that no check can tell apart are named together, with the one fix for them" {
  tab = open_tab("/")
  tab.click("Patterns")
  tab.click("Use Manta rayada")
  compare(tab, "Across the cloth", "Just once")
  choose(tab, "A step was skipped at row 15")
  expect tab.texts(css(".mending :is(.lead, .question > *)")) == [
    "2 mistakes weave this cloth and leave no trace on the loom. One fix undoes any of them.",
    "Weave again from the marked row",
    "A step was skipped at row 15. A step was woven twice at row 15.",
  ]
  expect tab.has_text(css(".instructions"), "That is row 15 of the large picture.")
}

// The place of the heddle of the `number`th thread from the left. Threads are drawn 20 apart from
// x = 44, and frames 22 apart upward from y = 96.
fn heddle(tab: BrowserTab, scene: Str, number: Int) -> Text {
  eye = css("{scene} .strand:nth-of-type({number}) .eye")
  "{tab.attribute(eye, "cx") else ""},{tab.attribute(eye, "cy") else ""}"
}

test "crossed threads are drawn from each other's heddles, and the count matches the words" {
  tab = at_the_check()
  tab.click(crossing)
  expect [2, 3].map(number => heddle(tab, ".before", number)) == ["84,52", "64,74"]
  expect [2, 3].map(number => heddle(tab, ".after", number)) == ["64,74", "84,52"]
  expect tab.texts(css(".before .count")) == ["1", "2"]
  expect tab.count(css(".before .strand.marked")) == 2
}

test "the arrows mark the row to unweave, which is where the flaw shows, far beyond the skip" {
  tab = open_tab("/")
  tab.click("Patterns")
  tab.click("Enter your own")
  tab.type("The order of the pedals", "1 ".repeat(20) + "3 ".repeat(20))
  tab.click("Save and use")
  compare(tab, "Across the cloth", "Just once")
  point_at(tab, row: 2)
  choose(tab, "A step was skipped at row 2")
  expect heading(tab) == "Weave again from the marked row"
  expect tab.has_text(css(".instructions"), "That is row 20 of the large picture.")
  expect tab.texts(css(".instructions li"))[1] == "Start again at step 20, with pedal 1."

  // The swatch has rows 12 to 27, so row 20 has its middle at y = 75. It's the 8th from the top.
  expect tab.attribute(css(".before .arrows"), "d") == "M-1 75l-7 -4v8zM171 75l7 -4v8z"
  (before, after) = (cloth_in(tab, ".before"), cloth_in(tab, ".after"))
  expect before[7] != after[7] and before[8..] == after[8..]
}
