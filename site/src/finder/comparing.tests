import test_tabs { css, open_tab }
import ../helpers {
  at_swatches, card, card_with, causes_on, cloth_in, compare, corner, point_at, show_every_swatch,
  swatches,
}
import ../rules/helpers as rule_helpers { with_selvedges }

with test_tabs

test "the swatches start at the thread that she points at, with lookalikes on one card" {
  tab = at_swatches("Along the cloth", "Just once")
  point_at(tab, thread: 3)
  expect tab.texts(css(".whereabouts")) == ["Count 3 threads in from the left edge."]
  expect swatches(tab)[..7] == [
    ["Threads 2 and 3 are crossed", "Threads 2 and 3 are on each other’s frames"],
    ["Threads 3 and 4 are crossed", "Threads 3 and 4 are on each other’s frames"],
    ["Thread 3 is on frame 1, not 3"],
    ["Thread 3 is on frame 2, not 3"],
    ["Thread 3 is on frame 4, not 3"],
    ["Thread 3 missed its heddle", "The heddle of thread 3 has broken"],
    ["Thread 3 has snapped, and left a gap"],
  ]
}

test "a swatch shows the cloth that its mistake weaves" {
  tab = at_swatches("Along the cloth", "Just once")
  point_at(tab, thread: 3, row: 1)
  expect corner(cloth_in(tab, ".reference"), 6, 3) == ["..rr..", ".rr..r", "rr..rr"]

  // These are threads 2 and 3 crossed, and thread 3 on frame 1.
  expect corner(cloth_in(tab, card(1)), 6, 3) == [".r.r..", ".rr..r", "r.r.rr"]
  expect corner(cloth_in(tab, card(3)), 6, 3) == ["...r..", ".r...r", "rrr.rr"]
  expect tab.attribute(css("{card(3)} .arrows"), "d") == "M25 -1l-4 -7h8zM25 161l-4 7h8z"
}

test "a tap on the cloth points at the crossing under it" {
  tab = at_swatches("Across the cloth", "Just once")
  tab.point_at(css("#cloth"), 205.0, 25.0)
  tab.pointer_down()
  tab.pointer_up()
  expect tab.texts(css(".slider b")) == ["21", "26"]
  expect tab.texts(css(".whereabouts")) == ["This is step 12 of 14, on pedal 4."]
  expect causes_on(tab, card(1))[0] == "Row 26 was woven with pedal 1, not 4"
}

test "the buttons move the pointer by one, and stop at the edge" {
  tab = at_swatches("Along the cloth", "Just once")
  point_at(tab, thread: 112)
  tab.click("One thread right")
  tab.click("One row earlier")
  expect tab.texts(css(".slider b")) == ["113", "14"]
  expect tab.is_disabled("One thread right") and tab.is_enabled("One thread left")
}

test "she can ask for more swatches until there are none left" {
  tab = at_swatches("Along the cloth", "Every 14 threads")
  expect tab.count(css(".swatches .choice")) == 12
  for _ in 0..3 { tab.click("Show more swatches") }

  // Each of the 14 threads of the repeat could be on any of 3 other frames.
  expect tab.count(css(".swatches .choice")) == 42
  expect not tab.is_visible("Show more swatches")
}

test "the swatches can be widened, and their flaws lit up" {
  tab = at_swatches("Along the cloth", "Just once")
  first = card(1)
  expect cloth_in(tab, first)[0].size == 17
  tab.click("Wide")
  expect cloth_in(tab, first)[0].size == 45 and cloth_in(tab, ".reference")[0].size == 45
  tab.click("Light up each flaw")

  // The patch starts at thread 35, so the crossed threads 56 and 57 start at x = 210 and 220.
  expect tab.attribute(css(".lit{first} .veil"), "d")
    == "M0 0h450v280H0zM210 0h10v280h-10zM220 0h10v280h-10z"
}

test "the marker and a swatch's arrows are on the row that she points at" {
  tab = at_swatches("Across the cloth", "Just once")
  point_at(tab, thread: 21, row: 3)

  // The third row from the bottom starts at y = 250 of the cloth's 280, and 130 of a swatch's 160.
  expect tab.attribute(css(".marker path"), "d") == "M0 250h1130v10H0z"
  expect tab.attribute(css(".marker circle"), "cx") == "205"
  expect tab.attribute(css(".marker circle"), "cy") == "255"
  expect tab.attribute(css("{card(1)} .arrows"), "d") == "M-1 135l-7 -4v8zM171 135l7 -4v8z"
}

test "only the swatch of a snapped thread has a gap" {
  tab = at_swatches("Along the cloth", "Just once")
  point_at(tab, thread: 3)
  expect tab.attribute(css("{card(6)} .gaps"), "d") == ""
  expect tab.attribute(css("{card(7)} .gaps"), "d") == "M25 0v160"
}

test "a tie's flaw on the thread that she points at is among the first, with arrows on that thread" {
  tab = at_swatches("Along the cloth", "Just once", pattern: with_selvedges([0]))
  point_at(tab, thread: 1, row: 17)
  cause = "Pedal 5 has lost its tie to frame 5"
  if not tab.texts(css(".cause")).has(cause) { tab.click("Show more swatches") }
  expect tab.attribute(css("{card_with(tab, cause)} .arrows"), "d")
    == "M5 -1l-4 -7h8zM5 161l-4 7h8z"
}

test "in plain weave an extra tie floats threads along the cloth, and is found that way" {
  tab = open_tab("/")
  tab.click("Patterns")
  tab.click("Use Manta rayada")
  compare(tab, "Along the cloth", "Every 4 threads")
  show_every_swatch(tab)
  expect tab.texts(css(".cause")).has("Pedal 1 has an extra tie, to frame 2")
}

test "a tie that spoils both selvedges is found along the cloth" {
  tab = at_swatches("Along the cloth", "More often", pattern: with_selvedges([0, 47]))
  point_at(tab, thread: 1)
  expect tab.texts(css(".cause")).has("Pedal 1 has lost its tie to frame 5")
}

test "a flaw that's beside her finger comes before those that are three threads away" {
  tab = open_tab("/")
  tab.click("Patterns")
  tab.click("Use Manta rayada")
  compare(tab, "Along the cloth", "I can’t tell")
  point_at(tab, thread: 53)
  for _ in 0..3 { tab.click("Show more swatches") }
  expect tab.count(css(".swatches .choice")) == 48
  in_order: List<Text> = [
    "Thread 55 has snapped, and left a gap",
    "Pedal 1 has an extra tie, to frame 2",
    "Thread 56 has snapped, and left a gap",
  ]
  expect tab.texts(css(".cause")).has(in_order[1])
  while not tab.texts(css(".cause")).has(in_order[2]) { tab.click("Show more swatches") }
  expect tab.texts(css(".cause")).filter(cause => in_order.has(cause)) == in_order
}
