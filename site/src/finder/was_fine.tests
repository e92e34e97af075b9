// The switch "My cloth was fine until now". The page opens on Ojo de pájaro, at thread 57 and
// row 15.
import test_tabs { BrowserTab, css, open_tab }
import ../helpers {
  at_swatches, card, card_with, causes_on, choose, cloth_in, compare, heading, open_with, point_at,
  show_every_swatch, swatches,
}
import ../rules/helpers as rule_helpers { order, pairs }
import ../rules/pattern { Pattern }
import ../rules/samples { samples }
import ../rules/yarn { Yarn }

with test_tabs

const switch = "My cloth was fine until now"
const more = "Show more swatches"
const nothing_hidden = "That is every flaw that fits your answers. If none matches, change an answer. There may also be more than one mistake."
const some_hidden = "The switch “My cloth was fine until now” hides some swatches that fit your answers. If no swatch here matches, turn it off."

// Asks for every swatch, and reads the words after the last.
fn end_of_list(tab: BrowserTab) -> List<Text> {
  show_every_swatch(tab)
  tab.texts(css(".swatches + p"))
}

test "whatever she answers, she starts at the middle of the cloth with the switch off" {
  (direction, in_each_repeat) =
    each(("Along the cloth", "Every 14 threads"), ("Across the cloth", "Every 14 rows"))
  tab = at_swatches(direction, each("Just once", in_each_repeat, "More often", "I can’t tell"))
  expect tab.texts(css(".slider b")) == ["57", "15"] and not tab.is_checked(switch)
}

test "a snapped thread two threads away is the 10th swatch, and not the 31st" {
  set_time_limit(120s)
  tab = at_swatches("Along the cloth", "Just once")
  for _ in 0..2 { tab.click(more) }
  expect swatches(tab)[30] == ["Thread 59 has snapped, and left a gap"]
  slips: List<Text> = ["Threads 57 and 58 are crossed", "Thread 57 is on frame 2, not 1"]
  expect tab.texts(css(".cause")).filter(cause => slips.has(cause)) == slips

  tab.click(switch)
  var nearest = List<List<Text>>()
  for thread in [57, 56, 58, 55, 59, 54] {
    nearest.push(["Thread {thread} missed its heddle", "The heddle of thread {thread} has broken"])
    nearest.push(["Thread {thread} has snapped, and left a gap"])
  }

  expect swatches(tab) == nearest
  expect end_of_list(tab) == [some_hidden]
  expect tab.count(css(".swatches .choice")) == 2 * 113
  expect not tab.texts(css(".cause")).any(cause => slips.has(cause))
  choose(tab, "Thread 57 has snapped, and left a gap")
  expect heading(tab) == "Join thread 57"
}

test "turning it off keeps her place and the size, and goes back to the first twelve" {
  (thread, row) = each((57, 15), (20, 3))
  (tab, without) =
    (at_swatches("Along the cloth", "Just once"), at_swatches("Along the cloth", "Just once"))
  for either in [tab, without] {
    point_at(either, thread: thread, row: row)
    either.click("Wide")
  }

  tab.click(switch)
  tab.click(more)
  expect swatches(tab).size == 24
  tab.click(switch)
  expect tab.texts(css(".slider b")) == ["{thread}", "{row}"]
  expect tab.texts(css(".trail .link")) == ["Along the cloth", "Just once"]
  expect swatches(tab).size == 12 and swatches(tab) == swatches(without)
  for number in 1..=12 {
    swatch = card(number)
    expect cloth_in(tab, swatch)[0].size == 45
      and cloth_in(tab, swatch) == cloth_in(without, swatch)
  }
}

test "across the cloth it leaves the feet and the lost ties, and is off for the next flaw" {
  set_time_limit(120s)
  tab = at_swatches("Across the cloth", "I can’t tell")
  slips: List<Text> = ["Pedal 1 has an extra tie, to frame 3", "Pedal 1 is tied to frame 3, not 1"]
  expect tab.texts(css(".cause")).filter(cause => slips.has(cause)) == slips

  tab.click(switch)
  expect swatches(tab)[..6].map(causes => causes[0]) == [
    "Step 1 is always woven with pedal 2, not 1",
    "Step 1 is always woven with pedal 3, not 1",
    "Step 1 is always woven with pedal 4, not 1",
    "Pedal 1 has lost its tie to frame 1",
    "Pedal 1 has lost its tie to frame 2",
    "Row 15 was woven with pedal 2, not 1",
  ]
  expect end_of_list(tab) == [some_hidden]
  expect not tab.texts(css(".cause")).any(cause => slips.has(cause))

  tab.click(css(card(4)))
  expect heading(tab) == "Tie pedal 1 to frame 1"
  tab.click("Back")
  expect tab.is_checked(switch)
  tab.click(css(card(4)))
  tab.click("Look for another flaw")
  compare(tab, "Across the cloth", "I can’t tell")
  expect not tab.is_checked(switch)
  expect tab.texts(css(".cause")).filter(cause => slips.has(cause)) == slips
}

test "it hides no misstep, so the end of that list says nothing of hidden swatches" {
  set_time_limit(120s)
  tab = at_swatches("Across the cloth", "Just once")
  expect end_of_list(tab) == [nothing_hidden]
  all = swatches(tab)
  tab.click(switch)
  expect swatches(tab) == all[..12]
  expect end_of_list(tab) == [nothing_hidden]
  expect swatches(tab) == all
}

test "it says so when it hides every swatch, and stays on when she changes an answer" {
  tab = at_swatches("Along the cloth", "Every 14 threads")
  expect end_of_list(tab) == [nothing_hidden] and swatches(tab).size == 42
  tab.click(switch)
  expect end_of_list(tab) == [some_hidden] and swatches(tab).is_empty()

  tab.click("Every 14 threads")
  tab.click("Just once")
  expect tab.is_checked(switch)
  expect swatches(tab)[1] == ["Thread 57 has snapped, and left a gap"]
  for _ in 0..2 { tab.click("Back") }
  compare(tab, "Across the cloth", "More often")
  expect tab.is_checked(switch)
}

test "practice has no switch and hides nothing, and leaves it off" {
  tab = at_swatches("Along the cloth", "Every 14 threads")
  tab.click(switch)
  tab.click("Practice on a hidden mistake")
  compare(tab, "Along the cloth", "Every 14 threads")
  expect not tab.is_visible(switch)
  expect end_of_list(tab) == [nothing_hidden] and swatches(tab).size == 42
  tab.click("Stop practicing")
  compare(tab, "Along the cloth", "Every 14 threads")
  expect tab.is_visible(switch) and not tab.is_checked(switch)
}

test "a look at the patterns leaves it on, and a change of pattern turns it off" {
  tab = at_swatches("Along the cloth", "Just once")
  tab.click(switch)
  tab.click("Patterns")
  tab.click("Find a flaw")
  expect tab.is_checked(switch)
  tab.click("Patterns")
  tab.click("Use Espiga")
  compare(tab, "Along the cloth", "Just once")
  expect not tab.is_checked(switch)
}

test "it clears no suspect, so a missed heddle is still told from a broken one at the loom" {
  tab = at_swatches("Along the cloth", "Just once")
  tab.click(switch)
  choose(tab, "The heddle of thread 57 has broken")
  expect tab.texts(css(".sights small"))
    == ["Thread 57 missed its heddle", "The heddle of thread 57 has broken"]
  tab.click("I see something else")
  expect tab.is_checked(switch)
}

test "a slip in the ties stays on a swatch that could have started midway, and is checked for" {
  (steps, midway, slip) = each(
    (
      "1+2 2+3 3+4 1+4",
      "Frame 1 hangs slack, and never rises",
      "Pedal 3 has an extra tie, to frame 1",
    ),
    ("1+3 2+4", "Pedal 3 has lost its tie to frame 3", "Pedal 3 is tied to frame 1, not 3"),
  )
  pattern = Pattern { ..pairs(), steps: order(steps) }
  tab = at_swatches("Along the cloth", "Every 4 threads", pattern: pattern)
  tab.click(switch)
  show_every_swatch(tab)
  expect causes_on(tab, card_with(tab, midway)).has(slip)
  choose(tab, midway)
  expect heading(tab) == "Which frames is pedal 3 tied to?"
}

test "in Spanish, the end of the list names the switch that hides swatches" {
  tab = open_tab("/")
  tab.click("Español")
  compare(tab, "A lo largo", "Cada 14 hilos")
  tab.click("Mi tela estaba bien hasta ahora")
  expect swatches(tab).is_empty()
  expect tab.texts(css(".swatches + p")) == [
    "El interruptor “Mi tela estaba bien hasta ahora” oculta algunas muestras que van con sus respuestas. Si aquí no hay ninguna igual a su tela, apáguelo.",
  ]
}

test "on the widest warp it hides 7,000 slips in the repeat, and keeps a snapped thread" {
  set_time_limit(120s)
  tab = open_with(Pattern {
    ..samples[3],
    name: "Widest",
    warp: List.filled(2000, Yarn.red),
    threading: List.filled_by(1000, at => at % 8),
    steps: order("1 2 3 4 5 6 7 8 ".repeat(15)),
  })

  compare(tab, "Along the cloth", "Every 1,000 threads")
  tab.click(switch)
  expect end_of_list(tab) == [some_hidden] and swatches(tab).is_empty()
  tab.click("Back")
  tab.click("I can’t tell")
  point_at(tab, thread: 1995)
  expect swatches(tab)[..3].map(causes => causes[0]) == [
    "Frame 3 hangs slack, and never rises",
    "Thread 1995 missed its heddle",
    "Thread 1995 has snapped, and left a gap",
  ]
}
