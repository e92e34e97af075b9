import test_tabs { BrowserTab, css, open_tab }
import ../helpers { at_swatches, choose, cloth_in, compare, heading, open_with, point_at }
import ../rules/helpers as rule_helpers { blocks, order, twill }
import ../rules/pattern { Pattern, Press, ties_of }
import ../rules/samples { samples }

with test_tabs

const once = "Thread 57 is on frame 2, not 1"
const in_each_repeat = "Thread 1 of each repeat is on frame 2, not 1"

test "a swatch that's the same picture as another leads to a second look, and then to either fix" {
  tab = at_swatches("Along the cloth", "I can’t tell")
  point_at(tab, thread: 43, row: 14)
  sound = cloth_in(tab, ".reference")
  point_at(tab, thread: 57, row: 15)
  choose(tab, each(once, in_each_repeat))

  second_look: List<Text> = [
    "Which picture matches your cloth at this place?",
    "Look at thread 43, level with your flaw. In the 1st pink stripe from the left, count 4 threads from its right side.",
  ]
  for (is_sound, fix) in [
    (true, "Move thread 57 to frame 1"),
    (false, "Move 9 threads to frame 1"),
  ] {
    expect tab.texts(css(".question > *")) == second_look
    expect tab.count(css(".looks > button")) == 2
    pictures = [1, 2].map(number => ".looks > button:nth-of-type({number})")
    [picture] = pictures.filter(picture => (cloth_in(tab, picture) == sound) == is_sound)
      else panic("the pictures are alike")
    tab.click(css(picture))
    expect heading(tab) == fix
    tab.click("Back")
  }

  expect tab.texts(css(".question > *")) == second_look
  tab.click("Back")
  expect heading(tab) == "Which swatch matches your cloth?"
}

// Chooses the picture that has this under it.
fn pick(tab: BrowserTab, words: Str) { tab.click(css(".looks :is(strong, small)", text: words)) }

test "there's no second look if her answer or a wide swatch has ruled the other out" {
  tab = at_swatches("Along the cloth", each("Just once", "I can’t tell"))
  if tab.is_visible("I can’t tell") { tab.click("Wide") }
  choose(tab, once)
  expect heading(tab) == "Move thread 57 to frame 1"
}

test "a row is counted from her flaw" {
  tab = at_swatches("Across the cloth", "I can’t tell")
  point_at(tab, row: 5)
  choose(tab, "Row 5 was woven with pedal 2, not 1")
  expect tab.texts(css(".question p")) == [
    "Look at thread 57, 14 rows after your flaw, toward the reed. In the green stripe, count 7 threads from its left side.",
  ]
  expect tab.texts(css(".looks :is(strong, small)")) == [
    "No other flaw here",
    "Row 5 was woven with pedal 2, not 1",
    "A flaw here too",
    "Step 5 is always woven with pedal 2, not 1",
  ]
  pick(tab, "No other flaw here")
  expect heading(tab) == "Weave again from the marked row"
  expect tab.has_text(css(".instructions"), "That is row 5 of the large picture.")
  tab.click("Back")
  pick(tab, "A flaw here too")
  expect heading(tab) == "Press pedal 1 at step 5"
}

test "where the look would be before a flaw that may have begun midway, she gets a check" {
  tab = at_swatches("Across the cloth", "I can’t tell")
  choose(tab, "Row 15 was woven with pedal 2, not 1")
  expect tab.texts(css(".lead, #question, .sights :is(strong, span > small)")) == [
    "2 mistakes could weave your flaw. It may have begun partway, so good cloth before it can’t tell them apart.",
    "Which pedal do you press at step 1?",
    "I press pedal 1",
    "Row 15 was woven with pedal 2, not 1",
    "I press pedal 2",
    "Step 1 is always woven with pedal 2, not 1",
  ]
}

test "once a check has cleared the habit, she looks back for a skipped step, and Back undoes each" {
  tab = open_with(Pattern { ..twill(), steps: order("3 ".repeat(4) + "1 ".repeat(16)) })
  compare(tab, "Across the cloth", "I can’t tell")
  point_at(tab, row: 40)
  choose(tab, "Step 20 is always woven with pedal 3, not 1")
  expect tab.texts(css(".sights span > small:last-child")).has("and 36 more")
  var screens: List<Text> = [tab.screen()]
  tab.click("I press pedal 1")
  for rows in [16, 36] {
    expect tab.has_text(css(".question"), "{rows} rows before your flaw, toward your bench.")
    screens.push(tab.screen())
    pick(tab, "A step was skipped at row 2")
  }

  expect tab.has_text(css(".instructions"), "That is row 4 of the large picture.")
  for screen in reverse screens {
    tab.click("Back")
    expect tab.screen() == screen
  }
}

const lost_tie = "Pedal 4 has lost its tie to frame 4"

fn at_a_look_in_blocks() -> BrowserTab {
  tab = at_swatches("Across the cloth", "I can’t tell", pattern: blocks())
  point_at(tab, thread: 13, row: 12)
  choose(tab, lost_tie)
  tab
}

test "she looks again while her choice stands for several cloths, and Back undoes one look" {
  tab = at_a_look_in_blocks()
  first_look = tab.screen()
  expect tab.has_text(css(".question"), "Look at thread 12, 13 rows after your flaw")
  pick(tab, "Frame 4 hangs slack, and never rises")
  expect heading(tab) == "Hang frame 4 again"
  tab.click("Back")

  pick(tab, lost_tie)
  expect tab.has_text(css(".question"), "Look at thread 28, level with your flaw.")
  pick(tab, lost_tie)
  expect heading(tab) == "Tie pedal 4 to frame 4"
  tab.click("Back")
  pick(tab, "Pedal 4 is tied to frame 8, not 4")
  expect heading(tab) == "Move pedal 4’s tie from frame 8 to frame 4"

  for _ in 0..2 { tab.click("Back") }
  expect tab.screen() == first_look
}

// Frames 2 and 3 always rise together, and so does frame 4 in the first block of rows.
fn with_twin_frames() -> BrowserTab {
  tab = open_with(Pattern {
    ..twill(),
    threading: [0, 1],
    ties: ties_of([[0], [1, 2, 3], [0, 3], [1, 2]]),
    steps: List.filled_by(48, at => Press.one(at / 24 * 2 + at % 2)),
  })

  compare(tab, "Along the cloth", "Just once")
  point_at(tab, thread: 3, row: 9)
  tab
}

test "she isn't asked to look if all the mistakes have one fix, and the fix names them all" {
  tab = with_twin_frames()
  choose(tab, "Thread 3 is on frame 4, not 1")
  expect heading(tab) == "Move thread 3 to frame 1"
  expect tab.texts(css(".also-undone")) == [
    "The same fix also undoes these, which look just like it: Thread 3 is on frame 2, not 1. Thread 3 is on frame 3, not 1.",
  ]
}

test "if such a swatch still needs a check, what she sees is offered whichever mistake is hers" {
  frame = each(2, 3, 4)
  tab = with_twin_frames()
  choose(tab, "Thread 3 is on frame 2, not 1")
  expect heading(tab) == "Where does thread 3 go?"
  tab.click("The red thread runs straight to a heddle on frame {frame}")
  expect tab.texts(css(".question > *"))
    == ["Move thread 3 to frame 1", "Thread 3 is on frame {frame}, not 1."]
  expect tab.count(css(".also-undone")) == 0
}

test "a double click answers only one look" {
  tab = at_a_look_in_blocks()
  tab.double_click(css(".looks > button:nth-of-type(1)"))
  expect tab.has_text(css(".question"), "Look at thread 28, level with your flaw.")
}

test "if no picture matches, she's back at the swatches, with none marked" {
  tab = at_a_look_in_blocks()
  expect tab.texts(css(".trail [aria-current]")) == ["Swatch"]
  pick(tab, lost_tie)
  tab.click("No picture matches")
  expect heading(tab) == "Which swatch matches your cloth?"
  expect tab.texts(css(".slider b")) == ["13", "12"] and tab.count(css(".rejected")) == 0
}

test "the large picture, and the mark for what she can't find, follow the cloth that she chose" {
  tab = at_swatches("Along the cloth", "I can’t tell")
  choose(tab, once)
  one_thread = cloth_in(tab, "#cloth")
  tab.click("Back")
  choose(tab, in_each_repeat)
  expect cloth_in(tab, "#cloth") != one_thread
  pick(tab, once)
  expect cloth_in(tab, "#cloth") == one_thread
  tab.click("That isn’t what I find")
  expect tab.texts(css(".rejected .cause")) == [once]
}

test "in practice she's shown the practice cloth at the place of the look" {
  set_time_limit(120s)
  tab = open_tab("/")
  var seen = Set<List<Text>>()
  for _ in 0..8 {
    tab.click("Practice on a hidden mistake")
    compare(tab, "Along the cloth", "I can’t tell")
    point_at(tab, thread: 43, row: 14)
    hers = cloth_in(tab, ".reference")
    point_at(tab, thread: 57)
    choose(tab, once)
    expect cloth_in(tab, ".practice-cloth") == hers
    seen.add(hers)
    tab.click("Stop practicing")
  }

  // Some of the hidden mistakes have to show there, or sound cloth would do.
  expect seen.size > 1
}

test "on a phone, the two pictures are side by side below her flaw" {
  set_time_limit(120s)
  (is_wide, is_practice) = each((false, false), (true, false), (false, true))
  long_round = Pattern { ..samples[0], name: "Long", steps: order("1 2 3 4 ".repeat(8)) }
  tab = if is_wide { open_with(long_round) } else { open_tab("/") }
  tab.resize(360, 740)
  if is_practice { tab.click("Practice on a hidden mistake") }
  if is_wide {
    compare(tab, "Across the cloth", "I can’t tell")
    point_at(tab, row: 9)
    tab.click("Wide")
  } else {
    compare(tab, "Along the cloth", "I can’t tell")
  }

  choose(tab, if is_wide { "Row 9 was woven with pedal 2, not 1" } else { once })
  expect tab.count(css(".looks > button")) == 2
  flaw = tab.bounding_box(css(".her-flaw"))
  left = tab.bounding_box(css(".looks > button:nth-of-type(1)"))
  right = tab.bounding_box(css(".looks > button:nth-of-type(2)"))
  expect left.y == right.y and left.y >= flaw.y + flaw.height
  expect left.x + left.width <= right.x and right.x + right.width <= 360.0
}
