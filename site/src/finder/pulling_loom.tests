// The search on a loom whose pedals pull frames down, and are pressed two at once.
import test_tabs { BrowserTab, css, open_tab }
import ../helpers {
  at_swatches, card_with, causes_on, choose, cloth_in, corner, heading, show_every_swatch,
}
import ../rules/helpers as rule_helpers { order, pulling_twill }
import ../rules/pattern { Pattern, ties_of }

with test_tabs

const kind_question = "Do your pedals raise frames, or pull them down?"

// The first threads of a swatch's first rows. A close-up of the middle starts at thread 17, row 7,
// and thread 17 and row 9 each start a repeat.
fn one_repeat(tab: BrowserTab, swatch: Str) -> List<Text> {
  corner(cloth_in(tab, swatch)[..14], 4, 4).reversed()
}

// Takes the swatch, and at each second look the picture that has her cause under it.
fn go_on_with(tab: BrowserTab, cause: Str) {
  choose(tab, cause)
  while tab.count(css(".looks")) == 1 { tab.click(css(".looks small", text: cause)) }
}

fn first_rows(tab: BrowserTab, svg: Str) -> List<Text> {
  corner(cloth_in(tab, svg), 4, 4).reversed()
}

test "a pulling twill is entered, outlasts a reload, and weaves the other face as a raising loom" {
  tab = open_tab("/")
  tab.click("Patterns")
  tab.click("Enter your own")
  tab.type("Name", "Pulling twill")
  tab.type(kind_question, "pulling")
  for (pedal, frame) in [(1, 2), (2, 3), (3, 4), (4, 1)] {
    tab.click("Pedal {pedal} pulls down frame {frame}")
  }

  tab.type("The order of the pedals", "1+2 2+3 3+4 1+4")
  tab.click("Save and use")
  for _ in 0..2 {
    expect first_rows(tab, "#cloth") == ["..rr", "r..r", "rr..", ".rr."]
    tab.reload()
  }

  tab.click("Patterns")
  tab.click("Change Pulling twill")
  tab.type(kind_question, "raising")
  for pedal in 1..=4 {
    for frame in 1..=4 {
      expect tab.is_checked("Pedal {pedal} raises frame {frame}") == (pedal == frame)
    }
  }

  expect first_rows(tab, ".preview") == ["rr..", ".rr.", "..rr", "r..r"]
}

const lost_tie = "Pedal 1 has lost its tie to frame 1"
const slack_frame = "Frame 1 hangs slack, and never rises"
const extra_tie = "Pedal 3 has an extra tie, to frame 1"

test "a lost tie leaves its threads on top, and has a swatch to itself" {
  tab = at_swatches("Along the cloth", "Every 4 threads", pattern: pulling_twill())
  show_every_swatch(tab)
  swatch = card_with(tab, lost_tie)
  expect causes_on(tab, swatch) == [lost_tie]
  expect one_repeat(tab, swatch) == ["w.ww", "w..w", "ww..", "www."]
  go_on_with(tab, lost_tie)
  expect heading(tab) == "Tie pedal 1 to frame 1"
}

test "a slack frame looks like an extra tie, and on a raising loom like a lost one" {
  tab = at_swatches("Along the cloth", "Every 4 threads", pattern: pulling_twill())
  show_every_swatch(tab)
  swatch = card_with(tab, slack_frame)
  expect causes_on(tab, swatch) == [slack_frame, extra_tie]
  expect one_repeat(tab, swatch) == ["..ww", "...w", ".w..", ".ww."]
  go_on_with(tab, slack_frame)
  expect heading(tab) == "Which frames is pedal 3 tied to?"
  tab.click("It is tied to frame 3")
  expect heading(tab) == "Hang frame 1 again"
  tab.click("Back")
  tab.click("It is tied to frames 1 and 3")
  expect heading(tab) == "Untie pedal 3 from frame 1"

  raising = at_swatches("Along the cloth", "Every 4 threads", pattern: Pattern {
    ..pulling_twill(),
    kind: :raising,
  })

  show_every_swatch(raising)
  expect causes_on(raising, card_with(raising, slack_frame)) == [slack_frame, lost_tie]
}

test "a pedal that's left out of a pair looks like two faults in its ties, until she checks them" {
  habit = "Step 1 is always woven with pedal 1 alone, not pedals 1 and 3"
  pattern = Pattern { ..pulling_twill(), steps: order("1+3 2+4") }
  tab = at_swatches("Along the cloth", "Every 4 threads", pattern: pattern)
  show_every_swatch(tab)
  swatch = card_with(tab, habit)
  expect causes_on(tab, swatch)
    == [habit, "Pedal 3 has lost its tie to frame 3", "Pedal 3 is tied to frame 1, not 3"]
  expect one_repeat(tab, swatch) == [".www", "w.w.", ".www", "w.w."]
  go_on_with(tab, habit)
  for (sight, fix) in [
    ("It has no cords", "Tie pedal 3 to frame 3"),
    ("It is tied to frame 1", "Move pedal 3’s tie from frame 1 to frame 3"),
  ] {
    tab.click(sight)
    expect heading(tab) == fix
    tab.click("Back")
  }

  tab.click("It is tied to frame 3")
  expect heading(tab) == "Press pedals 1 and 3 at step 1"
  expect tab.texts(css(".instructions li"))[0]
    == "Pedal 1 is the 1st from the left. Pedal 3 is the 2nd from the right."
  expect tab.texts(css(".before .step > div")) == ["1", "2+4"]
  expect tab.texts(css(".after .step > div")) == ["1+3", "2+4"]
  expect tab.texts(css(".after .marked b")) == ["1", "3"]
}

test "the check of what she presses offers pairs" {
  // Pedal 5 has no cords, so it makes no difference beside pedal 1.
  pattern = Pattern {
    ..pulling_twill(),
    pedals: 5,
    ties: ties_of([[0], [1, 2], [3], [0, 3]]),
    steps: order("1+2 3 2"),
  }

  tab = at_swatches("Across the cloth", "Every 3 rows", pattern: pattern)
  show_every_swatch(tab)
  go_on_with(tab, "Step 1 is always woven with pedals 1 and 5, not pedals 1 and 2")
  expect heading(tab) == "Which pedal or pedals do you press at step 1?"
  expect tab.texts(css(".sights strong")) == ["I press pedal 1", "I press pedals 1 and 5"]
  expect tab.texts(css(".sights .marked > div")) == ["1", "1+5"]
  tab.click("I press pedals 1 and 5")
  expect heading(tab) == "Press pedals 1 and 2 at step 1"
}

test "after one row with the wrong pair, she starts again with both of its pedals" {
  tab = at_swatches("Across the cloth", "Just once", pattern: pulling_twill())
  expect tab.texts(css(".whereabouts")) == ["This is step 3 of 4, on pedals 3 and 4."]
  expect tab.texts(css(".cause")).count(cause => cause.starts_with("Row 15 was woven")) == 7
  go_on_with(tab, "Row 15 was woven with pedals 1 and 2, not pedals 3 and 4")
  expect heading(tab) == "Weave again from the marked row"
  expect tab.has_text(css(".instructions"), "That is row 15 of the large picture.")

  // The cloth has 28 rows, so 13 of them are above the one that's outlined.
  expect tab.attribute(css(".marker path"), "d") == "M0 130h480v10H0z"
  expect tab.texts(css(".instructions li"))[1]
    == "Start again at step 3, with pedals 3 and 4. Pedal 3 is the 2nd from the right. Pedal 4 is the 1st from the right."
  expect tab.texts(css(".before .marked b")) == ["1", "2"]
  expect tab.texts(css(".after .marked b")) == ["3", "4"]
}

test "a lost tie that the other pedal always covers has no swatch" {
  pattern = Pattern {
    ..pulling_twill(),
    ties: ties_of([[0, 1], [1], [2], [3]]),
    steps: order("1+2 3+4"),
  }

  direction = each("Along the cloth", "Across the cloth")
  rhythm = if direction == "Along the cloth" { "I can’t tell" } else { "Every 2 rows" }
  tab = at_swatches(direction, rhythm, pattern: Pattern { ..pattern, warp: pattern.warp[..8] })
  show_every_swatch(tab)
  expect tab.texts(css(".cause")).filter(cause => cause.contains("has lost its tie")).sorted()
    == [lost_tie, "Pedal 3 has lost its tie to frame 3", "Pedal 4 has lost its tie to frame 4"]
}
