// The test weaver at the real page, with one bad row that looks like a misstep.
import test_tabs { css }
import ../helpers { at_swatches, choose, heading, point_at }
import ../pictures/patch { Patch }
import ../rules/helpers as rule_helpers { order, pairs }
import ../rules/loom { Misstep }
import ../rules/mistake { Mistake }
import ../rules/pattern { Pattern }
import ./helpers as at_the_page { Weaving, go_to_the_fix }

with test_tabs

const weave_again = "Weave again from the marked row"
const pedal_left_out = "Row 13 was woven with pedal 2 alone, not pedals 1 and 2"

test "a tie that has just come off is told from a misstep by the pedal's cords" {
  tab = at_swatches("Across the cloth", "Just once", pattern: pairs())
  point_at(tab, thread: 24, row: 13)
  choose(tab, pedal_left_out)
  expect tab.texts(css(".lead, #question, .sights :is(strong, small)")) == [
    "A tie that has just come off, or a frame that has just gone slack, can weave a row like that too. Check before you weave it again.",
    "Which frames is pedal 1 tied to?",
    "It is tied to frame 1",
    pedal_left_out,
    "It has no cords",
    "Pedal 1 has lost its tie to frame 1",
  ]
  tab.click("It has no cords")
  expect heading(tab) == "Tie pedal 1 to frame 1"
  tab.click("Back")
  tab.click("It is tied to frame 1")
  expect heading(tab) == weave_again
}

test "the large picture outlines her row during that check, and has its ring back for a lost tie" {
  tab = at_swatches("Across the cloth", "Just once", pattern: pairs())
  point_at(tab, thread: 24, row: 13)
  choose(tab, pedal_left_out)
  expect heading(tab) == "Which frames is pedal 1 tied to?"

  // The cloth has 28 rows, so 15 of them are above row 13.
  expect tab.attribute(css(".marker path"), "d") == "M0 150h480v10H0z"
  expect tab.count(css(".marker circle")) == 0
  tab.click("It has no cords")
  expect tab.count(css(".marker path")) == 0
  expect ["cx", "cy"].map(name => tab.attribute(css(".marker circle"), name)) == ["235", "155"]
}

test "if she sees something else at that check, only the swatch that she took is marked" {
  tab = at_swatches("Across the cloth", "Just once", pattern: pairs())
  point_at(tab, thread: 24, row: 13)
  choose(tab, pedal_left_out)
  tab.click("I see something else")
  expect heading(tab) == "Which swatch matches your cloth?"
  expect tab.count(css(".rejected")) == 1
  expect tab.texts(css(".rejected :is(.badge, .cause)"))
    == ["Not found on the loom", pedal_left_out]
}

test "on a raising loom, a frame that has just gone slack is told from both" {
  (truth, fix) = each(
    (Mistake.slack_frame(0), "Hang frame 1 again"),
    (:lost_tie(0, 0), "Tie pedal 1 to frame 1"),
    (Mistake.misstep(Misstep { row: 12, kind: :pressed(:one(1)) }), weave_again),
  )
  pattern = Pattern { ..pairs(), kind: :raising }
  tab = at_swatches("Across the cloth", "Just once", pattern: pattern)
  point_at(tab, thread: 24, row: 13)
  choose(tab, pedal_left_out)
  _ = go_to_the_fix(
    tab,
    Weaving(pattern, truth, start: 12, rows: 13),
    Patch.whole(pattern),
    :english,
  )
  expect heading(tab) == fix
}

test "she's asked too if she couldn't tell how it repeats, and for a skipped step" {
  (rhythm, cause) =
    each(("I can’t tell", pedal_left_out), ("Just once", "A step was skipped at row 13"))
  pattern = Pattern { ..pairs(), steps: order("1+2 2 3+4 1+4") }
  tab = at_swatches("Across the cloth", rhythm, pattern: pattern)
  point_at(tab, thread: 24, row: 13)
  while not tab.texts(css(".cause")).has(cause) { tab.click("Show more swatches") }
  choose(tab, cause)
  expect heading(tab) == "Which frames is pedal 1 tied to?"
}

test "a row that neither would weave goes straight to its fix" {
  tab = at_swatches("Across the cloth", "Just once", pattern: pairs())
  point_at(tab, thread: 24, row: 13)
  choose(tab, "Row 13 was woven with pedals 3 and 4, not pedals 1 and 2")
  expect heading(tab) == weave_again
}

test "so does one in a sample" {
  tab = at_swatches("Across the cloth", "Just once")
  choose(tab, "Row 15 was woven with pedal 2, not 1")
  expect heading(tab) == weave_again
}
