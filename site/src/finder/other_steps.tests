// The warning that a misstep at another step gives the same swatch.
import test_tabs { BrowserTab, css, open_tab }
import ../helpers { choose, compare, open_with, point_at }
import ../rules/helpers as rule_helpers { blocks }

with test_tabs

fn warning(tab: BrowserTab) -> List<Text> { tab.texts(css(".mending .alert")) }

fn in_blocks_at(row: Int) -> BrowserTab {
  tab = open_with(blocks())
  compare(tab, "Across the cloth", "Just once")
  point_at(tab, 12, row)
  tab
}

test "in Blocks, the fix for row 10 warns that step 14 looks the same" {
  tab = in_blocks_at(10)
  choose(tab, "Row 10 was woven with pedal 4, not 2")
  expect tab.texts(css(".instructions li"))[1] == "Start again at step 10, with pedal 2."
  expect warning(tab) == [
    "A misstep at step 14 looks just the same on these threads. First make sure of your row against the large picture.",
  ]
}

test "there's no warning if the swatch is like no other step's" {
  tab = open_tab("/")
  compare(tab, "Across the cloth", "Just once")
  choose(tab, "Row 15 was woven with pedal 2, not 1")
  expect tab.texts(css("#question")) == ["Weave again from the marked row"]
  expect warning(tab).is_empty()
}
