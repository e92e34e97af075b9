import test_tabs { css }
import ../helpers { choose, compare, open_with }
import ../rules/helpers as rule_helpers { with_selvedges }
import ../rules/pattern { Pattern }
import ../rules/yarn { Yarn }

with test_tabs

// Its cloth takes four pages, which meet after thread 75 and row 33.
fn large() -> Pattern {
  Pattern { ..with_selvedges([0]), warp: List.filled(150, Yarn.red) }
}

test "the large picture turns to the page that has the flaw that she chose" {
  tab = open_with(large())
  compare(tab, "Along the cloth", "Just once")
  tab.type("Thread", "75")
  tab.click("Show more swatches")
  choose(tab, "Thread 76 has snapped, and left a gap")
  expect tab.texts(css(".cloth h2")) == ["Twill, with the flaw that you chose"]
  expect tab.attribute(css("#cloth .gaps"), "d") == "M5 0v330"
}
