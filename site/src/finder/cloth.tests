import test_tabs { css }
import ../helpers { at_swatches, card, choose, cloth_in, compare, open_with, point_at }
import ../rules/helpers as rule_helpers { order, twill, with_selvedges }
import ../rules/pattern { Pattern }
import ../rules/yarn { Yarn }

with test_tabs

// Its cloth takes four pages, which meet after thread 75 and row 33.
fn large() -> Pattern {
  Pattern { ..with_selvedges([0]), warp: List.filled(150, Yarn.red) }
}

test "the large picture turns to the page that has the flaw that she chose" {
  tab = at_swatches("Along the cloth", "Just once", pattern: large())
  point_at(tab, thread: 75)
  tab.click("Show more swatches")
  choose(tab, "Thread 76 has snapped, and left a gap")
  expect tab.texts(css(".cloth h2")) == ["Twill, with the flaw that you chose"]
  expect tab.attribute(css("#cloth .gaps"), "d") == "M5 0v330"
}

test "whichever swatch she chooses where the pages meet, the large picture has a flaw in it" {
  set_time_limit(120s)
  (direction, rhythm) = each(
    ("Along the cloth", "Just once"),
    ("Along the cloth", "Every 48 threads"),
    ("Across the cloth", "Just once"),
    ("Across the cloth", "Every 33 rows"),
  )
  tab = at_swatches(direction, rhythm, pattern: large())

  var sound_pages = List<List<Text>>()
  for (thread, row) in [(76, 34), (76, 33), (75, 34), (75, 33)] {
    point_at(tab, thread: thread, row: row)
    sound_pages.push(cloth_in(tab, "#cloth"))
  }

  tab.click("Show more swatches")
  for number in 1..=24 {
    tab.click(css(card(number)))
    expect not sound_pages.has(cloth_in(tab, "#cloth"))
    tab.click("Back")
  }
}

// She points at a thread of a twill that takes seven pages, and takes a flaw that's on all of them.
fn threads_shown_after_choosing(thread: Int) -> List<Text> {
  tab = open_with(Pattern { ..twill(), warp: List.filled(900, Yarn.red) })
  compare(tab, "Along the cloth", "Every 4 threads")
  point_at(tab, thread: thread)
  choose(tab, "Thread 2 of each repeat is on frame 1, not 2")
  tab.texts(css(".cloth hgroup > *"))
}

const first_page: List<Text> = [
  "Twill, with the flaw that you chose",
  "900 threads · 4 frames · 4 pedals · showing threads 1 to 129",
  "Pedals raise frames",
]

test "the large picture stays where she pointed, if the flaw shows there" {
  expect threads_shown_after_choosing(10) == first_page
}

test "it stays even if the flaw's nearest line is on the next page" {
  expect threads_shown_after_choosing(129) == first_page
}

test "the large picture turns to the row to unweave and outlines it, even in practice" {
  tab = open_with(Pattern { ..twill(), steps: order("1 ".repeat(50) + "3 ".repeat(10)) })
  if each(false, true) { tab.click("Practice on a hidden mistake") }
  compare(tab, "Across the cloth", "Just once")
  point_at(tab, row: 2)
  choose(tab, "A step was skipped at row 2")
  expect tab.has_text(css(".instructions"), "That is row 50 of the large picture.")

  // The second of three pages has rows 41 to 80.
  expect tab.attribute(css(".marker path"), "d") == "M0 300h80v10H0z"
  expect tab.count(css(".marker circle")) == 0
}
