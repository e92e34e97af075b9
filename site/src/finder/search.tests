// Which pattern a search uses, when another tab has changed what's saved.
import test_tabs { BrowserTab, css, open_tab }
import ../helpers { choose, compare, open_with }
import ../rules/helpers as rule_helpers { twill }
import ../rules/pattern { Pattern }
import ../rules/yarn { Yarn }

with test_tabs

const notice = "This pattern has since been changed or deleted. This search keeps the old one, and the next will use what is saved now."
const next_search = "Look for another flaw"

fn open_twill() -> BrowserTab {
  open_with(Pattern { ..twill(), warp: List.filled(48, Yarn.white), weft: :black })
}

fn rethread(tab: BrowserTab, name: Str, threading: Str) {
  tab.click("Patterns")
  tab.click("Change {name}")
  tab.type("The frame of each thread", threading)
  tab.click("Save and use")
}

fn find_snapped_thread(tab: BrowserTab) {
  compare(tab, "Along the cloth", "Just once")
  choose(tab, "Thread 25 has snapped, and left a gap")
}

fn is_joined_on(tab: BrowserTab, frame: Int) -> Bool {
  tab.has_text(css(".instructions"), "through its heddle on frame {frame}.")
}

test "a search keeps its pattern and says that it has changed, and the next one has the new one" {
  first = open_twill()
  (second, waiting) = (open_tab("/"), open_tab("/"))
  find_snapped_thread(first)
  expect is_joined_on(first, 1) and not first.is_visible(notice)

  rethread(second, "Twill", "4 3 2 1")
  expect is_joined_on(first, 1) and first.is_visible(notice)
  first.click(next_search)
  for tab in [first, waiting] {
    expect not tab.is_visible(notice)
    find_snapped_thread(tab)
    expect is_joined_on(tab, 4) and not tab.is_visible(notice)
  }
}

test "a tab keeps its pattern when another is put on the loom, until its own is deleted" {
  first = open_twill()
  second = open_tab("/")
  find_snapped_thread(first)
  second.click("Patterns")
  second.click("Use Manta rayada")
  expect not first.is_visible(notice)
  first.click(next_search)
  expect first.texts(css(".cloth h2")) == ["Twill, as it should weave"]

  find_snapped_thread(first)
  second.click("Patterns")
  second.click("Delete Twill")
  second.click("Delete")
  expect is_joined_on(first, 1) and first.is_visible(notice)
  first.click(next_search)
  expect first.texts(css(".cloth h2")) == ["Manta rayada, as it should weave"]
}
