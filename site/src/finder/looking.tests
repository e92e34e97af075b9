import test_tabs { BrowserTab, css, open_tab }
import ../helpers { choose, cloth_in, compare }

with test_tabs

const once = "Thread 57 is on frame 2, not 1"
const in_each_repeat = "Thread 1 of each repeat is on frame 2, not 1"

fn heading(tab: BrowserTab) -> Text { tab.texts(css("#question")).join("") }

// The page starts with Ojo de pájaro, and points at thread 57, row 15.
fn comparing(direction: Str, rhythm: Str) -> BrowserTab {
  tab = open_tab("/")
  compare(tab, direction, rhythm)
  expect tab.texts(css(".slider b")) == ["57", "15"]
  tab
}

test "a swatch that's the same picture as another leads to a second look, and then to either fix" {
  tab = comparing("Along the cloth", "I can’t tell")
  tab.type("Thread", "43")
  tab.type("Row", "14")
  sound = cloth_in(tab, ".reference")
  tab.type("Thread", "57")
  tab.type("Row", "15")
  choose(tab, each(once, in_each_repeat))

  second_look: List<Text> = [
    "Which picture matches your cloth at this place?",
    "Look at thread 43, level with your flaw. In the 1st pink stripe from the left, count 4 threads from its right side.",
  ]
  for (is_sound, fix) in [
    (true, "Move thread 57 to frame 1"),
    (false, "Move 9 threads to frame 1"),
  ] {
    expect tab.texts(css(".question > *")) == second_look
    expect tab.count(css(".looks > button")) == 2
    pictures = [1, 2].map(number => ".looks > button:nth-of-type({number})")
    [picture] = pictures.filter(picture => (cloth_in(tab, picture) == sound) == is_sound)
      else panic("the pictures are alike")
    tab.click(css(picture))
    expect heading(tab) == fix
    tab.click("Back")
  }

  expect tab.texts(css(".question > *")) == second_look
  tab.click("Back")
  expect heading(tab) == "Which swatch matches your cloth?"
}
