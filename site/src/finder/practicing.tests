import test_tabs { BrowserTab, css, open_tab, role }
import ../helpers { card, choose, cloth_in, compare, open_with }
import ../rules/helpers as rule_helpers { pulling_twill }

with test_tabs

// Plays as a person would, by choosing the swatch that's like the cloth and saying what the loom
// shows. It's false if that swatch only looked right in the patch that was shown.
fn try_swatch(tab: BrowserTab, swatch: Str) -> Bool {
  tab.click(css(swatch))
  while tab.count(css(".practice-cloth")) == 1 {
    pictures = List.filled_by(tab.count(css(".looks > button")), at => {
      ".looks > button:nth-of-type({at + 1})"
    })

    hers = cloth_in(tab, ".practice-cloth")
    picture = pictures.first_where(picture => cloth_in(tab, picture) == hers) else {
      tab.click("No picture matches")
      return false
    }

    tab.click(css(picture))
  }

  while tab.count(css(".practice-loom")) == 1 {
    seen = tab.texts(css(".practice-loom p")).join("")
    if tab.count(role(:button, seen)) == 0 {
      tab.click("I see something else")
      return false
    }

    tab.click(role(:button, seen))
  }

  tab.click("Make this fix")
  if tab.is_visible("The cloth is whole again") { return true }
  tab.click("That isn’t what I find")
  false
}

fn solve(tab: BrowserTab) {
  tab.click("Show me where")
  flawed = cloth_in(tab, ".reference")
  for number in 1..=60 {
    if number > tab.count(css(".swatches .choice")) { tab.click("Show more swatches") }
    swatch = card(number)
    if cloth_in(tab, swatch) == flawed and try_swatch(tab, swatch) { return }
  }
}

test "each hidden mistake can be found by its swatch, and its fix restores the cloth" {
  set_time_limit(120s)
  tab = if each(false, true) { open_with(pulling_twill()) } else { open_tab("/") }
  intended = cloth_in(tab, "#cloth")
  tab.click("Practice on a hidden mistake")
  for _ in 0..6 {
    expect cloth_in(tab, "#cloth") != intended
    solve(tab)
    expect tab.is_visible("The cloth is whole again")
    expect cloth_in(tab, "#cloth") == intended
    tab.click("Hide another mistake")
  }
}

test "a wrong fix is taken back, and stopping clears the hidden mistake" {
  tab = open_tab("/")
  intended = cloth_in(tab, "#cloth")
  tab.click("Practice on a hidden mistake")
  flawed = cloth_in(tab, "#cloth")
  compare(tab, "Along the cloth", "Just once")
  choose(tab, "Thread 57 is on frame 2, not 1")
  expect tab.count(role(:alert)) == 0
  tab.click("Make this fix")
  expect tab.has_text(role(:alert), "The loom is still wrong")
  expect cloth_in(tab, "#cloth") == flawed

  tab.click("Stop practicing")
  expect cloth_in(tab, "#cloth") == intended
  expect tab.is_visible("Which way does the flaw run?")
}
