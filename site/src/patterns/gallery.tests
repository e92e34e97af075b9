import test_tabs { css, open_tab }
import ../helpers { choose, cloth_in, compare, corner, heading, open_with, point_at }
import ../rules/helpers as rule_helpers { twill }

with test_tabs

test "the chosen pattern goes on the loom, and is still there after a reload" {
  tab = open_tab("/")
  tab.click("Patterns")
  expect tab.texts(css(".gallery h3")) == ["Ojo de pájaro", "Manta rayada", "Espiga", "Rombos"]
  expect tab.texts(css(".gallery [aria-current] h3")) == ["Ojo de pájaro"]
  tab.click("Use Manta rayada")
  for _ in 0..2 {
    expect tab.texts(css(".cloth hgroup > *")) == [
      "Manta rayada, as it should weave",
      "104 threads · 4 frames · 2 pedals",
      "Pedals raise frames",
    ]
    expect corner(cloth_in(tab, "#cloth"), 20, 2)
      == [".i.i.i.i.i.i.i.i.t.t", "i.i.i.i.i.i.i.i.t.t."]
    tab.reload()
  }
}

test "a look at the patterns keeps the search, but a change of pattern ends it and the practice" {
  tab = open_tab("/")
  tab.click("Practice on a hidden mistake")
  compare(tab, "Along the cloth", "Just once")
  point_at(tab, thread: 113)
  choose(tab, "Thread 113 has snapped, and left a gap")
  tab.click("Patterns")
  tab.click("Find a flaw")
  expect heading(tab) == "Join thread 113"

  // This pattern has no thread 113.
  tab.click("Patterns")
  tab.click("Use Manta rayada")
  expect heading(tab) == "Which way does the flaw run?"
  expect tab.is_visible("Practice on a hidden mistake")
}

test "in plain weave, the loom tells a slack frame from a lost tie" {
  tab = open_tab("/")
  tab.click("Patterns")
  tab.click("Use Manta rayada")
  tab.click("Along the cloth")
  expect tab.texts(css(".choice strong")) == ["Just once", "Every 4 threads", "More often"]
  tab.click("Every 4 threads")
  choose(tab, "Frame 1 hangs slack, and never rises")
  expect heading(tab) == "Which frames is pedal 1 tied to?"
  tab.click("It is tied to frames 1 and 3")
  expect heading(tab) == "Hang frame 1 again"
  expect tab.count(css(".before .slack")) == 1 and tab.count(css(".after .slack")) == 0
  tab.click("Back")
  tab.click("It is tied to frame 3")
  expect heading(tab) == "Tie pedal 1 to frame 1"
}

test "her own card has its delete button on a line with Change, in both languages" {
  set_time_limit(120s)
  (is_spanish, is_on_loom) = (each(false, true), each(true, false))
  tab = open_with(twill())
  if is_spanish { tab.click("Español") }
  (patterns, use, change, delete) = if is_spanish {
    ("Diseños", "Usar Espiga", "Cambiar Twill", "Borrar Twill")
  } else {
    ("Patterns", "Use Espiga", "Change Twill", "Delete Twill")
  }

  tab.click(patterns)
  if not is_on_loom {
    tab.click(use)
    tab.click(patterns)
  }

  // The cards are at their narrowest when two of them just fit, at 546 pixels.
  for width in [360, 546, 1280] {
    tab.resize(width, 740)
    (left, right) = (tab.bounding_box(change), tab.bounding_box(delete))
    card = tab.bounding_box(css(".gallery > :first-child"))
    expect (left.y + left.height / 2.0 - right.y - right.height / 2.0).abs() < 1.0
    expect left.x + left.width <= right.x and right.x + right.width <= card.x + card.width
    expect not tab.overflows_horizontally(css(".gallery > :first-child"))
  }
}
