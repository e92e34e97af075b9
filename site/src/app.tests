import test_tabs { css, open_tab }
import ./helpers { cloth_in, corner }

with test_tabs

test "the cloth is drawn from the pattern, with its first row at the bottom" {
  cloth = cloth_in(open_tab("/"), "#cloth")
  expect cloth.size == 28 and cloth.all(row => row.size == 113)
  expect not cloth.any(row => row.has('?') or row.has('*'))
  expect corner(cloth, 20, 3)
    == ["..rr..rrr..rr...yy..", ".rr..rr.rr..rr.yy..t", "rr..rr...rr..ryy..tt"]
}

test "the rhythms that are offered come from the pattern" {
  tab = open_tab("/")
  tab.click("Along the cloth")
  expect tab.texts(css(".choice strong")) == ["Just once", "Every 14 threads", "More often"]
  expect tab.is_focused(css("#question", text: "How does it repeat?"))
}

test "a double click answers only one question" {
  tab = open_tab("/")
  tab.double_click("Along the cloth")
  expect tab.texts(css("#question")) == ["How does it repeat?"]
}

test "every screen fits a phone" {
  set_time_limit(120s)
  tab = open_tab("/")
  tab.resize(360, 740)
  steps: List<Text> = [
    "Along the cloth",
    "Just once",
    css(".cause", text: "Threads 56 and 57 are crossed"),
    css(".sights > :first-child"),
    "Patterns",
    "Change Rombos",
  ]
  for step in steps {
    tab.click(step)
    expect not tab.overflows_horizontally(css("html"))
  }
}

test "random steps never break the page" {
  set_time_limit(120s)
  open_tab("/").run_random_steps(150)
}
