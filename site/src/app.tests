import test_tabs { BrowserTab, css, open_tab }
import ./helpers { card, causes_on, choose, cloth_in, compare, corner, heading, point_at }

with test_tabs

test "the cloth is drawn from the pattern, with its first row at the bottom" {
  cloth = cloth_in(open_tab("/"), "#cloth")
  expect cloth.size == 28 and cloth.all(row => row.size == 113)
  expect not cloth.any(row => row.has('?') or row.has('*'))
  expect corner(cloth, 20, 3)
    == ["..rr..rrr..rr...yy..", ".rr..rr.rr..rr.yy..t", "rr..rr...rr..ryy..tt"]
}

test "the search in README.md goes just as it's shown there" {
  tab = open_tab("/")
  expect tab.texts(css(".cloth h2")) == ["Ojo de pájaro, as it should weave"]
  expect heading(tab) == "Which way does the flaw run?"
  tab.click("Along the cloth")
  expect heading(tab) == "How does it repeat?"
  tab.click("Just once")
  expect heading(tab) == "Which swatch matches your cloth?"
  point_at(tab, thread: 17)
  expect causes_on(tab, card(2))
    == ["Threads 17 and 18 are crossed", "Threads 17 and 18 are on each other’s frames"]
  tab.click(css(card(2)))
  expect heading(tab) == "Where does thread 17 go?"
  tab.click("The yellow thread crosses its right neighbor, to a heddle on frame 4")
  expect heading(tab) == "Uncross threads 17 and 18"
  expect tab.texts(css(".instructions li"))[0]
    .starts_with("In the 1st yellow stripe from the left, take the first thread on its right side.")
}

test "the rhythms that are offered come from the pattern" {
  tab = open_tab("/")
  tab.click("Along the cloth")
  expect tab.texts(css(".choice strong")) == ["Just once", "Every 14 threads", "More often"]
  expect tab.is_focused(css("#question", text: "How does it repeat?"))
}

test "a double click answers only one question" {
  tab = open_tab("/")
  tab.double_click("Along the cloth")
  expect heading(tab) == "How does it repeat?"
}

test "every screen fits a phone" {
  set_time_limit(120s)
  tab = open_tab("/")
  tab.resize(360, 740)
  steps: List<Text> = [
    "Along the cloth",
    "Just once",
    css(".cause", text: "Threads 56 and 57 are crossed"),
    css(".sights > :first-child"),
    "Just once",
    "I can’t tell",
    css(".cause", text: "Thread 57 is on frame 2, not 1"),
    "Patterns",
    "Change Rombos",
  ]
  for step in steps {
    tab.click(step)
    expect not tab.overflows_horizontally(css("html"))
  }
}

test "random steps never break the page" {
  set_time_limit(5m)
  open_tab("/").run_random_steps(150)
}

// The pattern has as many threads, frames, pedals and steps as the form allows.
fn with_largest_pattern(ten_steps: Str = "1 2 3 4 5 6 7 8 9 10 ") -> BrowserTab {
  tab = open_tab("/")
  tab.click("Patterns")
  tab.click("Change Rombos")
  tab.type("Pedals", "10")
  tab.type("The order of the pedals", ten_steps.repeat(12))
  tab.type("Threads in stripe 4", "1916")
  tab.click("Save and use")
  tab
}

test "the widest cloth is shown a page at a time, and a flaw at its far edge is found" {
  set_time_limit(120s)
  tab = with_largest_pattern()
  compare(tab, "Along the cloth", "Just once")
  point_at(tab, thread: 1995)
  expect tab.texts(css(".cloth hgroup p"))
    == ["2000 threads · 8 frames · 10 pedals · showing threads 1860 to 2000", "Pedals raise frames"]
  choose(tab, "Thread 1995 is on frame 1, not 7")
  expect tab.texts(css(".instructions li"))[0] == "Count 6 threads in from the right edge."
}

test "the glossary opens when it's asked for" {
  tab = open_tab("/")
  expect not tab.is_visible("Heddle")
  tab.click("New to the loom?")
  expect tab.is_visible("Heddle")
}

test "a flaw can be traced in Spanish" {
  tab = open_tab("/")
  tab.click("Español")
  compare(tab, "A lo largo", "Una sola vez")
  point_at(tab, thread: 17)
  choose(tab, "Los hilos 17 y 18 están cruzados")
  tab.click("El hilo amarillo cruza a su vecino de la derecha y va a una malla del marco 4")
  expect tab.texts(css(".instructions li"))[0]
    == "En la 1.ª franja de color amarillo desde la izquierda, tome el primer hilo empezando por su derecha. Necesita ese hilo y su vecino de la izquierda."
  tab.click("English")
  expect tab.texts(css("h1")) == ["Finding the Crossed Thread"]
}

test "the longest round of pedals is paged too, and a flaw near its end is found" {
  set_time_limit(120s)
  tab = with_largest_pattern()
  tab.click("Practice on a hidden mistake")
  compare(tab, "Across the cloth", "Just once")
  point_at(tab, row: 238)
  expect cloth_in(tab, "#cloth").size == 40
  choose(tab, "Row 238 was woven with pedal 1, not 8")
  expect tab.texts(css(".instructions li"))[1] == "Start again at step 118, with pedal 8."
}

test "a round can be 120 pairs, and a pedal that's left out near its end is found" {
  set_time_limit(120s)
  tab = with_largest_pattern(ten_steps: "1+2 2+3 3+4 4+5 5+6 6+7 7+8 1+8 3+9 5+10 ")
  compare(tab, "Across the cloth", "Just once")
  point_at(tab, row: 238)
  choose(tab, "Row 238 was woven with pedal 1 alone, not pedals 1 and 8")
  expect tab.has_text(css(".instructions"), "Start again at step 118, with pedals 1 and 8.")
}
