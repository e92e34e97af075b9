import test_tabs { BrowserTab, css, open_tab }
import ../helpers { choose, cloth_in, compare, corner, heading, point_at }

with test_tabs

fn new_pattern(name: Str) -> BrowserTab {
  tab = open_tab("/")
  tab.click("Patterns")
  tab.click("Enter your own")
  tab.type("Name", name)
  tab
}

fn names(tab: BrowserTab) -> List<Text> {
  tab.click("Patterns")
  tab.texts(css(".gallery h3"))
}

fn problem(tab: BrowserTab) -> Text { tab.texts(css(".editor .alert")).join("") }

test "every field of the form reaches the cloth, and the pattern outlasts a reload" {
  tab = new_pattern(" Faja ")
  tab.type("Frames", "3")
  tab.type("Pedals", "2")
  tab.type("The frame of each thread", "1 2 3")
  tab.type("The order of the pedals", "1 2 2")
  tab.click("Pedal 1 raises frame 2")
  tab.type("Threads in stripe 1", "2")
  tab.type("Color of stripe 2", "green")
  tab.type("Threads in stripe 2", "3")
  tab.type("Weft", "yellow")
  tab.click("Mirror them")

  // The warp is rrgggrr. Pedal 1 raises frame 1, and pedal 2 raises frames 2 and 3.
  woven: List<Text> = ["r..g..r", ".rg.gr.", ".rg.gr.", "r..g..r"]
  expect corner(cloth_in(tab, ".preview"), 7, 4) == woven
  tab.click("Save and use")
  tab.reload()
  expect tab.texts(css(".cloth hgroup > *"))
    == ["Faja, as it should weave", "7 threads · 3 frames · 2 pedals", "Pedals raise frames"]
  expect corner(cloth_in(tab, "#cloth"), 7, 4) == woven
  expect tab.attribute(css("#cloth .weft .body"), "data-yarn") == "yellow"
}

test "a form with a problem says what it is, and can't be saved" {
  tab = new_pattern(" ")
  expect problem(tab) == "Give the pattern a name."
  tab.type("Name", "espiga")
  expect problem(tab) == "Another pattern has this name."
  tab.type("Name", "Faja")
  tab.type("Frames", "3")
  expect problem(tab) == "“4” isn’t a frame. This loom has frames 1 to 3."
  tab.type("Frames", "4")
  tab.type("The order of the pedals", "1 x")
  expect problem(tab) == "“x” isn’t a pedal. This loom has pedals 1 to 4."
  tab.type("Threads in stripe 2", "many")
  expect problem(tab) == "Stripe 2 needs a number of threads, from 1 to 2,000."

  tab.press_in("Name", "enter")
  expect tab.is_disabled("Save and use")
  tab.click("Cancel")
  expect names(tab).size == 4
}

test "a dash that could be a range is refused, with a way to write each meaning" {
  tab = new_pattern("Faja")
  tab.type("The frame of each thread", "1-4")
  expect problem(tab)
    == "“1-4” could mean two things. For every frame from 1 to 4, type “1 2 3 4”. For just those two, type “1 4”."
  expect tab.is_disabled("Save and use")

  tab.type("The frame of each thread", "1 2 3 4")
  tab.type("The order of the pedals", "1 2 4 - 1")
  expect problem(tab)
    == "“4 - 1” could mean two things. For every pedal from 4 to 1, type “4 3 2 1”. For just those two, type “4 1”."

  tab.click("Español")
  tab.click("Diseños")
  expect problem(tab)
    == "“4 - 1” puede significar dos cosas. Para todos los pedales del 4 al 1, escriba “4 3 2 1”. Para solo esos dos, escriba “4 1”."
  tab.type("El marco de cada hilo", "1-4")
  expect problem(tab)
    == "“1-4” puede significar dos cosas. Para todos los marcos del 1 al 4, escriba “1 2 3 4”. Para solo esos dos, escriba “1 4”."
}

test "an order with pairs is shown with the lower pedal first when it's opened again" {
  tab = new_pattern("Faja")
  tab.type("Pedals", "10")
  tab.type("The order of the pedals", "2 + 1, 3 10+4")
  tab.click("Save and use")
  tab.reload()
  tab.click("Patterns")
  tab.click("Change Faja")
  expect tab.value("The order of the pedals") == "1+2 3 4+10"
}

// What she types as the order, and the message in English and in Spanish.
const bad_orders: List<(Text, Text, Text)> = [
  (
    "1+1",
    "“1+1” pairs a pedal with itself. A pair needs two different pedals.",
    "“1+1” junta un pedal consigo mismo. Un par necesita dos pedales distintos.",
  ),
  (
    "1+2+3",
    "“1+2+3” has more than two pedals at once. A step can have one pedal, or two.",
    "“1+2+3” tiene más de dos pedales a la vez. Un paso puede tener un pedal o dos.",
  ),
  (
    "1 2+",
    "“2+” needs exactly one pedal on each side of a plus, as in “1+2”.",
    "“2+” necesita exactamente un pedal a cada lado del signo más, como en “1+2”.",
  ),
  (
    "1+5",
    "“5” isn’t a pedal. This loom has pedals 1 to 4.",
    "“5” no es un pedal. Este telar tiene los pedales 1 a 4.",
  ),
]

test "a plus that's refused is quoted, with what's wrong" {
  tab = new_pattern("Faja")
  for (typed, english, _) in bad_orders {
    tab.type("The order of the pedals", typed)
    expect problem(tab) == english and tab.is_disabled("Save and use")
  }

  tab.click("Español")
  tab.click("Diseños")
  for (typed, _, spanish) in bad_orders {
    tab.type("El orden de los pedales", typed)
    expect problem(tab) == spanish
  }

  tab.type("El marco de cada hilo", "1+2")
  expect problem(tab).starts_with("“1+2” lleva un signo más, pero cada hilo va en un solo marco.")
  tab.click("English")
  tab.click("Patterns")
  expect problem(tab).starts_with("“1+2” has a plus, but a thread is on just one frame.")
}

test "a threading that's longer than the warp says how much of it goes unused, and can be saved" {
  tab = new_pattern("Faja")
  tab.click("Remove stripe 2")
  tab.type("The frame of each thread", "1 2 3 4 1 2 3 4")
  for (threads, places) in [
    (7, "1 place of the threading goes"),
    (6, "2 places of the threading go"),
  ] {
    tab.type("Threads in stripe 1", "8")
    expect problem(tab) == ""
    tab.type("Threads in stripe 1", "{threads}")
    expect problem(tab) == "{places} unused, since it is longer than the warp."
  }

  tab.click("Save and use")
  tab.click("Español")
  tab.click("Diseños")
  tab.click("Cambiar Faja")
  expect tab.value("El marco de cada hilo") == "1 2 3 4 1 2 3 4"
  expect problem(tab)
    == "Quedan sin usar 2 lugares de esta lista de marcos, porque es más larga que la urdimbre."
}

const kind_question = "Do your pedals raise frames, or pull them down?"

test "changing the kind of loom keeps the ticks, and changes the cloth and the words" {
  tab = new_pattern("Faja")
  expect tab.value(kind_question) == "raising"
  expect corner(cloth_in(tab, ".preview"), 4, 2) == [".rr.", "rr.."]
  tab.type(kind_question, "pulling")
  expect tab.texts(css(".tie-up :is(legend, small)")) == ["Which frames does each pedal pull down?"]
  expect [1, 2, 3, 4].map(frame => tab.is_checked("Pedal 1 pulls down frame {frame}"))
    == [true, true, false, false]
  expect corner(cloth_in(tab, ".preview"), 4, 2) == ["r..r", "..rr"]

  tab.click("Save and use")
  tab.reload()
  expect tab.texts(css(".cloth .kind")) == ["Pedals pull frames down"]
  expect corner(cloth_in(tab, "#cloth"), 4, 2) == ["r..r", "..rr"]
  tab.click("Patterns")
  expect tab.texts(css(".gallery .kind"))
    == ["Pedals pull frames down"] + List.filled(4, Text("Pedals raise frames"))
  tab.click("Enter your own")
  expect tab.value(kind_question) == "raising"
}

test "the glossary is for the loom in the form while that shows, and else for the one in use" {
  raising = "A cord that makes a pedal raise a frame."
  pulling = "A cord that makes a pedal pull a frame down."
  tab = new_pattern("Faja")
  tab.click("New to the loom?")
  expect tab.is_visible(raising) and tab.has_text(css(".glossary"), "It lifts a set of threads")
  tab.type(kind_question, "pulling")
  expect tab.is_visible(pulling) and tab.has_text(css(".glossary"), "when a pedal pulls it down")
  tab.click("Find a flaw")
  expect tab.is_visible(raising)
  tab.click("Patterns")
  tab.click("Save and use")
  expect tab.is_visible(pulling)
}

test "a half-filled form is still there after a look at the other screen" {
  tab = new_pattern("Faja")
  tab.type("The frame of each thread", "1 2 oops")
  tab.click("Find a flaw")
  tab.click("Patterns")
  expect tab.value("The frame of each thread") == "1 2 oops"
}

test "a half-filled form is still there after a change of language" {
  tab = new_pattern("Faja")
  tab.type("The frame of each thread", "1 2 3 4 3 2")
  tab.click("Español")
  tab.click("Diseños")
  expect tab.count(css(".editor")) == 1
  expect tab.value("El marco de cada hilo") == "1 2 3 4 3 2"
}

type Edit =
  | name
  | frames
  | pedals
  | weft
  | threading
  | steps
  | tie
  | color
  | threads
  | add_stripe
  | kind

fn make(tab: BrowserTab, change: Edit) {
  match change {
    :name => tab.type("Name", "Mantel")
    :frames => tab.type("Frames", "6")
    :pedals => tab.type("Pedals", "3")
    :weft => tab.type("Weft", "pink")
    :threading => tab.type("The frame of each thread", "1 2 oops")
    :steps => tab.type("The order of the pedals", "3 2 1")
    :tie => tab.click("Pedal 1 raises frame 3")
    :color => tab.type("Color of stripe 1", "green")
    :threads => tab.type("Threads in stripe 2", "")
    :add_stripe => tab.click("Add a stripe")
    :kind => tab.type(kind_question, "pulling")
  }
}

// The screen has every field's value, and what the form says of them.
test "whatever she has done to a form, it's the same when the page has loaded again" {
  set_time_limit(120s)
  (edits, is_new) = (Edit.all[..each(0..=Edit.all.size)], each(true, false))
  tab = new_pattern("Faja")
  if not is_new {
    tab.click("Save and use")
    tab.click("Patterns")
    tab.click("Change Faja")
  }

  for change in edits { make(tab, change) }
  form = tab.screen()
  tab.reload()
  tab.click("Patterns")
  expect tab.screen() == form
}

test "a form that she has saved or canceled doesn't come back" {
  tab = new_pattern("Faja")
  tab.click(each("Save and use", "Cancel"))
  tab.reload()
  expect names(tab).has("Espiga")
}

test "stripes can be added, removed and put in order" {
  tab = new_pattern("Faja")
  tab.click("Add a stripe")
  tab.type("Color of stripe 3", "pink")
  tab.click("Remove stripe 1")
  tab.focus(css(".stripes li:last-child > button"))
  for key in ["space", "up", "space"] { tab.press(key) }
  expect (tab.value("Color of stripe 1"), tab.value("Threads in stripe 1")) == ("pink", "8")
  expect tab.texts(css(".preview figcaption")) == ["44 threads · 4 frames · 4 pedals"]
}

test "changing a sample makes a copy, and changing her own replaces it" {
  tab = open_tab("/")
  tab.click("Patterns")
  tab.click("Change Espiga")
  tab.double_click("Save and use")
  expect names(tab) == ["My Espiga", "Ojo de pájaro", "Manta rayada", "Espiga", "Rombos"]
  tab.click("Change My Espiga")
  expect problem(tab) == ""
  tab.type("Name", "Mantel")
  tab.click("Save and use")
  expect names(tab) == ["Mantel", "Ojo de pájaro", "Manta rayada", "Espiga", "Rombos"]
}

test "deleting asks first, and takes the pattern off the loom" {
  tab = new_pattern("Faja")
  tab.click("Save and use")
  tab.click("Patterns")
  tab.click("Delete Faja")
  tab.click("Cancel")
  expect names(tab).has("Faja")
  tab.click("Delete Faja")
  tab.click("Delete")
  expect not names(tab).has("Faja")
  expect tab.texts(css(".gallery [aria-current] h3")) == ["Ojo de pájaro"]
}

test "two tabs keep each other's patterns, and one doesn't change the other's search" {
  first = new_pattern("Faja")
  second = new_pattern("Mantel")
  first.click("Save and use")
  compare(first, "Along the cloth", "Just once")
  point_at(first, thread: 48)
  choose(first, "Thread 48 has snapped, and left a gap")

  second.click("Save and use")
  expect names(second)[..2] == ["Mantel", "Faja"]
  second.click("Change Faja")
  second.click("Remove stripe 2")
  second.click("Save and use")
  expect heading(first) == "Join thread 48"
}

// The name and the sizes on each card of her own.
fn own_cards(tab: BrowserTab) -> List<Text> {
  tab.click("Patterns")
  cards = tab.texts(css(".gallery hgroup > :not(.kind)")).chunks(2).map(card => card.join(": "))
  cards[..cards.size - 4]
}

test "a form that was left open doesn't wipe out what another tab has saved since" {
  first = new_pattern("Faja")
  first.click("Save and use")
  first.click("Patterns")
  first.click("Change Faja")

  second = open_tab("/")
  second.click("Patterns")
  second.click("Change Faja")
  second.type("Threads in stripe 2", "88")
  second.click("Save and use")

  first.press_in("Name", "enter")
  expect problem(first).starts_with("This pattern has been changed in another tab.")
  expect own_cards(second) == ["Faja: 100 threads · 4 frames · 4 pedals"]
}

type Deed = widen | rename | delete | add_faja

// Does the deed if the gallery allows it. A pattern that it widens or adds gets this many threads.
fn do_in(tab: BrowserTab, deed: Deed, threads: Int) {
  if names(tab).has("Faja") == (deed == :add_faja) { return }
  if deed == :delete {
    tab.click("Delete Faja")
    return tab.click("Delete")
  }

  tab.click(if deed == :add_faja { "Enter your own" } else { "Change Faja" })
  tab.type("Name", if deed == :rename { "Faja {threads}" } else { "Faja" })
  if deed != :rename { tab.type("Threads in stripe 2", "{threads - 12}") }
  tab.click("Save and use")
}

test "whatever another tab does meanwhile, saving replaces only the pattern that she opened" {
  set_time_limit(120s)
  deeds = [Deed.all[each(0..4)], Deed.all[each(0..4)]]
  first = new_pattern("Faja")
  first.click("Save and use")
  [opened] = own_cards(first) else panic("it wasn't saved")
  first.click("Change Faja")
  first.type("Threads in stripe 2", "1")

  second = open_tab("/")
  for at, deed in deeds { do_in(second, deed, 100 + at) }
  theirs = own_cards(second).filter(card => card != opened)

  if first.is_disabled("Save and use") { first.type("Name", "Mine") }
  first.click("Save and use")
  (mine, others) = (
    own_cards(first).filter(card => card.contains(": 13 threads")),
    own_cards(first).filter(card => not card.contains(": 13 threads")),
  )
  expect mine.size == 1 and others == theirs
}

test "saved text that breaks a pattern's rules is set aside" {
  tab = new_pattern("Faja")
  tab.click("Save and use")
  saved = tab.stored(:local, "crossed-thread") else ""
  expect saved.contains(`"frames":4`)
  tab.store(:local, "crossed-thread", saved.replace(`"frames":4`, `"frames":2`))
  tab.reload()
  expect tab.texts(css(".cloth h2")) == ["Ojo de pájaro, as it should weave"]
}
