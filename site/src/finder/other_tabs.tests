// Which pattern a search uses, when another tab has changed what's saved.
import random
import test_tabs { BrowserTab, css, open_tab }
import ../helpers { choose, cloth_in, compare, heading, open_with, point_at }
import ../rules/helpers as rule_helpers { pairs, twill }
import ../rules/pattern { Pattern }
import ../rules/yarn { Yarn }

with test_tabs

const notice = "This pattern has since been changed or deleted. This search keeps the old one, and the next will use what is saved now."
const next_search = "Look for another flaw"

fn open_twill() -> BrowserTab {
  open_with(Pattern { ..twill(), warp: List.filled(48, Yarn.white), weft: :black })
}

fn rethread(tab: BrowserTab, name: Str, threading: Str) {
  tab.click("Patterns")
  tab.click("Change {name}")
  tab.type("The frame of each thread", threading)
  tab.click("Save and use")
}

fn find_snapped_thread(tab: BrowserTab) {
  compare(tab, "Along the cloth", "Just once")
  choose(tab, "Thread 25 has snapped, and left a gap")
}

fn is_joined_on(tab: BrowserTab, frame: Int) -> Bool {
  tab.has_text(css(".instructions"), "through its heddle on frame {frame}.")
}

test "a search keeps its pattern and says that it has changed, and the next one has the new one" {
  first = open_twill()
  (second, waiting) = (open_tab("/"), open_tab("/"))
  find_snapped_thread(first)
  expect is_joined_on(first, 1) and not first.is_visible(notice)

  rethread(second, "Twill", "4 3 2 1")
  expect is_joined_on(first, 1) and first.is_visible(notice)
  first.click(next_search)
  for tab in [first, waiting] {
    expect not tab.is_visible(notice)
    find_snapped_thread(tab)
    expect is_joined_on(tab, 4) and not tab.is_visible(notice)
  }
}

test "a tab keeps its pattern when another is put on the loom, until its own is deleted" {
  first = open_twill()
  second = open_tab("/")
  find_snapped_thread(first)
  second.click("Patterns")
  second.click("Use Manta rayada")
  expect not first.is_visible(notice)
  first.click(next_search)
  expect first.texts(css(".cloth h2")) == ["Twill, as it should weave"]

  find_snapped_thread(first)
  second.click("Patterns")
  second.click("Delete Twill")
  second.click("Delete")
  expect is_joined_on(first, 1) and first.is_visible(notice)
  first.click(next_search)
  expect first.texts(css(".cloth h2")) == ["Manta rayada, as it should weave"]
}

test "in Spanish, a search keeps a pattern that's renamed, until she's back at the first question" {
  first = open_with(pairs())
  second = open_tab("/")
  for tab in [first, second] { tab.click("Español") }
  first.click("A lo largo")
  second.click("Diseños")
  second.click("Cambiar Pairs")
  second.type("Nombre", "Faja")
  second.click("Guardar y usar")
  expect shown(first).0 == "Pairs"
  expect first.has_text(css(".alert"), "Este diseño se cambió o se borró después de empezar.")

  first.click("Atrás")
  expect heading(first) == "¿Hacia dónde corre la falla?"
  expect shown(first).0 == "Faja" and first.count(css(".alert")) == 0
}

test "a waiting tab forgets a place that the new pattern hasn't got, even if it's out of sight" {
  first = open_twill()
  compare(first, "Along the cloth", "Just once")
  point_at(first, thread: 48)
  first.click("Along the cloth")
  first.hide()

  second = open_tab("/")
  second.click("Patterns")
  second.click("Change Twill")
  second.type("Threads in stripe 1", "10")
  second.click("Save and use")
  first.show()
  compare(first, "Along the cloth", "Just once")
  expect first.texts(css(".slider b")) == ["6", "15"]
}

test "practice keeps its pattern too, until she hides another mistake or stops" {
  first = open_twill()
  first.click("Practice on a hidden mistake")
  flawed = cloth_in(first, "#cloth")
  second = open_tab("/")
  rethread(second, "Twill", "4 3 2 1")
  expect cloth_in(first, "#cloth") == flawed and first.is_visible(notice)
  first.click("Stop practicing")
  expect cloth_in(first, "#cloth") == cloth_in(second, "#cloth") and not first.is_visible(notice)
}

test "a change that the browser has no room to save is still used in its own tab" {
  tab = open_twill()
  tab.set_storage_full(true)
  rethread(tab, "Twill", "4 3 2 1 4 3 2 1")
  find_snapped_thread(tab)
  expect is_joined_on(tab, 4) and not tab.is_visible(notice)
}

// The name of a tab's pattern, and its cloth.
fn shown(tab: BrowserTab) -> (Text, List<Text>) {
  (tab.texts(css(".cloth h2"))[0].cut(',').0, cloth_in(tab, "#cloth"))
}

// What a fresh tab shows for the pattern of this name, or else for the one that's on the loom. It's
// in a browser of its own, so that it can put a pattern on the loom without any other tab hearing.
fn as_saved(name: Str, saved: Str) -> (Text, List<Text>) {
  fresh = open_tab("/", browser: "fresh")
  fresh.store(:local, "crossed-thread", saved)
  fresh.reload()
  fresh.click("Patterns")
  fresh.click(if fresh.is_visible("Use {name}") { "Use {name}" } else { "Find a flaw" })
  seen = shown(fresh)
  fresh.close()
  seen
}

type Deed = begin | go_back | rethread | narrow | rename | use_sample | delete

// A change is different at each turn. A sample that's changed is saved as a copy.
fn do(deed: Deed, tab: BrowserTab, turn: Int) {
  name = shown(tab).0
  match deed {
    :begin => if not tab.is_visible("Back") { tab.click("Along the cloth") }
    :go_back => if tab.is_visible("Back") { tab.click("Back") }
    :use_sample => {
      tab.click("Patterns")
      tab.click(if tab.is_visible("Use Espiga") { "Use Espiga" } else { "Use Manta rayada" })
    }
    else => {
      tab.click("Patterns")
      if deed == :delete and tab.is_visible("Delete {name}") {
        tab.click("Delete {name}")
        tab.click("Delete")
      } else if deed != :delete and tab.is_visible("Change {name}") {
        tab.click("Change {name}")
        if deed == :rename or not name.starts_with("Twill") { tab.type("Name", "Twill {turn}") }
        if deed == :narrow { tab.type("Threads in stripe 1", "{30 - turn}") }
        if deed == :rethread {
          tab.type("The frame of each thread", "{"1 ".repeat(turn)}4 3 2")
        }

        tab.click("Save and use")
      }

      tab.click("Find a flaw")
    }
  }
}

test "whatever three tabs do, each has its pattern as it's saved, or says that its search hasn't" {
  set_time_limit(5m)
  var rng = random.new(u64(each(0..4)))
  tabs = [open_twill(), open_tab("/"), open_tab("/")]
  for turn in 1..=20 {
    (before, actor) = (tabs.map(tab => shown(tab)), rng.below(3))
    do(Deed.all[rng.below(Deed.all.size)], tabs[actor], turn)
    saved = tabs[0].stored(:local, "crossed-thread") else panic("nothing is saved")
    var fresh = Map<Text, (Text, List<Text>)>()
    for at, tab in tabs {
      name = if at == actor { shown(tab).0 } else { before[at].0 }
      if not fresh.has(name) { fresh[name] = as_saved(name, saved) }
      now = fresh[name]
      if tab.is_visible("Which way does the flaw run?") {
        expect shown(tab) == now and not tab.is_visible(notice)
      } else {
        expect shown(tab) == before[at] and tab.is_visible(notice) == (shown(tab) != now)
      }
    }
  }
}
