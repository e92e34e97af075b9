import json
import test_tabs { BrowserTab, css, open_tab }
import ../helpers { card_with, causes_on, choose, cloth_in, compare, corner, heading, open_with }
import ../rules/helpers as rule_helpers { pulling_twill, twill }
import ../rules/samples { samples }

with test_tabs

const key = "crossed-thread"

fn save_new(tab: BrowserTab, name: Str, frames: Int = 4) {
  tab.click("Patterns")
  tab.click("Enter your own")
  tab.type("Name", name)
  tab.type("Frames", "{frames}")
  tab.click("Save and use")
}

// The names of her own patterns, and any warning above them.
fn listed(tab: BrowserTab) -> (List<Text>, List<Text>) {
  tab.click("Patterns")
  names = tab.texts(css(".gallery h3"))
  (names[..names.size - 4], tab.texts(css("main .alert")))
}

fn stored(tab: BrowserTab) -> Text { tab.stored(:local, key) else panic("nothing is saved") }

test "a pattern that can't be read doesn't hide the others, and its text outlasts a save" {
  tab = open_tab("/")
  save_new(tab, "Servilleta", frames: 5)
  save_new(tab, "Faja")
  damaged = stored(tab).replace(`"frames":5`, `"frames":9`)
  servilleta = json.parse(damaged).at("own").item(1).json()
  expect servilleta.starts_with(`{"stet_version":2,"name":"Servilleta","frames":9,`)
  tab.store(:local, key, damaged)
  tab.reload()
  expect tab.texts(css(".cloth h2")) == ["Faja, as it should weave"]
  warning = "1 saved pattern couldn’t be read. Its text is still kept in this browser."
  expect listed(tab) == (["Faja"], [warning])

  save_new(tab, "Mantel")
  tab.reload()
  expect listed(tab) == (["Mantel", "Faja"], [warning])
  expect stored(tab).contains(servilleta)

  tab.click("Español")
  tab.click("Diseños")
  expect tab.texts(css("main .alert"))
    == ["No se pudo leer 1 diseño guardado. Su texto sigue en este navegador."]
}

test "if nothing can be read she's told so, and the text outlasts a save" {
  tab = open_tab("/")
  save_new(tab, "Faja")
  damaged = stored(tab)[..100]
  tab.store(:local, key, damaged)
  tab.reload()
  expect listed(tab)
    == ([], ["Your saved patterns couldn’t be read. Their text is still kept in this browser."])

  save_new(tab, "Mantel")
  tab.reload()
  expect listed(tab) == (["Mantel"], [])
  expect tab.stored(:local, "{key}.unread") == damaged
}

type Damage = sound | too_many_frames | unknown_color | missing_field | not_a_record

fn entry(name: Str, damage: Damage) -> Text {
  text = json.encode(Pattern { ..twill(), name })
  match damage {
    :sound => text
    :too_many_frames => text.replace(`"frames":4`, `"frames":9`)
    :unknown_color => text.replace("white", "mauve")
    :missing_field => text.replace("threading", "threadin")
    :not_a_record => "null"
  }
}

type Deed = add | rename | delete | use

test "whatever is damaged and whatever she does, only the pattern that she names is touched" {
  set_time_limit(120s)
  (damage, deed) = (Damage.all[each(1..Damage.all.size)], Deed.all[each(0..Deed.all.size)])

  // The damaged ones have the names of a pattern that she has, and of one that she may enter.
  damaged = [entry("Faja", damage), entry("Mantel", damage)]
  own = [damaged[0], entry("Faja", :sound), damaged[1], entry("Tzute", :sound)]
  tab = open_tab("/")
  tab.store(:local, key, "\{\"own\":[{own.join(",")}],\"on_the_loom\":\"Tzute\"}")
  tab.reload()
  warning = "2 saved patterns couldn’t be read. Their text is still kept in this browser."
  expect listed(tab) == (["Faja", "Tzute"], [warning])

  names: List<Text> = match deed {
    :add => {
      save_new(tab, "Mantel")
      ["Mantel", "Faja", "Tzute"]
    }
    :rename => {
      tab.click("Change Faja")
      tab.type("Name", "Mantel")
      tab.click("Save and use")
      ["Mantel", "Tzute"]
    }
    :delete => {
      tab.click("Delete Faja")
      tab.click("Delete")
      ["Tzute"]
    }
    :use => {
      tab.click("Use Faja")
      ["Faja", "Tzute"]
    }
  }

  tab.reload()
  expect listed(tab) == (names, [warning])
  kept = json.parse(stored(tab)).at("own").items().map(item => item.json())
  expect kept.filter(text => json.try_decode<Pattern>(text) is none) == damaged
}

test "a store that's damaged a second time doesn't cost her the text from the first" {
  tab = open_tab("/")
  for text in ["first", "second"] {
    tab.store(:local, key, text)
    tab.reload()
    save_new(tab, "Faja")
  }

  kept = tab.stored_keys(:local).filter_map(name => tab.stored(:local, name))
  expect kept.has("first") and kept.has("second")
}

// The text that the page wrote before it knew pulling looms or pairs, for a copy of Manta rayada.
const old_manta: Str = embed "old_manta.json"

const slack_frame = "Frame 1 hangs slack, and never rises"

test "a pattern that was saved earlier raises its frames, until she says that it pulls them down" {
  expect read_saved(old_manta)?.own == [Pattern { ..samples[1], name: "My Manta rayada" }]
  tab = open_tab("/")
  tab.store(:local, key, old_manta)
  tab.reload()
  expect tab.texts(css(".cloth :is(h2, .kind)"))
    == ["My Manta rayada, as it should weave", "Pedals raise frames"]
  compare(tab, "Along the cloth", "Every 4 threads")
  expect causes_on(tab, card_with(tab, slack_frame))
    == [slack_frame, "Pedal 1 has lost its tie to frame 1"]
  choose(tab, slack_frame)

  // The arrow on the cord to frame 3, which is drawn at y = 52, points up.
  expect tab.count(css(".sights > :last-child .marked .way[d=\"M101 38l-4 8h8z\"]")) == 1
  expect listed(tab) == (["My Manta rayada"], [])

  tab.click("Change My Manta rayada")
  tab.type("Do your pedals raise frames, or pull them down?", "pulling")
  tab.click("Save and use")
  compare(tab, "Along the cloth", "Every 4 threads")
  expect causes_on(tab, card_with(tab, slack_frame))
    == [slack_frame, "Pedal 2 has an extra tie, to frame 1"]
  choose(tab, slack_frame)
  tab.click("It is tied to frames 1, 2, and 4")
  expect heading(tab) == "Untie pedal 2 from frame 1"

  // Now the arrow on the cord to frame 2, at y = 74, points down.
  expect tab.count(css(".after .marked .way[d=\"M219 88l-4 -8h8z\"]")) == 1
}

fn old_entry() -> Text {
  json.parse(old_manta).at("own").item(0).json() catch e { panic("{e}") }
}

test "old patterns and new ones are read side by side, even if another is damaged" {
  own = [old_entry(), json.encode(pulling_twill())] + List.filled(each(0, 1), Text("null"))
  saved = read_saved("\{\"own\":[{own.join(",")}]}") else panic("it can't be read")
  expect saved.own == [Pattern { ..samples[1], name: "My Manta rayada" }, pulling_twill()]
  expect read_saved(write_saved(saved))?.own == saved.own
}

test "a pair that's saved out of order, or on a pedal that the loom hasn't got, can't be read" {
  text = json.encode(pulling_twill())
  expect text.contains(`{"low":0,"high":1}`)
  for pair in [`{"low":1,"high":0}`, `{"low":1,"high":1}`, `{"low":0,"high":4}`] {
    expect json.try_decode<Pattern>(text.replace(`{"low":0,"high":1}`, pair)) is none
  }
}

test "a form that the earlier page left open raises, and still replaces the pattern that it changes" {
  ties = json.parse(old_entry()).at("ties").json()
  draft = `{"name":"Manta","frames":4,"pedals":2,"stripes":[{"id":0,"yarn":"red","threads":8}],`
    + `"threading":"1 2 3 4","steps":"1 2","weft":"white","ties":`
  tab = open_tab("/")
  tab.store(:local, key, old_manta)
  tab.store(
    :session,
    "crossed-thread-form",
    "\{\"draft\":{draft}{ties}},\"replaces\":{old_entry()}}",
  )
  tab.reload()
  tab.click("Patterns")
  tab.click("Save and use")
  expect tab.texts(css(".cloth .kind")) == ["Pedals raise frames"]
  expect listed(tab) == (["Manta"], [])
}

test "a pulling loom with pairs outlasts a save and a reload" {
  tab = open_with(pulling_twill())
  save_new(tab, "Faja")
  tab.reload()
  tab.click("Patterns")
  tab.click("Use Pulling twill")
  expect corner(cloth_in(tab, "#cloth"), 4, 4) == [".rr.", "rr..", "r..r", "..rr"]
}
