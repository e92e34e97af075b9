import json
import test_tabs { BrowserTab, css, open_tab }

with test_tabs

const key = "crossed-thread"

fn save_new(tab: BrowserTab, name: Str, frames: Int = 4) {
  tab.click("Patterns")
  tab.click("Enter your own")
  tab.type("Name", name)
  tab.type("Frames", "{frames}")
  tab.click("Save and use")
}

// The names of her own patterns, and any warning above them.
fn listed(tab: BrowserTab) -> (List<Text>, List<Text>) {
  tab.click("Patterns")
  names = tab.texts(css(".gallery h3"))
  (names[..names.size - 4], tab.texts(css("main .alert")))
}

fn stored(tab: BrowserTab) -> Text { tab.stored(:local, key) else panic("nothing is saved") }

test "a pattern that can't be read doesn't hide the others, and its text outlasts a save" {
  tab = open_tab("/")
  save_new(tab, "Servilleta", frames: 5)
  save_new(tab, "Faja")
  damaged = stored(tab).replace(`"frames":5`, `"frames":9`)
  servilleta = json.parse(damaged).at("own").item(1).json()
  expect servilleta.starts_with(`{"name":"Servilleta","frames":9,`)
  tab.store(:local, key, damaged)
  tab.reload()
  expect tab.texts(css(".cloth h2")) == ["Faja, as it should weave"]
  warning = "1 saved pattern couldn’t be read. Its text is still kept in this browser."
  expect listed(tab) == (["Faja"], [warning])

  save_new(tab, "Mantel")
  tab.reload()
  expect listed(tab) == (["Mantel", "Faja"], [warning])
  expect stored(tab).contains(servilleta)

  tab.click("Español")
  tab.click("Diseños")
  expect tab.texts(css("main .alert"))
    == ["No se pudo leer 1 diseño guardado. Su texto sigue en este navegador."]
}

test "if nothing can be read she's told so, and the text outlasts a save" {
  tab = open_tab("/")
  save_new(tab, "Faja")
  damaged = stored(tab)[..100]
  tab.store(:local, key, damaged)
  tab.reload()
  expect listed(tab)
    == ([], ["Your saved patterns couldn’t be read. Their text is still kept in this browser."])

  save_new(tab, "Mantel")
  tab.reload()
  expect listed(tab) == (["Mantel"], [])
  expect tab.stored(:local, "{key}.unread") == damaged
}
