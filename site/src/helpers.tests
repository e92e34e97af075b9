// Reads the page's pictures back, for the page tests.
import json
import test_tabs { BrowserTab, css, open_tab }
import ./rules/pattern { Pattern }
import ./rules/yarn { Yarn }

// Reads the cloth in an <svg> from its strokes, with the top row first. A thread on top is its
// color's initial, and the weft is a dot. A question mark is a crossing that no stroke covers, and
// a star is one that two do.
pub fn cloth_in(tab: BrowserTab, svg: Str) -> List<Text> {
  size = (
    tab.attribute(css("{svg} .weave rect"), "width"),
    tab.attribute(css("{svg} .weave rect"), "height"),
  )
  (some(width), some(height)) = size else panic("there's no cloth in {svg}")
  var grid = List.filled(number(height) / 10, List.filled(number(width) / 10, u8('?')))
  paint(edit grid, tab.attribute(css("{svg} .weft .body"), "d") else "", '.')
  for yarn in Yarn.all {
    strokes = css("{svg} .warp [data-yarn={yarn.name}]")
    if tab.count(strokes) == 0 { continue }
    paint(edit grid, tab.attribute(strokes, "d") else "", yarn.name[0])
  }

  grid.map(row => row.utf8_lossy())
}

// A stroke is written as "M15 3v14" or "M3 15h14", and a crossing is 10 units square.
fn paint(edit grid: List<List<u8>>, path: Str, mark: u8) {
  for stroke in path.split('M') {
    [x, y, length] = stroke.replace("v", " ").replace("h", " ").words().list() else continue
    for step in 0..=number(length) / 10 {
      (right, down) = if stroke.has('h') { (step, 0) } else { (0, step) }
      edit crossing = grid[number(y) / 10 + down][number(x) / 10 + right]
      crossing = if crossing == '?' { mark } else { '*' }
    }
  }
}

fn number(text: Str) -> Int { text.to_int() else panic("{text} isn't a number") }

// The bottom left corner of a cloth, which has its first threads and its first rows.
pub fn corner(cloth: [Text], threads: Int, rows: Int) -> List<Text> {
  cloth.last_items(rows).map(row => Text(row.first_bytes(threads)))
}

// Opens the page with a pattern of her own on the loom.
pub fn open_with(pattern: Pattern) -> BrowserTab {
  tab = open_tab("/")
  saved = "\{\"own\":[{json.encode(pattern)}],\"on_the_loom\":\"{pattern.name}\"}"
  tab.store(:local, "crossed-thread", saved)
  tab.reload()
  tab
}

// Answers the two questions, which brings up the swatches.
pub fn compare(tab: BrowserTab, direction: Str, rhythm: Str) {
  tab.click(direction)
  tab.click(rhythm)
}

// Opens the page on the pattern, or else on Ojo de pájaro, and answers the two questions. The page
// starts by pointing at the middle, which in Ojo de pájaro is thread 57, row 15.
pub fn at_swatches(direction: Str, rhythm: Str, pattern: Pattern? = none) -> BrowserTab {
  tab = if pattern is some(own) { open_with(own) } else { open_tab("/") }
  compare(tab, direction, rhythm)
  tab
}

// Moves the sliders, in either language. The thread and the row are counted from 1, as on the page.
pub fn point_at(tab: BrowserTab, thread: Int? = none, row: Int? = none) {
  is_spanish = tab.is_visible("English")
  if thread is some(number) {
    tab.type(if is_spanish { "Hilo" } else { "Thread" }, "{number}")
  }

  if row is some(number) {
    tab.type(if is_spanish { "Pasada" } else { "Row" }, "{number}")
  }
}

// The selector of a swatch's card. The first is number 1.
pub fn card(number: Int) -> Text { ".swatches > :nth-child({number})" }

pub fn causes_on(tab: BrowserTab, swatch: Str) -> List<Text> { tab.texts(css("{swatch} .cause")) }

// The causes on each of the cards that are shown.
pub fn swatches(tab: BrowserTab) -> List<List<Text>> {
  List.filled_by(tab.count(css(".swatches .choice")), at => causes_on(tab, card(at + 1)))
}

// The selector of the card that lists this cause, among those that are shown.
pub fn card_with(tab: BrowserTab, cause: Str) -> Text {
  at = swatches(tab).find_where(causes => causes.has(cause)) else panic("no swatch has {cause}")
  card(at + 1)
}

pub fn show_every_swatch(tab: BrowserTab) {
  while tab.is_visible("Show more swatches") { tab.click("Show more swatches") }
}

// Chooses the swatch that lists this cause.
pub fn choose(tab: BrowserTab, cause: Str) { tab.click(css(".cause", text: cause)) }

// The question that she's asked, or the title of her fix.
pub fn heading(tab: BrowserTab) -> Text {
  [title] = tab.texts(css("#question")) else panic("the page should have one heading")
  title
}
