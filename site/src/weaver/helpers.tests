// Takes the test weaver through the real page's looks and checks, from a swatch to its fix.
import test_tabs { BrowserTab, css }
import ../helpers as page_helpers { cloth_in }
import ../pictures/helpers as patches { as_drawn, cut_out }
import ../pictures/patch { Patch, Span }
import ../rules/check { Sight }
import ../rules/helpers as rule_helpers { picture, picture_from }
import ../rules/loom { Loom }
import ../rules/mistake { Mistake }
import ../rules/pattern { Pattern }
import ./meanings { sight_in }
import ./phrasebook { Language }
import ./weaver { Weaver }

pub table Answer   | english: Str         | spanish: Str {
  along            | "Along the cloth"    | "A lo largo"
  across           | "Across the cloth"   | "A lo ancho"
  once             | "Just once"          | "Una sola vez"
  every_14_threads | "Every 14 threads"   | "Cada 14 hilos"
  every_14_rows    | "Every 14 rows"      | "Cada 14 pasadas"
  more_often       | "More often"         | "Más seguido"
  cannot_tell      | "I can’t tell"       | "No lo sé"
  wide             | "Wide"               | "De lejos"
  back             | "Back"               | "Atrás"
  more             | "Show more swatches" | "Ver más muestras"
}

pub fn Answer.label(self, language: Language) -> Str {
  if language == :english { @english } else { @spanish }
}

// Her loom as it stands now, and the rows that she has woven on it, with the first row first.
pub data Weaving { pattern: Pattern, loom: Loom, cloth: List<Text> }

// Her cloth is sound before the row at `start`. She has woven all the rows that the page does,
// unless `rows` says otherwise.
pub fn Weaving.new(
  pattern: Pattern,
  truth: Mistake,
  start: Size = 0,
  rows: Int? = none,
) -> Weaving {
  loom = truth.loom(pattern)
  Weaving { pattern, loom, cloth: picture_from(start, loom, pattern, rows else pattern.length()) }
}

// Makes the check, and gives what she sees with the choice that says so.
pub fn make_check(
  tab: BrowserTab,
  loom: Loom,
  pattern: Pattern,
  language: Language,
) -> (Sight, Text) {
  [question, directions] = tab.texts(css(".question > *")) else panic("there's no question")
  var weaver = Weaver.at(loom, pattern, language)
  seen = weaver.look(question, directions)
  at = tab.texts(css(".sights strong")).find_where(answer => sight_in(answer, language) == seen)
    else panic("no answer says what she sees")
  (seen, ".sights > button:nth-of-type({at + 1})")
}

// The crossing that a picture's arrows point at, counted from its left and from its top. The arrows
// start "MX -1" on a thread, and "M-1 Y" on a row.
fn arrows_in(tab: BrowserTab, svg: Str) -> (Int, Int) {
  path = tab.attribute(css("{svg} .arrows"), "d") else ""
  (x, y) = (path[1..].cut(' ').0, path.split_text("M-1 ")[1].cut('l').0)
  (some(right), some(down)) = (x.to_int(), y.to_int()) else panic("those aren't arrows: {path}")
  (right / 10, down / 10)
}

// She counts to the place, holds each picture's arrows on it, and takes the one that's like her
// cloth. `patch` is where her cloth was like the swatch.
fn take_look(tab: BrowserTab, hers: Weaving, patch: Patch, language: Language) {
  (column, down) = arrows_in(tab, ".her-flaw")
  (flaw_thread, flaw_row) = (patch.threads.start + column, patch.rows.end - 1 - down)
  sound = picture(Loom.intended(hers.pattern), rows: flaw_row + 1)
  expect hers.cloth[flaw_row][flaw_thread] != sound[flaw_row][flaw_thread]

  var weaver = Weaver.at(hers.loom, hers.pattern, language)
  (thread, row) = weaver.find_place(tab.texts(css(".question p"))[0], flaw_row)
  choices = List.filled_by(tab.count(css(".looks > button")), at => {
    ".looks > button:nth-of-type({at + 1})"
  })

  matching = choices.filter(choice => {
    (drawn, (to_left, above)) = (cloth_in(tab, choice), arrows_in(tab, choice))
    (left, end) = (thread - to_left, row + above + 1)
    there = Patch {
      threads: Span { start: left, end: left + drawn[0].size },
      rows: Span { start: end - drawn.size, end },
    }

    drawn == as_drawn(cut_out(hers.cloth, there))
  })

  expect choices.size >= 2 and matching.size == 1
  tab.click(css(matching[0]))
}

// Answers each look and check on the way from a swatch to its fix, and says how many there were.
pub fn go_to_the_fix(tab: BrowserTab, hers: Weaving, patch: Patch, language: Language) -> Int {
  var steps = 0
  while tab.count(css(".instructions")) == 0 {
    if tab.count(css(".looks")) == 1 {
      take_look(tab, hers, patch, language)
    } else {
      tab.click(css(make_check(tab, hers.loom, hers.pattern, language).1))
    }

    steps += 1
  }

  steps
}

// Goes from a swatch to its fix, and gives her loom once she has made that. She then presses Back
// once for each step that she took.
pub fn mended(tab: BrowserTab, hers: Weaving, patch: Patch, language: Language) -> Loom {
  steps = 1 + go_to_the_fix(tab, hers, patch, language)

  // The fix for a misstep starts by naming the row that has the arrows.
  first = language.read(tab.texts(css(".instructions li"))[0])[0]
  marked_rows: List<Size> = if first.phrase == :unweave { [first.index("row")] } else { [] }
  expect tab.count(css(".marker path")) == marked_rows.size
  var weaver = Weaver.at(hers.loom, hers.pattern, language)
  result = weaver.follow(tab.texts(css(".instructions li")), marked_rows)
  for _ in 0..steps { tab.click(Answer.back.label(language)) }
  result
}
