// The warning that a misstep at another step gives the same swatch.
import test_tabs { BrowserTab, css }
import ../helpers { at_swatches, card, causes_on, choose, compare, heading, open_with, point_at }
import ../pictures/framing { patch_for }
import ../pictures/helpers as patches { cloth_at, cut_out }
import ../pictures/patch { Patch, Span }
import ../rules/catalog { Catalog }
import ../rules/helpers as rule_helpers { blocks, drawn_pattern }
import ../rules/loom { Loom, Misstep }
import ../rules/pattern { Pattern }
import ../rules/symptom { Spot }
import ../weaver/helpers as at_the_page { Weaving, go_to_the_fix }
import ../weaver/meanings { mistake_in }

with test_tabs

fn warning(tab: BrowserTab) -> List<Text> { tab.texts(css(".mending .alert")) }

test "in Blocks, the fix for row 10 warns that step 14 looks the same" {
  tab = at_swatches("Across the cloth", "Just once", pattern: blocks())
  point_at(tab, thread: 12, row: 10)
  choose(tab, "Row 10 was woven with pedal 4, not 2")
  expect tab.texts(css(".instructions li"))[1] == "Start again at step 10, with pedal 2."
  expect warning(tab) == [
    "A misstep at step 14 looks just the same on these threads. First make sure of your row against the large picture.",
  ]
}

test "it names every such step, in Spanish too" {
  tab = open_with(blocks())
  tab.click("Español")
  compare(tab, "A lo ancho", "Una sola vez")
  point_at(tab, thread: 12, row: 6)
  choose(tab, "La pasada 6 se tejió con el pedal 4, no con el 2")
  expect warning(tab) == [
    "Una mala pisada en los pasos 10 y 14 se ve igual en estos hilos. Primero compare con la imagen grande, para asegurarse de cuál es su pasada.",
  ]
}

test "a wide swatch takes in the end of the block, so it needs no warning" {
  tab = at_swatches("Across the cloth", "Just once", pattern: blocks())
  point_at(tab, thread: 12, row: 14)
  tab.click("Wide")
  choose(tab, "Row 14 was woven with pedal 4, not 2")
  expect heading(tab) == "Weave again from the marked row"
  expect warning(tab).is_empty()
}

test "there's no warning if the swatch is like no other step's" {
  tab = at_swatches("Across the cloth", "Just once")
  choose(tab, "Row 15 was woven with pedal 2, not 1")
  expect heading(tab) == "Weave again from the marked row"
  expect warning(tab).is_empty()
}

fn numbers_in(text: Str) -> List<Int> {
  text.replace(",", " ").words().list().filter_map(word => word.to_int())
}

// The steps, counted from 1, at which a misstep can give her a cloth that has the swatch somewhere
// else in it. The model makes each misstep far into a long cloth, and slides the swatch over it.
fn steps_with(shown: [Text], patch: Patch, pattern: Pattern) -> List<Int> {
  round = pattern.steps.size
  far = shown.size.ceil_div(round) * round
  strip = Patch { ..patch, rows: Span { start: 0, end: far + 2 * round + shown.size } }
  sound = cloth_at(Loom.intended(pattern), strip)
  var steps = List<Int>()
  for mistake in Catalog(pattern).mistakes {
    :misstep(misstep) = mistake else continue
    if misstep.row / round != 1 { continue }
    row = far + misstep.row
    loom = Loom { ..Loom.intended(pattern), misstep: Misstep { ..misstep, row } }
    cloth = cloth_at(loom, strip)
    if cloth[row] == sound[row] { continue }
    for start in row + 1 - shown.size..=row {
      is_elsewhere = start % round != patch.rows.start % round
      if is_elsewhere and cloth[start..][..shown.size] == shown {
        steps.push_unique(row % round + 1)
      }
    }
  }

  steps.sorted()
}

test "the fix names just the other steps at which a misstep gives her swatch" {
  set_time_limit(5m)
  seed = each(0..10)

  // Each half of the order repeats a few steps, as a pattern of blocks does.
  drawn = drawn_pattern(u64(seed))
  (first, second) = (drawn.steps.first_items(1 + seed % 4), drawn.steps.last_items(2))
  steps = List.filled_by(24, at => first[at % first.size])
    + List.filled_by(seed % 3 * 6, at => second[at % second.size])
  pattern = Pattern { ..drawn, steps }

  spot = Spot { thread: pattern.width() / 2, row: seed * 5 }
  tab = at_swatches("Across the cloth", "Just once", pattern: pattern)
  point_at(tab, thread: spot.thread + 1, row: spot.row + 1)
  for number in 1..=min(4, tab.count(css(".swatches .choice"))) {
    swatch = card(number)
    truth = mistake_in(causes_on(tab, swatch)[0], pattern, :english)
    (hers, patch) = (Weaving(pattern, truth), patch_for(truth, pattern, spot, :close))
    tab.click(css(swatch))
    _ = go_to_the_fix(tab, hers, patch, :english)

    own = numbers_in(tab.texts(css(".instructions li"))[1])[0]
    alike = steps_with(cut_out(hers.cloth, patch), patch, pattern)
    expect numbers_in(warning(tab).join("")) == alike.filter(step => step != own)
    tab.click("Swatch")
  }
}
