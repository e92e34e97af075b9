// The test weaver at the real page, from her two answers to the mended loom, in both languages.
import test_tabs { BrowserTab, css }
import ../helpers { card, causes_on, cloth_in, compare, heading, open_with, point_at }
import ../pictures/framing { Zoom, patch_for }
import ../pictures/helpers as patches { as_drawn, cloth_at, cut_out }
import ../pictures/patch { Patch, Span }
import ../rules/catalog { Catalog }
import ../rules/check { Sight }
import ../rules/helpers as rule_helpers { blocks, order, pulling_twill }
import ../rules/loom { Loom, Misstep }
import ../rules/mistake { Mistake }
import ../rules/pattern { Pattern }
import ../rules/samples { samples }
import ../rules/symptom { Direction, Spot, Symptom, fitting }
import ./helpers as at_the_page { Answer, Weaving, make_check, mended }
import ./meanings { mistake_in }
import ./phrasebook { Language }
import ./weaver { Weaver }

with test_tabs

// Rombos, with two spare pedals that make lookalikes. Pedal 9 is like pedal 1 with a cord moved
// from frame 6 to frame 7, and pedal 10 is just like pedal 4.
fn rombos_with_spares() -> Pattern {
  var ties = samples[3].ties
  for frame in [0, 1, 2, 6] { ties[8][frame] = true }
  ties[9] = ties[3]
  Pattern { ..samples[3], name: "Rombos 10", pedals: 10, ties }
}

// A mistake, what she'd answer, the thread that she points at, and how many checks it takes. She
// always points at row 15, so the swatches show rows 7 to 22.
const flaws: List<(Mistake, Answer, Answer, Int, Int)> = [
  (:wrong_frame(30, 6), :along, :once, 30, 0),
  (:no_heddle(20), :along, :once, 20, 1),
  (:broken_heddle(21), :along, :once, 21, 1),
  (:snapped(90), :along, :once, 90, 0),
  (:crossed(19), :along, :once, 19, 1),
  (:crossed(84), :along, :once, 84, 0),
  (:swapped(76), :along, :once, 76, 1),
  (:wrong_in_each_repeat(5, 7), :along, :every_14_threads, 33, 0),
  (:slack_frame(5), :along, :more_often, 33, 0),
  (:lost_tie(5, 6), :across, :more_often, 33, 0),
  (:extra_tie(0, 7), :across, :every_14_rows, 33, 0),
  (:moved_tie(0, 5, 6), :across, :every_14_rows, 33, 1),
  (:habit(0, :one(9)), :across, :every_14_rows, 33, 1),
  (:misstep(Misstep { row: 15, kind: :pressed(:one(6)) }), :across, :once, 33, 0),
  (:misstep(Misstep { row: 13, kind: :skipped }), :across, :once, 33, 0),
  (:misstep(Misstep { row: 14, kind: :doubled }), :across, :once, 33, 0),
]

fn opened_with(pattern: Pattern, language: Language) -> BrowserTab {
  tab = open_with(pattern)
  if language == :spanish { tab.click("Español") }
  tab
}

// The patch of a swatch round a thread, when she points at row 15.
fn patch_round(thread: Int) -> Patch {
  Patch { threads: Span { start: thread - 8, end: thread + 9 }, rows: Span { start: 6, end: 22 } }
}

fn swatch_naming(tab: BrowserTab, truth: Mistake, pattern: Pattern, language: Language) -> Text {
  for number in 1..=200 {
    swatch = card(number)
    if tab.count(css(swatch)) == 0 { tab.click(Answer.more.label(language)) }
    causes = causes_on(tab, swatch)
    if causes.any(cause => mistake_in(cause, pattern, language) == truth) { return swatch }
  }

  panic("no swatch names her mistake")
}

fn answer_check(tab: BrowserTab, loom: Loom, pattern: Pattern, language: Language) {
  (seen, choice) = make_check(tab, loom, pattern, language)
  expect_picture_of(seen, tab, choice)
  tab.click(css(choice))
}

fn expect_picture_of(seen: Sight, tab: BrowserTab, choice: Str) {
  match seen {
    :tied_to(cords) => {
      for frame, is_tied in cords {
        knot = "{choice} .pedal.marked .knot[cy=\"{height_of(frame)}\"]"
        expect tab.count(css(knot)) == if is_tied { 1 } else { 0 }
      }
    }
    :thread(thread) => {
      eye = css("{choice} .marked .eye")
      expect tab.count(eye) == if thread.path is :no_heddle | :snapped { 0 } else { 1 }
      if thread.path is :through(frame) { expect tab.attribute(eye, "cy") == height_of(frame) }
    }
    :presses(press) =>
      expect tab.texts(css("{choice} .marked b")) == press.pedals().map(pedal => "{pedal + 1}")
    :hung(_) => panic("in this pattern, a slack frame has no lookalike")
  }
}

// The front one of eight frames is drawn at y = 184, and each of the others 22 above the last.
fn height_of(frame: Int) -> Text { "{184 - 22 * frame}" }

// The arrows on a row start "M-1 Y", and the rows are 10 high, with row 22 at the top.
fn rows_with_arrows(tab: BrowserTab) -> List<Size> {
  path = tab.attribute(css(".before .arrows"), "d") else ""
  path.split_text("M-1 ")[1..]
    .map(arrow => 21 - (arrow.cut('l').0.to_int() else panic("that isn't an arrow")) / 10)
}

test "she finds and mends a mistake of every kind, by what the page shows and says" {
  set_time_limit(5m)
  language = each(Language.english, :spanish)
  (truth, direction, rhythm, thread, checks) = flaws[each(0..flaws.size)]
  pattern = rombos_with_spares()
  (flawed, intended) = (truth.loom(pattern), Loom.intended(pattern))

  tab = opened_with(pattern, language)
  compare(tab, direction.label(language), rhythm.label(language))
  point_at(tab, thread: thread + 1, row: 15)
  swatch = swatch_naming(tab, truth, pattern, language)
  expect cloth_in(tab, swatch) == as_drawn(cloth_at(flawed, patch_round(thread)))
  tab.click(css(swatch))
  for _ in 0..checks { answer_check(tab, flawed, pattern, language) }

  var weaver = Weaver.at(flawed, pattern, language)
  expect weaver.follow(tab.texts(css(".instructions li")), rows_with_arrows(tab)) == intended
  expect weaver.has_done(heading(tab), flawed, rows_with_arrows(tab))
  expect tab.count(css(".mending .alert")) == 0
  expect cloth_in(tab, ".before") == as_drawn(cloth_at(flawed, patch_round(thread)))
  expect cloth_in(tab, ".after") == as_drawn(cloth_at(intended, patch_round(thread)))
}

test "whichever swatch she takes that's like her cloth, the fix that she ends with mends her loom" {
  set_time_limit(5m)
  (pattern, spot) = each(
    (samples[0], Spot { thread: 56, row: 14 }),
    (blocks(), Spot { thread: 12, row: 11 }),
    (
      Pattern {
        ..pulling_twill(),
        steps: order("1+2 2+3 3 3+4 1+4 1 2+4 1+3 2 2+3 1+2 4 3+4 2+3 1+2 1+4 3+4"),
      },
      Spot { thread: 24, row: 14 },
    ),
  )
  direction = each(Direction.along, :across)
  (zoom, language) = each((Zoom.close, Language.english), (:wide, :spanish))

  tab = opened_with(Pattern { ..pattern, name: "Hers" }, language)
  answer: Answer = if direction == :along { :along } else { :across }
  compare(tab, answer.label(language), Answer.cannot_tell.label(language))
  point_at(tab, thread: spot.thread + 1, row: spot.row + 1)
  if zoom == :wide { tab.click(Answer.wide.label(language)) }

  truths = fitting(Catalog(pattern), Symptom { direction, rhythm: none })
  weavers = truths.map(truth => Weaving(pattern, truth))
  for number in 1..=12 {
    swatch = card(number)
    named = mistake_in(causes_on(tab, swatch)[0], pattern, language)
    patch = patch_for(named, pattern, spot, zoom)
    shown = cloth_at(named.loom(pattern), patch)
    for hers in weavers.filter(hers => cut_out(hers.cloth, patch) == shown) {
      tab.click(css(swatch))
      expect mended(tab, hers, patch, language) == Loom.intended(pattern)
    }
  }
}
