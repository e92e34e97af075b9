// What she reads under a swatch and at a check has to be true, in both languages.
import messages
import ../rules/catalog { Catalog }
import ../rules/check { Check, Sight }
import ../rules/helpers { drawn_pattern }
import ../rules/lookalikes { group_by_cloth }
import ../rules/loom { Lean, Loom, Thread }
import ../rules/mistake { Mistake }
import ../rules/pattern { Pattern, Press, ties_of }
import ../rules/samples { samples }
import ../rules/yarn { Yarn }
import ../search/inquiry { Finding, line_up, rivals_after_check }
import ../words/causes { cause }
import ../words/checks { describe, how_to_check, question_for }
import ../words/fixes { instructions }
import ./meanings { mistake_in, sight_in }
import ./phrasebook { Language }
import ./speaking { Speaking }
import ./weaver { Weaver }

with Intl = messages.English {}

fn every_sight() -> List<Sight> {
  var sights: List<Sight> = [:hung(true), :hung(false)]
  for pedal in 0..10 {
    for other in pedal..10 { sights.push(:presses(Press.of(pedal, other))) }
  }

  for bits in 0..256 {
    var cords = ties_of([])[0]
    for frame in 0..8 { cords[frame] = (bits >> frame) % 2 == 1 }
    sights.push(:tied_to(cords))
  }

  for yarn in Yarn.all {
    sights += [:thread(Thread { yarn, path: :no_heddle }), :thread(Thread { yarn, path: :snapped })]
    for frame in 0..8 {
      sights.push(:thread(Thread { yarn, path: :broken_heddle(frame) }))
      for lean in Lean.all {
        sights.push(:thread(Thread { yarn, path: :through(frame), lean }))
      }
    }
  }

  sights
}

test "everything that a check can show is described as it is" {
  language = each(Language.english, :spanish)
  with Intl = Speaking(language) {
    for sight in every_sight() { expect sight_in(describe(sight), language) == sight }
  }
}

test "every mistake is named as what it is" (seed: u64) {
  pattern = drawn_pattern(seed)
  for language in Language.all {
    with Intl = Speaking(language) {
      for mistake in Catalog(pattern).mistakes {
        expect mistake_in(cause(pattern, mistake), pattern, language) == mistake
      }
    }
  }
}

fn seen_at(check: Check, loom: Loom, pattern: Pattern, language: Language) -> Sight {
  var weaver = Weaver.at(loom, pattern, language)
  weaver.look(question_for(pattern, check), how_to_check(pattern, check))
}

test "the directions for every check lead to the part that it asks about" (seed: u64) {
  pattern = drawn_pattern(seed)
  loom = Loom { ..Loom.intended(pattern), is_hung: pattern.ties[0] }
  checks = List.filled_by(pattern.width(), thread => Check.follow(thread))
    + List.filled_by(pattern.pedals, pedal => Check.cords(pedal))
    + List.filled_by(pattern.frames, frame => Check.hanging(frame))
    + List.filled_by(pattern.steps.size, step => Check.tread(step))
  for language in Language.all {
    with Intl = Speaking(language) {
      for check in checks {
        expect seen_at(check, loom, pattern, language) == check.sight(loom)
      }
    }
  }
}

// She goes by the words alone: at each check, just one of the answers says what she sees.
fn tell_apart(catalog: Catalog, group: [Mistake], truth: Mistake, language: Language) {
  pattern = catalog.pattern
  loom = truth.loom(pattern)
  var rivals: List<Mistake> = group, findings = List<Finding>()
  var lineup = line_up(catalog, rivals, findings)
  while lineup.advice is :check(check, outcomes) {
    seen = seen_at(check, loom, pattern, language)
    answers = outcomes.filter(outcome => sight_in(describe(outcome.sight), language) == seen)
    expect answers.size == 1
    findings.push(Finding { check, sight: answers[0].sight })
    rivals = rivals_after_check(catalog, rivals, findings)
    next = line_up(catalog, rivals, findings)
    expect next.suspects.size < lineup.suspects.size
    lineup = next
  }

  :mend(fix, _) = lineup.advice else panic("the true mistake was cleared")
  marked_rows: List<Size> = if fix is :reweave(row) { [row] } else { [] }
  var weaver = Weaver.at(loom, pattern, language)
  expect weaver.follow(instructions(pattern, fix), marked_rows) == Loom.intended(pattern)
}

fn tell_all_lookalikes_apart(pattern: Pattern, language: Language) {
  catalog = Catalog(pattern)
  with Intl = Speaking(language) {
    for group in group_by_cloth(catalog, catalog.mistakes, 100_000) {
      if group.size == 1 { continue }
      for truth in group { tell_apart(catalog, group, truth, language) }
    }
  }
}

test "the words lead from a swatch with several causes to the mended loom, in every sample" {
  set_time_limit(120s)
  language = each(Language.english, :spanish)
  for pattern in samples { tell_all_lookalikes_apart(pattern, language) }
}

test "they do so on a loom of any size" (seed: u64, language: Language) {
  set_time_limit(120s)
  tell_all_lookalikes_apart(drawn_pattern(seed), language)
}
