import ../rules/helpers { SmallPattern, picture, twill }
import ../rules/loom { Misstep, Thread }
import ../rules/pattern { Press, singly }
import ../rules/samples { samples }

// The lookalikes of a swatch, with its own mistake first, as the page has its rivals.
fn rivals_from(catalog: Catalog, swatch: Mistake) -> List<Mistake> {
  [swatch] + lookalikes(catalog, swatch).filter(other => other != swatch)
}

fn advice(pattern: Pattern, swatch: Mistake, findings: [Finding]) -> Advice {
  catalog = Catalog(pattern)
  rivals = rivals_after_check(catalog, rivals_from(catalog, swatch), findings)
  line_up(catalog, rivals, findings).advice
}

fn followed(thread: Size, seen: Thread) -> Finding {
  Finding { check: :follow(thread), sight: :thread(seen) }
}

test "a swatch with one cause needs no check" {
  expect advice(twill(), :wrong_frame(1, 3), []) == :mend(:rethread(1, 1), [])
}

test "following the thread tells a crossed one from a swapped one" {
  expect advice(twill(), :crossed(1), []) is :check(:follow(1), _)

  crossing = Thread { yarn: :red, path: :through(2), lean: :from_right }
  expect advice(twill(), :crossed(1), [followed(1, crossing)]) == :mend(:uncross(1), [])

  straight = Thread { yarn: :red, path: :through(2) }
  expect advice(twill(), :crossed(1), [followed(1, straight)]) == :mend(:swap_heddles(1), [])
}

test "nothing is advised if the loom agrees with no suspect" {
  as_intended = Thread { yarn: :red, path: :through(1) }
  catalog = Catalog(twill())
  left = rivals_after_check(catalog, rivals_from(catalog, :crossed(1)), [followed(1, as_intended)])
  expect advise(twill(), left, left) == :nothing_fits
}

test "missteps that weave alike share one fix, from the row where the flaw shows" {
  pattern = Pattern { ..twill(), steps: singly([0, 1, 1, 2]) }
  later = Mistake.misstep(Misstep { row: 2, kind: :skipped })
  expect lookalikes(Catalog(pattern), later).size == 2
  expect advice(pattern, later, []) == :mend(:reweave(2), [])
}

test "she isn't told to take out the sound rows of a block" {
  blocks = Pattern {
    ..twill(),
    steps: List.filled(20, Press.one(0)) + List.filled(20, Press.one(2)),
  }

  // The first block has come out a row short, and its 19 rows are all as they should be.
  short_block = Mistake.misstep(Misstep { row: 19, kind: :skipped })
  expect advice(blocks, short_block, []) == :mend(:reweave(19), [])
}

// Makes a mistake, answers each check truthfully, and expects the fix to restore the cloth.
fn trace_back(catalog: Catalog, truth: Mistake) {
  pattern = catalog.pattern
  loom = truth.loom(pattern)
  intended = picture(Loom.intended(pattern), rows: pattern.length())

  // She picks the swatch that matches her cloth, which needn't have been woven from her mistake.
  swatch = lookalikes(catalog, truth).last() else {
    expect picture(loom, rows: pattern.length()) == intended
    return
  }

  var rivals = rivals_from(catalog, swatch), findings = List<Finding>()
  loop {
    match line_up(catalog, rivals, findings).advice {
      :check(check, _) => {
        expect findings.size < 10
        findings.push(Finding { check, sight: check.sight(loom) })
        rivals = rivals_after_check(catalog, rivals, findings)
      }
      :mend(fix, _) => {
        expect picture(fix.made_on(loom), rows: pattern.length()) == intended
        return
      }
      :nothing_fits => panic("the true mistake was cleared")
    }
  }
}

test "honest answers always end in a fix that restores the cloth" (small: SmallPattern, pick: u16) {
  catalog = Catalog(small.pattern())
  trace_back(catalog, catalog.mistakes[Int(pick) % catalog.mistakes.size])
}

test "every mistake in every sample pattern is traced back and fixed" {
  set_time_limit(120s)
  for pattern in samples {
    catalog = Catalog(pattern)
    for mistake in catalog.mistakes { trace_back(catalog, mistake) }
  }
}
