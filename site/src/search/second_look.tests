// The way from a swatch to a fix without the page, which leaves time for many more patterns.
import ../pictures/framing { Zoom, changes }
import ../pictures/helpers { cloth_at, cut_out }
import ../pictures/patch { Patch, Span }
import ../rules/fix { Fix }
import ../rules/helpers as rule_helpers {
  drawn_pattern, is_listed_as_lasting, picture, picture_from, stretched,
}
import ../rules/loom { Misstep }
import ../rules/symptom { Direction, fitting }

data Search { catalog: Catalog, symptom: Symptom, swatch: TakenSwatch }

// She answers each check from a loom with the `truth` in it, and each look from her `cloth`.
fn Search.fix(self, truth: Mistake, cloth: [Text]) -> Fix {
  pattern = @catalog.pattern
  var standing = rivals_of(@catalog, @symptom, @swatch), findings = List<Finding>()
  loop {
    if next_look(pattern, standing, @swatch) is some(look) {
      hers = cut_out(cloth, look.patch)
      [choice] = choices_at(look, standing, pattern)
          .filter(choice => cloth_at(choice[0].loom(pattern), look.patch) == hers)
        else panic("she can't choose")
      expect choice.size < standing.size
      standing = choice
      continue
    }

    match advise(pattern, line_up(@catalog, standing, findings).suspects) {
      :look(check) => {
        findings.push(Finding { check, sight: check.sight(truth.loom(pattern)) })
        standing = left_standing(@catalog, standing, findings)
      }
      :mend(fix) => return fix
      :nothing_fits => panic("her mistake was cleared")
    }
  }
}

test "from any swatch that's like her cloth she ends at her own fix, wherever her flaw began" (
  seed: u64,
  at: u16,
  direction: Direction,
  zoom: Zoom,
) {
  set_time_limit(120s)
  pattern = stretched(drawn_pattern(seed), 1 + Int(seed % 5))
  pointed = Spot { thread: Int(at) % pattern.width(), row: Int(seed % 997) % pattern.length() }
  (catalog, symptom) = (Catalog(pattern), Symptom { direction, rhythm: none })
  candidates = fitting(catalog, symptom)
  lasting = candidates.filter(is_listed_as_lasting)

  for pick, swatches in [candidates, lasting, lasting] {
    swatch = swatches[(Int(at) + pick * 101) % swatches.size]
    if changes(swatch, pattern, Patch.whole(pattern)).is_empty() { continue }
    search = Search { catalog, symptom, swatch: TakenSwatch(swatch, pattern, pointed, zoom) }
    patch = search.swatch.look.patch
    flaw = changes(swatch, pattern, patch).min_by(change => change.row) else continue
    shown = cloth_at(swatch.loom(pattern), patch)
    for truth in candidates {
      woven = truth.loom(pattern).crossing(flaw.thread, flaw.row)
      if woven != swatch.loom(pattern).crossing(flaw.thread, flaw.row) { continue }
      for start in [0, flaw.row / 2, flaw.row] {
        if start > 0 and not lasting.has(truth) { continue }
        cloth = picture_from(start, truth.loom(pattern), pattern, pattern.length())
        if cut_out(cloth, patch) != shown { continue }
        expect search.fix(truth, cloth) == fix_for(truth, pattern)
      }
    }
  }
}

test "if a lost tie or a slack frame has spoiled just one row, a misstep's swatch leads to its fix" (
  seed: u64,
  at: u16,
) {
  set_time_limit(120s)
  pattern = drawn_pattern(seed)
  pointed = Spot { thread: Int(at) % pattern.width(), row: Int(seed % 997) % pattern.length() }
  (catalog, symptom) = (Catalog(pattern), Symptom { direction: :across, rhythm: :once })
  row = Patch { ..Patch.whole(pattern), rows: Span { start: pointed.row, end: pointed.row + 1 } }
  faults = catalog.mistakes.filter(fault => fault is :lost_tie(_, _) | :slack_frame(_))
  for swatch in fitting(catalog, symptom) {
    if swatch is not :misstep(Misstep { kind: :pressed(_), .. }) { continue }
    if changes(swatch, pattern, row).is_empty() { continue }
    search = Search { catalog, symptom, swatch: TakenSwatch(swatch, pattern, pointed, :wide) }
    cloth = picture(swatch.loom(pattern), rows: pattern.length())
    for truth in faults {
      if cloth_at(truth.loom(pattern), row) != cloth_at(swatch.loom(pattern), row) { continue }
      expect search.fix(truth, cloth) == fix_for(truth, pattern)
    }
  }
}
