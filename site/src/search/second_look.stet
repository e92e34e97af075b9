// Proves that the looks fit in between the swatch and the fix, as the finder's screens take them.
import ../rules/catalog { Catalog }
import ../rules/check { is_same_setup }
import ../rules/fix { fix_for, one_setup_has_one_fix }
import ../rules/lookalikes { is_flaw, likeness_passes_on, looks_like }
import ../rules/loom { Loom }
import ../rules/midway { is_lasting }
import ../rules/mistake { Mistake }
import ../rules/pattern { Pattern }
import ../rules/symptom { Spot, Symptom }
import ./choices { choices_at }
import ./inquiry {
  Finding, advise, expected_sights, faults_like, left_standing, line_up, row_to_unweave,
  would_weave_row,
}
import ./look { Look, has_same_picture, one_cloth_has_one_picture, shows_flaw_at }
import ./next_look { is_settled, next_look }
import ./rivals { rivals_of }
import ./taken_swatch { TakenSwatch }

// Her cloth is sound before the row at `start`, and woven with her mistake from there on.
spec data Hers { truth: Mistake, start: Size }

// A misstep has a row of its own, and a slip in setting up is there from the first.
spec fn Hers.is_possible(self, pattern: Pattern) -> Bool {
  @truth.is_possible(pattern)
    and (@start == 0
      or @truth is :broken_heddle(_) | :snapped(_) | :slack_frame(_) | :lost_tie(_, _)
      or @truth is :habit(_, _))
}

// Whether the picture that's drawn from a mistake is like her cloth.
spec fn Hers.is_like(self, pictured: Mistake, look: Look, pattern: Pattern) -> Bool {
  every spot: Spot {
    if look.patch.has(spot) {
      look.depth.seen(pictured.loom(pattern), spot) == look.depth.seen(
        if spot.row < @start { Loom.intended(pattern) } else { @truth.loom(pattern) },
        spot,
      )
    }
  }
}

// Whatever row her flaw began in, a swatch that's like her cloth keeps her mistake. She needn't
// have taken that mistake's own swatch, if it fits her answers.
pub proof fn a_swatch_keeps_her_mistake(
  catalog: Catalog,
  truth: Mistake,
  start: Size,
  symptom: Symptom,
  swatch: TakenSwatch,
) {
  spec (pattern, hers) = (catalog.pattern, Hers { truth, start })

  require hers.is_possible(pattern) and swatch.has_flaw(pattern)
  require hers.is_like(swatch.mistake, swatch.look, pattern)
  require looks_like(pattern, truth, swatch.mistake) or symptom.describes(truth, pattern)

  claim if rivals_of(catalog, symptom, swatch) returns rivals { rivals.has(truth) }

  if looks_like(pattern, truth, swatch.mistake) {
    // It's her own mistake's swatch.
    one_cloth_has_one_picture(swatch.look, pattern, truth, swatch.mistake)
  } else if start == 0 {
    has_her_picture(pattern, truth, start, swatch, swatch.look)
    prove looks_like(pattern, truth, truth)
  } else {
    part = swatch.flawed_part(pattern)
    it_had_begun_by_then(pattern, truth, start, swatch, part.patch.rows.start)
    has_her_picture(pattern, truth, start, swatch, part)
  }
}

// Any look that follows draws her mistake just as her cloth has it, so the good cloth before her
// flaw never clears it.
pub proof fn a_look_is_true_of_her_cloth(
  pattern: Pattern,
  truth: Mistake,
  start: Size,
  swatch: TakenSwatch,
  rivals: [Mistake],
) {
  spec hers = Hers { truth, start }

  require hers.is_possible(pattern) and swatch.has_flaw(pattern)
  require hers.is_like(swatch.mistake, swatch.look, pattern)
  require rivals.has(truth) and rivals.all(rival => rival.is_possible(pattern))

  claim if next_look(pattern, rivals, swatch) is some(look) { hers.is_like(truth, look, pattern) }

  it_had_begun_by_then(pattern, truth, start, swatch, swatch.first_flawed_row(pattern))
  if next_look(pattern, rivals, swatch) is some(look) {
    prove every spot: Spot {
      if look.patch.has(spot) and spot.row < start {
        not shows_flaw_at(spot, look.depth, pattern, truth)
      }
    }
  }
}

// The swatch's flaw is in her cloth too.
proof fn it_had_begun_by_then(
  pattern: Pattern,
  truth: Mistake,
  start: Size,
  swatch: TakenSwatch,
  row: Size,
) {
  require truth.is_possible(pattern) and swatch.has_flaw(pattern)
  require Hers { truth, start }.is_like(swatch.mistake, swatch.look, pattern)
    and swatch.look.patch.rows.has(row)
  require any thread in swatch.look.patch.threads.start..swatch.look.patch.threads.end {
    shows_flaw_at(Spot { thread, row }, swatch.look.depth, pattern, swatch.mistake)
  }

  claim start <= row
}

proof fn has_her_picture(
  pattern: Pattern,
  truth: Mistake,
  start: Size,
  swatch: TakenSwatch,
  part: Look,
) {
  require truth.is_possible(pattern) and swatch.has_flaw(pattern)
  require Hers { truth, start }.is_like(swatch.mistake, swatch.look, pattern)
  require part.depth == swatch.look.depth and part.patch.threads == swatch.look.patch.threads
  require part.patch.rows.end == swatch.look.patch.rows.end
  require part.patch.rows.start >= max(start, swatch.look.patch.rows.start)
  claim has_same_picture(part, pattern, truth, swatch.mistake)
}

// One of the pictures is that of her mistake. Whichever she takes that is, her mistake is kept, and
// no mistake is parted from one that weaves the same cloth.
pub proof fn a_look_keeps_her_mistake(
  pattern: Pattern,
  truth: Mistake,
  rivals: [Mistake],
  look: Look,
) {
  require rivals.has(truth) and rivals.all(rival => rival.is_possible(pattern))
  require look.patch.is_within(pattern)

  spec choices = choices_at(look, rivals, pattern)

  claim any choice in choices { has_same_picture(look, pattern, truth, choice[0]) }
  claim every choice in choices {
    choice.has(truth) == has_same_picture(look, pattern, truth, choice[0])
  }

  claim every choice in choices {
    every rival in choice {
      every other in rivals {
        if looks_like(pattern, other, rival) { choice.has(other) }
      }
    }
  } by {
    if looks_like(pattern, other, rival) { one_cloth_has_one_picture(look, pattern, other, rival) }
  }
}

// The rivals are flaws that fit all that she has found on the loom.
spec fn are_standing(pattern: Pattern, rivals: [Mistake], findings: [Finding]) -> Bool {
  rivals.size > 0
    and findings.all(finding => finding.check.is_possible(pattern))
    and every rival in rivals {
      rival.is_possible(pattern)
        and is_flaw(pattern, rival)
        and findings.all(finding => finding.fits(rival.loom(pattern)))
    }
}

// This holds whenever `next_look` gives no look.
spec fn is_for_the_loom(pattern: Pattern, rivals: [Mistake]) -> Bool {
  is_settled(pattern, rivals) or rivals.any(rival => is_lasting(rival))
}

// Once there's no look left, what she sees at a check is one of the choices, and a fix that's
// advised is the one for her own mistake, even if the search has gone on with another cloth.
pub proof fn the_last_look_leads_to_her_fix(
  catalog: Catalog,
  truth: Mistake,
  standing: [Mistake],
  findings: [Finding],
) {
  spec (pattern, loom) = (catalog.pattern, truth.loom(catalog.pattern))

  require are_standing(pattern, standing, findings) and is_for_the_loom(pattern, standing)
  require standing.has(truth) and truth.is_possible(pattern)

  claim if line_up(catalog, standing, findings) returns lineup {
    match advise(pattern, lineup.suspects) {
      :look(check) => expected_sights(pattern, lineup.possible, check).has(check.sight(loom))
      :mend(fix) => fix == fix_for(truth, pattern)
        and fix.made_on(loom) == Loom.intended(pattern)
        and fix.suits_the_cords(loom)
      :nothing_fits => false
    }
  }

  if line_up(catalog, standing, findings) returns lineup {
    prove lineup.possible.has(truth) and lineup.suspects.has(standing[0])
    is_everyone_suspected = every rival in lineup.possible { lineup.suspects.has(rival) }
    if advise(pattern, lineup.suspects) is :mend(_) and is_everyone_suspected {
      no_check_or_look_leaves_one_fix(pattern, truth, lineup.suspects, standing)
    }
  }
}

// If she says what she sees, her mistake is still a rival after the check. So is a lost tie or a
// slack frame that would weave the marked row, as soon as she has seen it.
pub proof fn a_check_keeps_her_mistake(
  catalog: Catalog,
  truth: Mistake,
  standing: [Mistake],
  findings: [Finding],
) {
  spec pattern = catalog.pattern

  require standing.size > 0 and standing.all(rival => rival.is_possible(pattern))
  require truth.is_possible(pattern)
  require findings.all(finding => finding.check.is_possible(pattern))
  require findings.all(finding => finding.fits(truth.loom(pattern)))

  spec left = left_standing(catalog, standing, findings)

  claim every rival in left { findings.all(finding => finding.fits(rival.loom(pattern))) }
  claim if standing.has(truth) { left.has(truth) }
  claim if faults_like(catalog, standing).has(truth) {
    left.has(truth) or every rival in left { standing.has(rival) }
  }
}

// She's never told to weave again while a lost tie or a slack frame would weave that row just as
// her misstep does, unless she has seen on the loom that it isn't there.
pub proof fn a_row_is_only_rewoven_on_a_checked_loom(
  catalog: Catalog,
  misstep: Mistake,
  fault: Mistake,
  standing: [Mistake],
  findings: [Finding],
) {
  spec pattern = catalog.pattern

  require fault.is_possible(pattern) and fault is :lost_tie(_, _) | :slack_frame(_)
  require are_standing(pattern, standing, findings) and is_for_the_loom(pattern, standing)
  require standing.has(misstep) and misstep.is_possible(pattern)

  spec lineup = line_up(catalog, standing, findings)

  claim if advise(pattern, lineup.suspects) is :mend(:reweave(row)) {
    findings.any(finding => not finding.fits(fault.loom(pattern)))
      or any thread in 0..pattern.width() {
        fault.loom(pattern).crossing(thread, row) != misstep.loom(pattern).crossing(thread, row)
      }
  }

  if advise(pattern, lineup.suspects) is :mend(:reweave(row)) {
    prove every rival in standing { fix_for(rival, pattern) == :reweave(row) } by {
      the_last_look_leads_to_her_fix(catalog, rival, standing, findings)
    }

    prove row_to_unweave(pattern, standing) == row
    if would_weave_row(fault, misstep, row, pattern) {
      prove faults_like(catalog, standing).has(fault)
      prove not is_same_setup(fault.loom(pattern), misstep.loom(pattern))
    }
  }
}

proof fn no_check_or_look_leaves_one_fix(
  pattern: Pattern,
  truth: Mistake,
  suspects: [Mistake],
  rivals: [Mistake],
) {
  require rivals.has(truth) and truth.is_possible(pattern) and is_flaw(pattern, truth)
  require rivals.all(rival => suspects.has(rival)) and is_for_the_loom(pattern, rivals)
  require every suspect in suspects {
    suspect.is_possible(pattern)
      and (rivals.has(suspect) or suspect is not :misstep(_))
      and is_same_setup(suspect.loom(pattern), truth.loom(pattern))
  }

  claim every suspect in suspects { fix_for(suspect, pattern) == fix_for(truth, pattern) } by {
    one_setup_has_one_fix(pattern, suspect, truth)
    if truth is :misstep(_) and suspect is :misstep(_) {
      if looks_like(pattern, suspect, rivals[0]) and looks_like(pattern, truth, rivals[0]) {
        likeness_passes_on(pattern, truth, rivals[0])
        one_cloth_is_unwoven_alike(pattern, suspect, truth)
      }
    }
  }

  // A lasting mistake leaves a trace on the loom, which a misstep doesn't.
  if rivals.first_where(rival => is_lasting(rival)) is some(lasting) {
    one_setup_has_one_fix(pattern, lasting, truth)
    prove truth is not :misstep(_)
  }
}

proof fn one_cloth_is_unwoven_alike(pattern: Pattern, a: Mistake, b: Mistake) {
  require a is :misstep(_)
    and b is :misstep(_)
    and looks_like(pattern, a, b)
    and is_flaw(pattern, b)
  require a.is_possible(pattern) and b.is_possible(pattern)
  claim fix_for(a, pattern) == fix_for(b, pattern)

  prove every row in 0..pattern.length() {
    a.loom(pattern).is_miswoven(row) == b.loom(pattern).is_miswoven(row)
  }

  prove b.loom(pattern).first_miswoven_row(pattern.length()) is not none
}
