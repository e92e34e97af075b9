// Proves that the steps of a search fit together, in the order that the finder's screens take them.
// Each step keeps her true mistake, and the last gives its fix.
import ../rules/catalog { Catalog }
import ../rules/check { is_same_setup }
import ../rules/fix { fix_for, one_setup_has_one_fix }
import ../rules/lookalikes {
  group_by_cloth, is_flaw, is_whole_group, likeness_passes_on, looks_like,
}
import ../rules/loom { Loom }
import ../rules/midway { is_lasting }
import ../rules/mistake { Mistake }
import ../rules/pattern { Pattern }
import ../rules/symptom { Direction, Spot, Symptom, fitting, nearest_first }
import ./choices { choices_at }
import ./inquiry {
  Finding, faults_like_marked_row, line_up, rivals_after_check, row_to_unweave, would_weave_row,
}
import ./look { Look, has_same_picture, one_cloth_has_one_picture, shows_flaw_at }
import ./next_look { is_settled, next_look }
import ./rivals { rivals_of }
import ./sifting { has_midway_lookalike, sift }
import ./taken_swatch { TakenSwatch }

// 1. Her answers lead to her swatch.

// A flaw that isn't in one place is never lost by the direction that she sees in it.
pub proof fn either_direction_describes_a_grid(
  pattern: Pattern,
  truth: Mistake,
  direction: Direction,
  spot: Spot,
  other: Spot,
) {
  require truth.is_possible(pattern) and truth is not :misstep(_)
  require spot.thread + 1 < other.thread < pattern.width() and spot.row < pattern.length()

  spec (loom, intended) = (truth.loom(pattern), Loom.intended(pattern))

  require loom.crossing(spot.thread, spot.row) != intended.crossing(spot.thread, spot.row)
  require loom.crossing(other.thread, other.row) != intended.crossing(other.thread, other.row)

  claim Symptom { direction, rhythm: none }.describes(truth, pattern)
}

// Wherever she points, her flaw has a swatch, unless there are more swatches still to be shown.
pub proof fn answers_lead_to_her_swatch(
  catalog: Catalog,
  truth: Mistake,
  symptom: Symptom,
  spot: Spot,
  limit: Size,
) {
  require is_flaw(catalog.pattern, truth) and symptom.describes(truth, catalog.pattern)

  spec candidates =
    nearest_first(fitting(catalog, symptom), catalog.pattern, spot, symptom.direction)
  spec groups = group_by_cloth(catalog, candidates, limit)

  claim groups.size == limit or groups.any(group => group.has(truth))
}

// What can start midway. This must stay apart from `can_start_midway`, which it checks.
spec fn is_listed_as_midway(mistake: Mistake) -> Bool {
  mistake is :broken_heddle(_) | :snapped(_) | :slack_frame(_) | :lost_tie(_, _)
    or mistake is :habit(_, _) | :misstep(_)
}

// If her cloth was fine until now, the switch never costs her the swatch of what has just happened.
// If she's wrong about that, either she still gets her swatch, or she's told that some are hidden.
pub proof fn the_switch_loses_no_flaw(
  catalog: Catalog,
  truth: Mistake,
  symptom: Symptom,
  spot: Spot,
  was_fine: Bool,
  limit: Size,
) {
  require is_flaw(catalog.pattern, truth) and symptom.describes(truth, catalog.pattern)

  spec sifted = sift(catalog, fitting(catalog, symptom), was_fine)
  spec candidates = nearest_first(sifted.shown, catalog.pattern, spot, symptom.direction)
  spec groups = group_by_cloth(catalog, candidates, limit)
  spec is_shown = groups.size == limit or groups.any(group => group.has(truth))

  claim if is_listed_as_midway(truth) or not was_fine { is_shown }
  claim is_shown or sifted.hides_a_swatch(catalog)
}

// With the switch on, every swatch has a cause that can start midway. She's only told of hidden
// swatches if there's a flaw that fits her answers and has none.
pub proof fn the_switch_hides_the_rest(
  catalog: Catalog,
  symptom: Symptom,
  spot: Spot,
  limit: Size,
) {
  spec sifted = sift(catalog, fitting(catalog, symptom), true)
  spec candidates = nearest_first(sifted.shown, catalog.pattern, spot, symptom.direction)
  spec groups = group_by_cloth(catalog, candidates, limit)

  claim every group in groups { group.any(mistake => is_listed_as_midway(mistake)) }
  claim if sifted.hides_a_swatch(catalog) {
    any mistake in fitting(catalog, symptom) {
      is_flaw(catalog.pattern, mistake) and not groups.any(group => group.has(mistake))
    }
  }

  prove every group in groups {
    every mistake in group {
      is_flaw(catalog.pattern, mistake)
        and has_midway_lookalike(catalog.pattern, mistake)
          == group.any(other => is_listed_as_midway(other))
    }
  } by {
    a_group_is_sifted_as_one(catalog.pattern, group, mistake)
  }
}

proof fn a_group_is_sifted_as_one(pattern: Pattern, group: [Mistake], mistake: Mistake) {
  require is_whole_group(pattern, group) and group.has(mistake)
  claim is_flaw(pattern, mistake)
  claim has_midway_lookalike(pattern, mistake) == group.any(other => is_listed_as_midway(other))

  likeness_passes_on(pattern, mistake, group[0])
}

// 2. She takes a swatch that's like her cloth, and her mistake is one of its rivals.

// Her cloth is sound before the row at `start`, and woven with her mistake from there on.
spec data HerCloth { truth: Mistake, start: Size }

// A misstep has a row of its own, and a slip in setting up is there from the first.
spec fn HerCloth.is_possible(self, pattern: Pattern) -> Bool {
  @truth.is_possible(pattern)
    and (@start == 0 or (is_listed_as_midway(@truth) and @truth is not :misstep(_)))
}

// Whether the picture that's drawn from a mistake is like her cloth.
spec fn HerCloth.is_like(self, pictured: Mistake, look: Look, pattern: Pattern) -> Bool {
  every spot: Spot {
    if look.patch.has(spot) {
      look.depth.seen(pictured.loom(pattern), spot) == look.depth.seen(
        if spot.row < @start { Loom.intended(pattern) } else { @truth.loom(pattern) },
        spot,
      )
    }
  }
}

// Whatever row her flaw started in, a swatch that's like her cloth keeps her mistake. She needn't
// have taken that mistake's own swatch, if it fits her answers.
pub proof fn a_swatch_keeps_her_mistake(
  catalog: Catalog,
  truth: Mistake,
  start: Size,
  symptom: Symptom,
  swatch: TakenSwatch,
) {
  spec (pattern, hers) = (catalog.pattern, HerCloth { truth, start })

  require hers.is_possible(pattern) and swatch.has_flaw(pattern)
  require hers.is_like(swatch.mistake, swatch.look, pattern)
  require looks_like(pattern, truth, swatch.mistake) or symptom.describes(truth, pattern)

  claim if rivals_of(catalog, symptom, swatch) returns rivals { rivals.has(truth) }

  if looks_like(pattern, truth, swatch.mistake) {
    // It's her own mistake's swatch.
    one_cloth_has_one_picture(swatch.look, pattern, truth, swatch.mistake)
  } else if start == 0 {
    has_her_picture(pattern, truth, start, swatch, swatch.look)
    prove looks_like(pattern, truth, truth)
  } else {
    part = swatch.flawed_part(pattern)
    it_had_started_by_then(pattern, truth, start, swatch, part.patch.rows.start)
    has_her_picture(pattern, truth, start, swatch, part)
  }
}

// The swatch's flaw is in her cloth too.
proof fn it_had_started_by_then(
  pattern: Pattern,
  truth: Mistake,
  start: Size,
  swatch: TakenSwatch,
  row: Size,
) {
  require truth.is_possible(pattern) and swatch.has_flaw(pattern)
  require HerCloth { truth, start }.is_like(swatch.mistake, swatch.look, pattern)
    and swatch.look.patch.rows.has(row)
  require any thread in swatch.look.patch.threads.start..swatch.look.patch.threads.end {
    shows_flaw_at(Spot { thread, row }, swatch.look.depth, pattern, swatch.mistake)
  }

  claim start <= row
}

proof fn has_her_picture(
  pattern: Pattern,
  truth: Mistake,
  start: Size,
  swatch: TakenSwatch,
  part: Look,
) {
  require truth.is_possible(pattern) and swatch.has_flaw(pattern)
  require HerCloth { truth, start }.is_like(swatch.mistake, swatch.look, pattern)
  require part.depth == swatch.look.depth and part.patch.threads == swatch.look.patch.threads
  require part.patch.rows.end == swatch.look.patch.rows.end
  require part.patch.rows.start >= max(start, swatch.look.patch.rows.start)
  claim has_same_picture(part, pattern, truth, swatch.mistake)
}

// 3. She takes a second look, for as long as `next_look` gives one.

// Any look that follows draws her mistake just as her cloth has it, so the good cloth before her
// flaw never clears it.
pub proof fn a_look_is_true_of_her_cloth(
  pattern: Pattern,
  truth: Mistake,
  start: Size,
  swatch: TakenSwatch,
  rivals: [Mistake],
) {
  spec hers = HerCloth { truth, start }

  require hers.is_possible(pattern) and swatch.has_flaw(pattern)
  require hers.is_like(swatch.mistake, swatch.look, pattern)
  require rivals.has(truth) and rivals.all(rival => rival.is_possible(pattern))

  claim if next_look(pattern, rivals, swatch) is some(look) { hers.is_like(truth, look, pattern) }

  it_had_started_by_then(pattern, truth, start, swatch, swatch.first_flawed_row(pattern))
  if next_look(pattern, rivals, swatch) is some(look) {
    prove every spot: Spot {
      if look.patch.has(spot) and spot.row < start {
        not shows_flaw_at(spot, look.depth, pattern, truth)
      }
    }
  }
}

// One of the pictures is that of her mistake. Whichever she takes that is, her mistake is kept, and
// no mistake is parted from one that weaves the same cloth.
pub proof fn a_look_keeps_her_mistake(
  pattern: Pattern,
  truth: Mistake,
  rivals: [Mistake],
  look: Look,
) {
  require rivals.has(truth) and rivals.all(rival => rival.is_possible(pattern))
  require look.patch.is_within(pattern)

  spec choices = choices_at(look, rivals, pattern)

  claim any choice in choices { has_same_picture(look, pattern, truth, choice[0]) }
  claim every choice in choices {
    choice.has(truth) == has_same_picture(look, pattern, truth, choice[0])
  }

  claim every choice in choices {
    every rival in choice {
      every other in rivals {
        if looks_like(pattern, other, rival) { choice.has(other) }
      }
    }
  } by {
    if looks_like(pattern, other, rival) { one_cloth_has_one_picture(look, pattern, other, rival) }
  }
}

// 4. She makes a check on the loom if `line_up` asks for one, and goes back to step 3.

// If she says what she sees, her mistake is still a rival after the check. So is a lost tie or a
// slack frame that would weave the marked row, as soon as she has seen it.
pub proof fn a_check_keeps_her_mistake(
  catalog: Catalog,
  truth: Mistake,
  rivals: [Mistake],
  findings: [Finding],
) {
  spec pattern = catalog.pattern

  require rivals.size > 0 and rivals.all(rival => rival.is_possible(pattern))
  require truth.is_possible(pattern)
  require findings.all(finding => finding.check.is_possible(pattern))
  require findings.all(finding => finding.fits(truth.loom(pattern)))

  spec left = rivals_after_check(catalog, rivals, findings)

  claim every rival in left { findings.all(finding => finding.fits(rival.loom(pattern))) }
  claim if rivals.has(truth) { left.has(truth) }
  claim if faults_like_marked_row(catalog, rivals).has(truth) {
    left.has(truth) or every rival in left { rivals.has(rival) }
  }
}

// 5. With no look left to take, `line_up` gives her a check that she can answer, or her own fix.

// The rivals are flaws that fit all that she has found on the loom.
spec fn are_rivals(pattern: Pattern, rivals: [Mistake], findings: [Finding]) -> Bool {
  rivals.size > 0
    and findings.all(finding => finding.check.is_possible(pattern))
    and every rival in rivals {
      rival.is_possible(pattern)
        and is_flaw(pattern, rival)
        and findings.all(finding => finding.fits(rival.loom(pattern)))
    }
}

// This holds whenever `next_look` gives no look.
spec fn is_for_the_loom(pattern: Pattern, rivals: [Mistake]) -> Bool {
  is_settled(pattern, rivals) or rivals.any(is_lasting)
}

// Once there's no look left, what she sees at a check is one of the choices, and a fix that's
// advised is the one for her own mistake, even if the search has gone on with another cloth.
pub proof fn the_loom_leads_to_her_fix(
  catalog: Catalog,
  truth: Mistake,
  rivals: [Mistake],
  findings: [Finding],
) {
  spec (pattern, loom) = (catalog.pattern, truth.loom(catalog.pattern))

  require are_rivals(pattern, rivals, findings) and is_for_the_loom(pattern, rivals)
  require rivals.has(truth) and truth.is_possible(pattern)

  claim if line_up(catalog, rivals, findings) returns lineup {
    match lineup.advice {
      :check(check, outcomes) => outcomes.any(outcome => outcome.sight == check.sight(loom))
      :mend(fix, _) => fix == fix_for(truth, pattern)
        and fix.made_on(loom) == Loom.intended(pattern)
        and fix.suits_the_cords(loom)
      :nothing_fits => false
    }
  }

  if line_up(catalog, rivals, findings) returns lineup {
    prove lineup.suspects.has(rivals[0])
    is_everyone_suspected = every rival in rivals { lineup.suspects.has(rival) }
    if lineup.advice is :mend(_, _) and is_everyone_suspected {
      no_check_or_look_leaves_one_fix(pattern, truth, lineup.suspects, rivals)
    }
  }
}

proof fn no_check_or_look_leaves_one_fix(
  pattern: Pattern,
  truth: Mistake,
  suspects: [Mistake],
  rivals: [Mistake],
) {
  require rivals.has(truth) and truth.is_possible(pattern) and is_flaw(pattern, truth)
  require rivals.all(rival => suspects.has(rival)) and is_for_the_loom(pattern, rivals)
  require every suspect in suspects {
    suspect.is_possible(pattern)
      and (rivals.has(suspect) or suspect is not :misstep(_))
      and is_same_setup(suspect.loom(pattern), truth.loom(pattern))
  }

  claim every suspect in suspects { fix_for(suspect, pattern) == fix_for(truth, pattern) } by {
    one_setup_has_one_fix(pattern, suspect, truth)
    if truth is :misstep(_) and suspect is :misstep(_) {
      if looks_like(pattern, suspect, rivals[0]) and looks_like(pattern, truth, rivals[0]) {
        likeness_passes_on(pattern, truth, rivals[0])
        one_cloth_is_unwoven_alike(pattern, suspect, truth)
      }
    }
  }

  // A lasting mistake leaves a trace on the loom, which a misstep doesn't.
  if rivals.first_where(is_lasting) is some(lasting) {
    one_setup_has_one_fix(pattern, lasting, truth)
    prove truth is not :misstep(_)
  }
}

proof fn one_cloth_is_unwoven_alike(pattern: Pattern, a: Mistake, b: Mistake) {
  require a is :misstep(_)
    and b is :misstep(_)
    and looks_like(pattern, a, b)
    and is_flaw(pattern, b)
  require a.is_possible(pattern) and b.is_possible(pattern)
  claim fix_for(a, pattern) == fix_for(b, pattern)

  prove every row in 0..pattern.length() {
    a.loom(pattern).is_miswoven(row) == b.loom(pattern).is_miswoven(row)
  }

  prove b.loom(pattern).first_miswoven_row(pattern.length()) is not none
}

// She's never told to weave again while a lost tie or a slack frame would weave that row just as
// her misstep does, unless she has seen on the loom that it isn't there.
pub proof fn a_row_is_only_rewoven_on_a_checked_loom(
  catalog: Catalog,
  misstep: Mistake,
  fault: Mistake,
  rivals: [Mistake],
  findings: [Finding],
) {
  spec pattern = catalog.pattern

  require fault.is_possible(pattern) and fault is :lost_tie(_, _) | :slack_frame(_)
  require are_rivals(pattern, rivals, findings) and is_for_the_loom(pattern, rivals)
  require rivals.has(misstep) and misstep.is_possible(pattern)

  claim if line_up(catalog, rivals, findings) returns lineup
      and lineup.advice is :mend(:reweave(row), _) {
    findings.any(finding => not finding.fits(fault.loom(pattern)))
      or any thread in 0..pattern.width() {
        fault.loom(pattern).crossing(thread, row) != misstep.loom(pattern).crossing(thread, row)
      }
  }

  if line_up(catalog, rivals, findings) returns lineup
      and lineup.advice is :mend(:reweave(row), _) {
    prove every rival in rivals { fix_for(rival, pattern) == :reweave(row) } by {
      the_loom_leads_to_her_fix(catalog, rival, rivals, findings)
    }

    prove row_to_unweave(pattern, rivals) == row
    if would_weave_row(fault, misstep, row, pattern) {
      prove faults_like_marked_row(catalog, rivals).has(fault)
      prove not is_same_setup(fault.loom(pattern), misstep.loom(pattern))
    }
  }
}

// She takes the weft out as far as the first row that's wrong in her own cloth, and no further.
pub proof fn unweaves_to_the_first_flaw(
  catalog: Catalog,
  truth: Mistake,
  rivals: [Mistake],
  findings: [Finding],
) {
  spec pattern = catalog.pattern

  require are_rivals(pattern, rivals, findings) and is_for_the_loom(pattern, rivals)
  require rivals.has(truth) and truth.is_possible(pattern)

  spec (loom, intended) = (truth.loom(pattern), Loom.intended(pattern))

  claim if line_up(catalog, rivals, findings) returns lineup
      and lineup.advice is :mend(:reweave(row), _) {
    (any thread in 0..pattern.width() {
      loom.crossing(thread, row) != intended.crossing(thread, row)
    })
      and every earlier in 0..row {
        every thread in 0..pattern.width() {
          loom.crossing(thread, earlier) == intended.crossing(thread, earlier)
        }
      }
  }

  the_loom_leads_to_her_fix(catalog, truth, rivals, findings)
  if truth is :misstep(_) {
    prove is_flaw(pattern, truth) and Loom { ..loom, misstep: none } == intended
    prove loom.first_miswoven_row(pattern.length()) is not none
  }
}
