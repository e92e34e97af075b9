// Proves that the steps of a search fit together, in the order that the finder's screens take them.
import ../rules/catalog { Catalog }
import ../rules/lookalikes {
  group_by_cloth, is_flaw, is_whole_group, likeness_passes_on, looks_like,
}
import ../rules/loom { Loom }
import ../rules/mistake { Mistake }
import ../rules/pattern { Pattern }
import ../rules/symptom { Direction, Spot, Symptom, fitting, nearest_first }
import ./inquiry { Finding, advise, expected_sights, suspects }
import ./sifting { has_midway_lookalike, sift }

// Wherever she points, her flaw has a swatch, unless there are more swatches still to be shown.
pub proof fn answers_lead_to_her_swatch(
  catalog: Catalog,
  truth: Mistake,
  symptom: Symptom,
  spot: Spot,
  limit: Size,
) {
  require is_flaw(catalog.pattern, truth) and symptom.describes(truth, catalog.pattern)

  spec candidates =
    nearest_first(fitting(catalog, symptom), catalog.pattern, spot, symptom.direction)
  spec groups = group_by_cloth(catalog, candidates, limit)

  claim groups.size == limit or groups.any(group => group.has(truth))
}

// What can start midway. This must stay apart from `can_start_midway`, which it
// checks.
spec fn is_listed_as_midway(mistake: Mistake) -> Bool {
  mistake is :broken_heddle(_) | :snapped(_) | :slack_frame(_) | :lost_tie(_, _)
    or mistake is :habit(_, _) | :misstep(_)
}

// If her cloth was fine until now, the switch never costs her the swatch of what has just happened.
// If she's wrong about that, either she still gets her swatch, or she's told that some are hidden.
pub proof fn the_switch_loses_no_flaw(
  catalog: Catalog,
  truth: Mistake,
  symptom: Symptom,
  spot: Spot,
  was_fine: Bool,
  limit: Size,
) {
  require is_flaw(catalog.pattern, truth) and symptom.describes(truth, catalog.pattern)

  spec sifted = sift(catalog, fitting(catalog, symptom), was_fine)
  spec candidates = nearest_first(sifted.shown, catalog.pattern, spot, symptom.direction)
  spec groups = group_by_cloth(catalog, candidates, limit)
  spec is_shown = groups.size == limit or groups.any(group => group.has(truth))

  claim if is_listed_as_midway(truth) or not was_fine { is_shown }
  claim is_shown or sifted.hides_a_swatch(catalog)
}

// With the switch on, every swatch has a cause that can start midway. She's only told of hidden
// swatches if there's a flaw that fits her answers and has none.
pub proof fn the_switch_hides_the_rest(
  catalog: Catalog,
  symptom: Symptom,
  spot: Spot,
  limit: Size,
) {
  spec sifted = sift(catalog, fitting(catalog, symptom), true)
  spec candidates = nearest_first(sifted.shown, catalog.pattern, spot, symptom.direction)
  spec groups = group_by_cloth(catalog, candidates, limit)

  claim every group in groups { group.any(mistake => is_listed_as_midway(mistake)) }
  claim if sifted.hides_a_swatch(catalog) {
    any mistake in fitting(catalog, symptom) {
      is_flaw(catalog.pattern, mistake) and not groups.any(group => group.has(mistake))
    }
  }

  prove every group in groups {
    every mistake in group {
      is_flaw(catalog.pattern, mistake)
        and has_midway_lookalike(catalog.pattern, mistake)
          == group.any(other => is_listed_as_midway(other))
    }
  } by {
    a_group_is_sifted_as_one(catalog.pattern, group, mistake)
  }
}

proof fn a_group_is_sifted_as_one(pattern: Pattern, group: [Mistake], mistake: Mistake) {
  require is_whole_group(pattern, group) and group.has(mistake)
  claim is_flaw(pattern, mistake)
  claim has_midway_lookalike(pattern, mistake) == group.any(other => is_listed_as_midway(other))

  likeness_passes_on(pattern, mistake, group[0])
}

// A flaw that isn't in one place is never lost by the direction that she sees in it.
pub proof fn either_direction_describes_a_grid(
  pattern: Pattern,
  truth: Mistake,
  direction: Direction,
  spot: Spot,
  other: Spot,
) {
  require truth.is_possible(pattern) and truth is not :misstep(_)
  require spot.thread + 1 < other.thread < pattern.width() and spot.row < pattern.length()

  spec (loom, intended) = (truth.loom(pattern), Loom.intended(pattern))

  require loom.crossing(spot.thread, spot.row) != intended.crossing(spot.thread, spot.row)
  require loom.crossing(other.thread, other.row) != intended.crossing(other.thread, other.row)

  claim Symptom { direction, rhythm: none }.describes(truth, pattern)
}

// If she takes that swatch to the loom and says what she sees, her mistake stays a suspect. So what
// she sees at the next check is one of the choices, and a fix that's advised restores her loom.
pub proof fn truth_leads_to_her_fix(
  catalog: Catalog,
  truth: Mistake,
  group: [Mistake],
  findings: [Finding],
) {
  require is_whole_group(catalog.pattern, group) and group.has(truth)
  require truth.is_possible(catalog.pattern)
  require findings.all(finding => finding.check.is_possible(catalog.pattern))
  require findings.all(finding => finding.fits(truth.loom(catalog.pattern)))

  spec (pattern, loom) = (catalog.pattern, truth.loom(catalog.pattern))
  spec remaining = suspects(catalog, group[0], findings)

  claim remaining.has(truth)
  claim match advise(pattern, remaining) {
    :look(check) => expected_sights(pattern, remaining, check).has(check.sight(loom))
    :mend(fix) => fix.made_on(loom) == Loom.intended(pattern) and fix.suits_the_cords(loom)
    :nothing_fits => false
  }
}

// She takes the weft out as far as the first row that's wrong in her own cloth, and no further.
pub proof fn unweaves_to_the_first_flaw(pattern: Pattern, truth: Mistake, remaining: [Mistake]) {
  require is_flaw(pattern, truth) and remaining.has(truth)
  require remaining.all(mistake => looks_like(pattern, mistake, truth))

  spec (loom, intended) = (truth.loom(pattern), Loom.intended(pattern))

  claim if advise(pattern, remaining) is :mend(:reweave(row)) {
    (any thread in 0..pattern.width() {
      loom.crossing(thread, row) != intended.crossing(thread, row)
    })
      and every earlier in 0..row {
        every thread in 0..pattern.width() {
          loom.crossing(thread, earlier) == intended.crossing(thread, earlier)
        }
      }
  }
}
