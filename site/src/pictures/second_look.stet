// Proves that the looks fit in between the swatch and the fix, as the finder's screens take them.
import ../rules/catalog { Catalog }
import ../rules/fix { fix_for }
import ../rules/inquiry { Finding, advise, expected_sights, still_standing, suspects }
import ../rules/lookalikes { likeness_passes_on, looks_like }
import ../rules/loom { Loom }
import ../rules/mistake { Mistake }
import ../rules/pattern { Pattern }
import ../rules/symptom { Spot, Symptom }
import ./framing { Zoom }
import ./look { Look }
import ./patch { Patch }
import ./rivals {
  are_whole_cloths, choices_at, has_same_picture, next_look, one_cloth_has_one_picture,
  rivals_of, shows_flaw,
}

// Her cloth is sound before the row at `start`, and woven with her mistake from there on.
spec data Hers { truth: Mistake, start: Size }

// A misstep has a row of its own, and a slip in setting up is there from the first.
spec fn Hers.is_possible(self, pattern: Pattern) -> Bool {
  @truth.is_possible(pattern) and (@start == 0
    or @truth is :broken_heddle(_) | :snapped(_) | :slack_frame(_) | :loose_tie(_, _)
    or @truth is :wrong_step(_, _))
}

// Whether the picture that's drawn from a mistake is like her cloth.
spec fn Hers.is_like(self, pictured: Mistake, look: Look, pattern: Pattern) -> Bool {
  every spot: Spot {
    if look.patch.has(spot) {
      look.depth.seen(pictured.loom(pattern), spot) == look.depth.seen(
        if spot.row < @start { Loom.intended(pattern) } else { @truth.loom(pattern) },
        spot,
      )
    }
  }
}

// Whatever row her flaw began in, a swatch that's like her cloth keeps her mistake, and any look
// that follows draws her mistake just as her cloth has it.
pub proof fn good_cloth_never_clears_her_mistake(
  catalog: Catalog,
  truth: Mistake,
  start: Size,
  symptom: Symptom,
  swatch: Mistake,
  seen: Look,
  rivals: [Mistake],
  zoom: Zoom,
) {
  spec (pattern, hers) = (catalog.pattern, Hers { truth, start })

  require hers.is_possible(pattern) and symptom.describes(truth, pattern)
  require shows_flaw(seen, pattern, swatch) and hers.is_like(swatch, seen, pattern)
  require rivals.has(truth) and rivals.all(rival => rival.is_possible(pattern))

  claim rivals_of(catalog, symptom, swatch, seen).has(truth)
  claim if next_look(pattern, rivals, seen.spot, zoom) is some(look) {
    hers.is_like(truth, look, pattern)
  }
}

// One of the pictures is like her cloth. Whichever she takes that is, her mistake is kept, and no
// mistake is parted from one that weaves the same cloth.
pub proof fn a_look_keeps_her_mistake(
  pattern: Pattern,
  truth: Mistake,
  rivals: [Mistake],
  look: Look,
) {
  require are_whole_cloths(pattern, rivals) and rivals.has(truth) and look.patch.is_within(pattern)

  spec choices = choices_at(look, rivals, pattern)

  claim any choice in choices { has_same_picture(look, pattern, truth, choice[0]) }
  claim every choice in choices {
    choice.has(truth) == has_same_picture(look, pattern, truth, choice[0])
  }

  claim every choice in choices { are_whole_cloths(pattern, choice) } by {
    prove every rival in choice {
      every other: Mistake {
        if looks_like(pattern, other, rival) { choice.has(other) }
      }
    } by {
      if looks_like(pattern, other, rival) {
        one_cloth_has_one_picture(look, pattern, other, rival)
      }
    }
  }
}

// Once there's no look left, what she sees at a check is one of the choices, and a fix that's
// advised restores her loom, even if the search has gone on with another cloth.
pub proof fn the_last_look_leads_to_her_fix(
  catalog: Catalog,
  truth: Mistake,
  rivals: [Mistake],
  flaw: Spot,
  zoom: Zoom,
  findings: [Finding],
) {
  spec pattern = catalog.pattern

  require are_whole_cloths(pattern, rivals) and rivals.has(truth) and truth.is_possible(pattern)
  require Patch.whole(pattern).has(flaw) and next_look(pattern, rivals, flaw, zoom) is none
  require findings.all(finding => finding.check.is_possible(pattern))
  require findings.all(finding => finding.fits(truth.loom(pattern)))

  spec standing = still_standing(pattern, rivals, findings)
  spec remaining = suspects(catalog, standing[0], findings)

  claim standing.has(truth)
  claim match advise(pattern, remaining) {
    :look(check) => expected_sights(pattern, standing, check).has(check.sight(truth.loom(pattern)))
    :mend(fix) => fix.made_on(truth.loom(pattern)) == Loom.intended(pattern)
      and fix.suits_the_cords(truth.loom(pattern))
    :nothing_fits => false
  }

  prove every suspect in remaining { rivals.has(suspect) }
  if every rival in rivals { looks_like(pattern, rival, rivals[0]) } {
    likeness_passes_on(pattern, standing[0], rivals[0])
    prove remaining.has(truth)
  } else {
    prove if advise(pattern, remaining) is :mend(fix) { fix == fix_for(truth, pattern) }
  }
}
