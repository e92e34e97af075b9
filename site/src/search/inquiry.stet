// Works back through checks on the loom to one fix, once her cloth has no more to tell.
//
// The rivals are the mistakes that fit all that she has seen. A fault is a lost tie or a slack
// frame, which isn't a rival of a misstep, but may have spoiled one row so far, as a misstep does.
// The suspects are those of both that the checks have to tell apart.
import ../rules/catalog { Catalog }
import ../rules/check { Check, Sight, check_between, is_same_setup }
import ../rules/fix { Fix, fix_for, has_one_fix }
import ../rules/lookalikes { is_flaw, lookalikes, looks_like }
import ../rules/loom { Loom }
import ../rules/mistake { Mistake }
import ../rules/pattern { Pattern }

// What she saw when she made a check.
pub data Finding { check: Check, sight: Sight }

pub fn Finding.fits(self, loom: Loom) -> Bool { @check.sight(loom) == @sight }

// What she's told at the loom.
pub data Lineup { suspects: List<Mistake>, doubt: Doubt, advice: Advice }

// Why her cloth can't tell the suspects apart.
pub type Doubt =
  | one_row    // A lost tie or a slack frame would weave the marked row as her misstep does.
  | one_cloth  // They weave identical cloth.
  | lasting    // Their cloths differ, but only in rows where a lasting one may not have started.

pub type Advice =
  | check(Check, outcomes: List<Outcome>)
  | mend(Fix, also_undone: List<Mistake>)  // These rivals aren't suspects, but have the same fix.
  | nothing_fits

// Something that she may see at a check, and the mistakes that would show it.
pub data Outcome { sight: Sight, causes: List<Mistake> }

// Whether the mistake is anywhere in the lineup.
spec fn Lineup.has(self, mistake: Mistake) -> Bool {
  @suspects.has(mistake) or match @advice {
    :check(_, outcomes) => outcomes.any(outcome => outcome.causes.has(mistake))
    :mend(_, also_undone) => also_undone.has(mistake)
    :nothing_fits => false
  }
}

// Says what to do next, once there's no look left to take.
pub fn line_up(catalog: Catalog, rivals: [Mistake], findings: [Finding]) -> Lineup {
  require rivals.size > 0 and rivals.all(rival => rival.is_possible(catalog.pattern))
  require findings.all(finding => finding.check.is_possible(catalog.pattern))

  spec unchecked = faults_left(catalog, rivals, findings)

  claim every mistake: Mistake {
    if result.advice is not :nothing_fits {
      result.has(mistake) == (rivals.has(mistake) or unchecked.has(mistake))
    }
  }

  claim every suspect in result.suspects { rivals.has(suspect) or unchecked.has(suspect) }
  claim (every rival in rivals { result.suspects.has(rival) })
    or (unchecked.is_empty() and has_one_fix(rivals, catalog.pattern))

  claim every fault in unchecked { result.suspects.has(fault) }

  // The rivals that weave the cloth that she goes on with are all suspects.
  claim every rival in rivals {
    if is_flaw(catalog.pattern, rivals[0]) and looks_like(catalog.pattern, rival, rivals[0]) {
      result.suspects.has(rival)
    }
  }

  faults = faults_left(catalog, rivals, findings)
  (suspects, doubt) = suspects_among(catalog, rivals, faults)

  // Until it's cleared, a fault may be hers just as a rival may.
  Lineup { suspects, doubt, advice: advise(catalog.pattern, suspects, rivals + faults) }
}

fn suspects_among(
  catalog: Catalog,
  rivals: [Mistake],
  faults: [Mistake],
) -> (List<Mistake>, Doubt) {
  require rivals.size > 0 and rivals.all(rival => rival.is_possible(catalog.pattern))

  // The faults come first. The missteps that they're like have one fix, so the next case would send
  // her to weave again on a loom that she hasn't checked.
  if not faults.is_empty() { return (rivals + faults, :one_row) }

  // If the rivals are settled, those that weave other cloth have the same fix, and need no check.
  group = lookalikes(catalog, rivals[0])
  if rivals.all(rival => group.has(rival)) or has_one_fix(rivals, catalog.pattern) {
    return (rivals.filter(rival => group.has(rival)), :one_cloth)
  }

  // Rivals that aren't settled only come to the loom if one of them is lasting.
  (rivals, :lasting)
}

// A fix is only advised once no check can tell the suspects apart. Any of the `rivals` may be hers,
// so the advice names those that aren't suspects too.
fn advise(pattern: Pattern, suspects: [Mistake], rivals: [Mistake]) -> Advice {
  require suspects.all(mistake => mistake.is_possible(pattern))
  require rivals.all(rival => rival.is_possible(pattern))
  claim (result is :nothing_fits) == suspects.is_empty()
  claim if result is :check(check, _) { check.is_possible(pattern) }
  claim if result is :check(check, outcomes) { are_outcomes(outcomes, check, rivals, pattern) }
  claim if result is :mend(_, also_undone) {
    every mistake: Mistake {
      also_undone.has(mistake) == (rivals.has(mistake) and not suspects.has(mistake))
    }
  }

  // The fix restores the loom, whichever suspect is the true one.
  claim if result is :mend(fix, _) {
    every mistake in suspects { fix.made_on(mistake.loom(pattern)) == Loom.intended(pattern) }
  }

  claim if result is :mend(fix, _) {
    every mistake in suspects { fix.is_within(mistake.loom(pattern)) }
  }

  claim if result is :mend(fix, _) {
    every mistake in suspects { fix.suits_the_cords(mistake.loom(pattern)) }
  }

  // It's the fix for one of them, and not just any that would do.
  claim if result is :mend(fix, _) {
    any mistake in suspects { fix == fix_for(mistake, pattern) }
  }

  // It isn't advised while any check could still tell two suspects apart.
  claim if result is :mend(_, _) {
    every a in suspects {
      every b in suspects { is_same_setup(a.loom(pattern), b.loom(pattern)) }
    }
  }

  // She's never sent to the loom for nothing, since any sight clears at least one suspect.
  claim if result is :check(check, _) {
    any a in suspects {
      any b in suspects { check.sight(a.loom(pattern)) != check.sight(b.loom(pattern)) }
    }
  }

  first = suspects.min_by(mistake => unwoven_from(mistake, pattern)) else return :nothing_fits
  for other in suspects {
    if check_between(first.loom(pattern), other.loom(pattern)) is some(check) {
      return :check(check, outcomes_of(check, rivals, pattern))
    }
  }

  :mend(fix_for(first, pattern), rivals.filter(rival => not suspects.has(rival)))
}

// Missteps can't be told apart at the loom, but the fix that goes furthest back undoes any of them.
fn unwoven_from(mistake: Mistake, pattern: Pattern) -> Int {
  require mistake.is_possible(pattern)

  if fix_for(mistake, pattern) is :reweave(row) { row } else { Int.max_value() }
}

// Each rival's sight is one of the outcomes, and each outcome has just the rivals that would show
// it.
spec fn are_outcomes(
  outcomes: [Outcome],
  check: Check,
  rivals: [Mistake],
  pattern: Pattern,
) -> Bool {
  (every rival in rivals {
    any outcome in outcomes { outcome.sight == check.sight(rival.loom(pattern)) }
  })
    and every outcome in outcomes {
      every mistake: Mistake {
        outcome.causes.has(mistake)
          == (rivals.has(mistake) and check.sight(mistake.loom(pattern)) == outcome.sight)
      }
    }
}

// The different sights that a check would give, in the order of the rivals.
fn outcomes_of(check: Check, rivals: [Mistake], pattern: Pattern) -> List<Outcome> {
  require rivals.all(rival => rival.is_possible(pattern)) and check.is_possible(pattern)
  claim are_outcomes(result, check, rivals, pattern)

  var outcomes = List<Outcome>()
  for rival in rivals {
    sight = check.sight(rival.loom(pattern))
    if outcomes.any(outcome => outcome.sight == sight) { continue }
    causes = those_that_fit(pattern, rivals, [Finding { check, sight }])
    outcomes.push(Outcome { sight, causes })
  }

  outcomes
}

// If her latest finding shows one of the faults that would weave the marked row, that takes the
// place of the missteps.
pub fn rivals_after_check(
  catalog: Catalog,
  rivals: [Mistake],
  findings: [Finding],
) -> List<Mistake> {
  require rivals.size > 0 and rivals.all(rival => rival.is_possible(catalog.pattern))
  require findings.all(finding => finding.check.is_possible(catalog.pattern))

  left = those_that_fit(catalog.pattern, rivals, findings)
  if left.is_empty() { faults_left(catalog, rivals, findings) } else { left }
}

// Those of the mistakes that fit all that she has found.
fn those_that_fit(pattern: Pattern, mistakes: [Mistake], findings: [Finding]) -> List<Mistake> {
  require mistakes.all(mistake => mistake.is_possible(pattern))
  require findings.all(finding => finding.check.is_possible(pattern))
  claim never panics
  claim every mistake: Mistake {
    result.has(mistake)
      == (mistakes.has(mistake) and findings.all(finding => finding.fits(mistake.loom(pattern))))
  }

  mistakes.filter(mistake => findings.all(finding => finding.fits(mistake.loom(pattern))))
}

// The row that she'd be told to unweave, once only missteps with one fix are left.
pub fn row_to_unweave(pattern: Pattern, rivals: [Mistake]) -> Size? {
  require rivals.size > 0 and rivals.all(rival => rival.is_possible(pattern))

  if rivals.any(rival => rival is not :misstep(_)) { return none }
  if fix_for(rivals[0], pattern) is :reweave(row) { row } else { none }
}

pub spec fn would_weave_row(fault: Mistake, misstep: Mistake, row: Size, pattern: Pattern) -> Bool {
  fault is :lost_tie(_, _) | :slack_frame(_)
    and fault.is_possible(pattern)
    and every thread in 0..pattern.width() {
      fault.loom(pattern).crossing(thread, row) == misstep.loom(pattern).crossing(thread, row)
    }
}

// The faults that would weave the marked row just as one of the missteps does.
pub fn faults_like_marked_row(catalog: Catalog, rivals: [Mistake]) -> List<Mistake> {
  require rivals.size > 0 and rivals.all(rival => rival.is_possible(catalog.pattern))

  row = row_to_unweave(catalog.pattern, rivals) else return []
  faults_weaving(row, rivals, catalog)
}

// The faults like the marked row that no finding has cleared.
fn faults_left(catalog: Catalog, rivals: [Mistake], findings: [Finding]) -> List<Mistake> {
  those_that_fit(catalog.pattern, faults_like_marked_row(catalog, rivals), findings)
}

fn faults_weaving(row: Size, missteps: [Mistake], catalog: Catalog) -> List<Mistake> {
  require missteps.size > 0 and missteps.all(misstep => misstep.is_possible(catalog.pattern))
  claim every fault: Mistake {
    result.has(fault)
      == any misstep in missteps { would_weave_row(fault, misstep, row, catalog.pattern) }
  }

  pattern = catalog.pattern
  looms = List.filled_by(missteps.size, at => missteps[at].loom(pattern))
  catalog.mistakes.filter(fault => weaves_row_like_any(fault, looms, row, pattern))
}

fn weaves_row_like_any(fault: Mistake, looms: [Loom], row: Size, pattern: Pattern) -> Bool {
  if fault is not :lost_tie(_, _) | :slack_frame(_) { return false }
  loom = fault.loom(pattern)
  looms.any(other => loom.is_alike_in_row(other, row))
}
