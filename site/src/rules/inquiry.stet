// Works back from the swatch that the weaver chose, through checks on the loom, to one fix.
import ./catalog { Catalog }
import ./check { Check, Sight, check_between, is_same_setup }
import ./fix { Fix, fix_for, has_one_fix }
import ./lookalikes { is_flaw, looks_like, lookalikes }
import ./loom { Loom }
import ./mistake { Mistake }
import ./pattern { Pattern }

// What she saw when she made a check.
pub data Finding { check: Check, sight: Sight }

pub type Advice = look(Check) | mend(Fix) | nothing_fits

pub fn Finding.fits(self, loom: Loom) -> Bool { @check.sight(loom) == @sight }

// Those of the mistakes that fit all that she has found.
pub fn still_standing(pattern: Pattern, mistakes: [Mistake], findings: [Finding]) -> List<Mistake> {
  require mistakes.all(mistake => mistake.is_possible(pattern))
  require findings.all(finding => finding.check.is_possible(pattern))
  claim never panics
  claim every mistake: Mistake {
    result.has(mistake)
      == (mistakes.has(mistake) and findings.all(finding => finding.fits(mistake.loom(pattern))))
  }

  mistakes.filter(mistake => findings.all(finding => finding.fits(mistake.loom(pattern))))
}

// The mistakes that are still suspected. Only a finding can clear one that weaves the swatch.
pub fn suspects(catalog: Catalog, swatch: Mistake, findings: [Finding]) -> List<Mistake> {
  require swatch.is_possible(catalog.pattern)
  require findings.all(finding => finding.check.is_possible(catalog.pattern))
  claim never panics
  claim result.all(mistake => mistake.is_possible(catalog.pattern))
  claim every mistake: Mistake {
    result.has(mistake)
      == (is_flaw(catalog.pattern, swatch)
        and looks_like(catalog.pattern, mistake, swatch)
        and findings.all(finding => finding.fits(mistake.loom(catalog.pattern))))
  }

  still_standing(catalog.pattern, lookalikes(catalog, swatch), findings)
}

// Why her cloth can't tell the suspects apart.
pub type Doubt = one_cloth | unknown_start

// The `others` weave other cloth, but they have the same fix as the suspects.
pub data Lineup { suspects: List<Mistake>, others: List<Mistake> = [], doubt: Doubt }

// What the checks are to tell apart, once there's no look left to take. The rivals that are
// `standing` fit all that she has seen.
pub fn line_up(catalog: Catalog, standing: [Mistake], findings: [Finding]) -> Lineup {
  require standing.size > 0 and standing.all(rival => rival.is_possible(catalog.pattern))
  require findings.all(finding => finding.check.is_possible(catalog.pattern))
  claim every rival: Mistake {
    standing.has(rival) == (result.suspects.has(rival) or result.others.has(rival))
  }

  claim result.others.is_empty() or has_one_fix(standing, catalog.pattern)

  // Mistakes that weave the cloth that she goes on with are all suspects, if they fit her findings.
  claim every rival in standing {
    if suspects(catalog, standing[0], findings).has(rival) { result.suspects.has(rival) }
  }

  alike = suspects(catalog, standing[0], findings)
  others = standing.filter(rival => not alike.has(rival))
  if not others.is_empty() and not has_one_fix(standing, catalog.pattern) {
    return Lineup { suspects: standing, doubt: :unknown_start }
  }

  Lineup { suspects: standing.filter(rival => alike.has(rival)), others, doubt: :one_cloth }
}

// Says what to do next. A fix is only advised once no check can tell the suspects apart.
pub fn advise(pattern: Pattern, suspects: [Mistake]) -> Advice {
  require suspects.all(mistake => mistake.is_possible(pattern))
  claim (result is :nothing_fits) == suspects.is_empty()
  claim if result is :look(check) { check.is_possible(pattern) }

  // The fix restores the loom, whichever suspect is the true one.
  claim if result is :mend(fix) {
    every mistake in suspects { fix.made_on(mistake.loom(pattern)) == Loom.intended(pattern) }
  }

  claim if result is :mend(fix) {
    every mistake in suspects { fix.is_within(mistake.loom(pattern)) }
  }

  claim if result is :mend(fix) {
    every mistake in suspects { fix.suits_the_cords(mistake.loom(pattern)) }
  }

  // It's the fix for one of them, and not just any that would do.
  claim if result is :mend(fix) {
    any mistake in suspects { fix == fix_for(mistake, pattern) }
  }

  // It isn't advised while any check could still tell two suspects apart.
  claim if result is :mend(_) {
    every a in suspects {
      every b in suspects { is_same_setup(a.loom(pattern), b.loom(pattern)) }
    }
  }

  // She's never sent to the loom for nothing, since any sight clears at least one suspect.
  claim if result is :look(check) {
    any a in suspects {
      any b in suspects { check.sight(a.loom(pattern)) != check.sight(b.loom(pattern)) }
    }
  }

  first = suspects.min_by(mistake => unwoven_from(mistake, pattern)) else return :nothing_fits
  for other in suspects {
    if check_between(first.loom(pattern), other.loom(pattern)) is some(check) {
      return :look(check)
    }
  }

  :mend(fix_for(first, pattern))
}

// Stumbles can't be told apart at the loom, but the fix that goes furthest back undoes any of them.
fn unwoven_from(mistake: Mistake, pattern: Pattern) -> Int {
  require mistake.is_possible(pattern)

  if fix_for(mistake, pattern) is :reweave(row) { row } else { Int.max_value() }
}

// The different sights that a check would give, if one of the suspects is the true mistake.
pub fn expected_sights(pattern: Pattern, suspects: [Mistake], check: Check) -> List<Sight> {
  require suspects.all(mistake => mistake.is_possible(pattern))
  require check.is_possible(pattern)
  claim every mistake in suspects { result.has(check.sight(mistake.loom(pattern))) }

  var sights = List<Sight>()
  for mistake in suspects { sights.push_unique(check.sight(mistake.loom(pattern))) }
  sights
}
