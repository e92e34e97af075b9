// Works back from the swatch that the weaver chose, through checks on the loom, to one fix.
import ../rules/catalog { Catalog }
import ../rules/check { Check, Sight, check_between, is_same_setup }
import ../rules/fix { Fix, fix_for, has_one_fix }
import ../rules/lookalikes { is_flaw, lookalikes, looks_like }
import ../rules/loom { Loom }
import ../rules/mistake { Mistake }
import ../rules/pattern { Pattern }

// What she saw when she made a check.
pub data Finding { check: Check, sight: Sight }

pub type Advice = look(Check) | mend(Fix) | nothing_fits

pub fn Finding.fits(self, loom: Loom) -> Bool { @check.sight(loom) == @sight }

// Those of the mistakes that fit all that she has found.
pub fn still_standing(pattern: Pattern, mistakes: [Mistake], findings: [Finding]) -> List<Mistake> {
  require mistakes.all(mistake => mistake.is_possible(pattern))
  require findings.all(finding => finding.check.is_possible(pattern))
  claim never panics
  claim every mistake: Mistake {
    result.has(mistake)
      == (mistakes.has(mistake) and findings.all(finding => finding.fits(mistake.loom(pattern))))
  }

  mistakes.filter(mistake => findings.all(finding => finding.fits(mistake.loom(pattern))))
}

// The mistakes that are still suspected. Only a finding can clear one that weaves the swatch.
pub fn suspects(catalog: Catalog, swatch: Mistake, findings: [Finding]) -> List<Mistake> {
  require swatch.is_possible(catalog.pattern)
  require findings.all(finding => finding.check.is_possible(catalog.pattern))
  claim never panics
  claim result.all(mistake => mistake.is_possible(catalog.pattern))
  claim every mistake: Mistake {
    result.has(mistake)
      == (is_flaw(catalog.pattern, swatch)
        and looks_like(catalog.pattern, mistake, swatch)
        and findings.all(finding => finding.fits(mistake.loom(catalog.pattern))))
  }

  still_standing(catalog.pattern, lookalikes(catalog, swatch), findings)
}

// The row that she'd be told to unweave, once only missteps with one fix are left.
pub fn row_to_unweave(pattern: Pattern, standing: [Mistake]) -> Size? {
  require standing.size > 0 and standing.all(rival => rival.is_possible(pattern))

  if standing.any(rival => rival is not :misstep(_)) { return none }
  if fix_for(standing[0], pattern) is :reweave(row) { row } else { none }
}

// A fault that has only just come about may have spoiled one row so far, as a misstep does.
pub spec fn would_weave_row(fault: Mistake, misstep: Mistake, row: Size, pattern: Pattern) -> Bool {
  fault is :lost_tie(_, _) | :slack_frame(_)
    and fault.is_possible(pattern)
    and every thread in 0..pattern.width() {
      fault.loom(pattern).crossing(thread, row) == misstep.loom(pattern).crossing(thread, row)
    }
}

// The lost ties and slack frames that would weave the marked row just as one of the missteps does.
pub fn faults_like(catalog: Catalog, standing: [Mistake]) -> List<Mistake> {
  require standing.size > 0 and standing.all(rival => rival.is_possible(catalog.pattern))

  row = row_to_unweave(catalog.pattern, standing) else return []
  faults_weaving(row, standing, catalog)
}

fn faults_weaving(row: Size, missteps: [Mistake], catalog: Catalog) -> List<Mistake> {
  require missteps.size > 0 and missteps.all(misstep => misstep.is_possible(catalog.pattern))
  claim every fault: Mistake {
    result.has(fault)
      == any misstep in missteps { would_weave_row(fault, misstep, row, catalog.pattern) }
  }

  pattern = catalog.pattern
  looms = List.filled_by(missteps.size, at => missteps[at].loom(pattern))
  catalog.mistakes.filter(fault => weaves_row_like_any(fault, looms, row, pattern))
}

fn weaves_row_like_any(fault: Mistake, looms: [Loom], row: Size, pattern: Pattern) -> Bool {
  if fault is not :lost_tie(_, _) | :slack_frame(_) { return false }
  loom = fault.loom(pattern)
  looms.any(other => loom.is_alike_in_row(other, row))
}

// The rivals that are left after her latest finding. If it shows one of the faults that would weave
// the marked row, that takes the place of the missteps.
pub fn left_standing(catalog: Catalog, standing: [Mistake], findings: [Finding]) -> List<Mistake> {
  require standing.size > 0 and standing.all(rival => rival.is_possible(catalog.pattern))
  require findings.all(finding => finding.check.is_possible(catalog.pattern))

  left = still_standing(catalog.pattern, standing, findings)
  if not left.is_empty() { return left }
  still_standing(catalog.pattern, faults_like(catalog, standing), findings)
}

// Why her cloth can't tell the suspects apart.
pub type Doubt = one_cloth | lasting | one_row

// Checks are asked for until they can't tell the `suspects` apart. At one she may see what any of
// the `possible` mistakes would show. Those that aren't suspects have the same fix.
pub data Lineup { suspects: List<Mistake>, possible: List<Mistake>, doubt: Doubt }

// What the checks are to tell apart, once there's no look left to take. The rivals that are
// `standing` fit all that she has seen.
pub fn line_up(catalog: Catalog, standing: [Mistake], findings: [Finding]) -> Lineup {
  require standing.size > 0 and standing.all(rival => rival.is_possible(catalog.pattern))
  require findings.all(finding => finding.check.is_possible(catalog.pattern))

  spec unchecked = still_standing(catalog.pattern, faults_like(catalog, standing), findings)

  claim every rival: Mistake {
    result.possible.has(rival) == (standing.has(rival) or unchecked.has(rival))
  }

  claim every suspect in result.suspects { result.possible.has(suspect) }
  claim (every rival in result.possible { result.suspects.has(rival) })
    or (unchecked.is_empty() and has_one_fix(standing, catalog.pattern))

  // Mistakes that weave the cloth that she goes on with are all suspects, if they fit her findings.
  claim every rival in standing {
    if suspects(catalog, standing[0], findings).has(rival) { result.suspects.has(rival) }
  }

  faults = still_standing(catalog.pattern, faults_like(catalog, standing), findings)
  possible = standing + faults
  if not faults.is_empty() {
    return Lineup { suspects: possible, possible, doubt: :one_row }
  }

  group = suspects(catalog, standing[0], findings)
  alike = standing.filter(rival => group.has(rival))
  if standing.all(rival => group.has(rival)) or has_one_fix(standing, catalog.pattern) {
    return Lineup { suspects: alike, possible, doubt: :one_cloth }
  }

  Lineup { suspects: possible, possible, doubt: :lasting }
}

// Says what to do next. A fix is only advised once no check can tell the suspects apart.
pub fn advise(pattern: Pattern, suspects: [Mistake]) -> Advice {
  require suspects.all(mistake => mistake.is_possible(pattern))
  claim (result is :nothing_fits) == suspects.is_empty()
  claim if result is :look(check) { check.is_possible(pattern) }

  // The fix restores the loom, whichever suspect is the true one.
  claim if result is :mend(fix) {
    every mistake in suspects { fix.made_on(mistake.loom(pattern)) == Loom.intended(pattern) }
  }

  claim if result is :mend(fix) {
    every mistake in suspects { fix.is_within(mistake.loom(pattern)) }
  }

  claim if result is :mend(fix) {
    every mistake in suspects { fix.suits_the_cords(mistake.loom(pattern)) }
  }

  // It's the fix for one of them, and not just any that would do.
  claim if result is :mend(fix) {
    any mistake in suspects { fix == fix_for(mistake, pattern) }
  }

  // It isn't advised while any check could still tell two suspects apart.
  claim if result is :mend(_) {
    every a in suspects {
      every b in suspects { is_same_setup(a.loom(pattern), b.loom(pattern)) }
    }
  }

  // She's never sent to the loom for nothing, since any sight clears at least one suspect.
  claim if result is :look(check) {
    any a in suspects {
      any b in suspects { check.sight(a.loom(pattern)) != check.sight(b.loom(pattern)) }
    }
  }

  first = suspects.min_by(mistake => unwoven_from(mistake, pattern)) else return :nothing_fits
  for other in suspects {
    if check_between(first.loom(pattern), other.loom(pattern)) is some(check) {
      return :look(check)
    }
  }

  :mend(fix_for(first, pattern))
}

// Missteps can't be told apart at the loom, but the fix that goes furthest back undoes any of them.
fn unwoven_from(mistake: Mistake, pattern: Pattern) -> Int {
  require mistake.is_possible(pattern)

  if fix_for(mistake, pattern) is :reweave(row) { row } else { Int.max_value() }
}

// The different sights that a check would give, if one of the suspects is the true mistake.
pub fn expected_sights(pattern: Pattern, suspects: [Mistake], check: Check) -> List<Sight> {
  require suspects.all(mistake => mistake.is_possible(pattern))
  require check.is_possible(pattern)
  claim every mistake in suspects { result.has(check.sight(mistake.loom(pattern))) }

  var sights = List<Sight>()
  for mistake in suspects { sights.push_unique(check.sight(mistake.loom(pattern))) }
  sights
}
