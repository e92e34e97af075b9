// Gathers the mistakes that weave identical cloth, since no swatch can tell them apart.
import ./catalog { Catalog }
import ./loom { Loom }
import ./mistake { Mistake }
import ./pattern { Pattern }

pub spec fn is_same_cloth(pattern: Pattern, a: Loom, b: Loom) -> Bool {
  every thread in 0..pattern.width() {
    every row in 0..pattern.length() { a.crossing(thread, row) == b.crossing(thread, row) }
  }
}

pub spec fn is_flaw(pattern: Pattern, mistake: Mistake) -> Bool {
  opaque

  mistake.is_possible(pattern)
    and not is_same_cloth(pattern, mistake.loom(pattern), Loom.intended(pattern))
}

pub spec fn looks_like(pattern: Pattern, a: Mistake, b: Mistake) -> Bool {
  opaque

  a.is_possible(pattern)
    and b.is_possible(pattern)
    and is_same_cloth(pattern, a.loom(pattern), b.loom(pattern))
}

// The group has just the mistakes that weave the same flaw as its first.
pub spec fn is_whole_group(pattern: Pattern, group: [Mistake]) -> Bool {
  group.size > 0
    and is_flaw(pattern, group[0])
    and every other: Mistake { group.has(other) == looks_like(pattern, other, group[0]) }
}

pub proof fn likeness_passes_on(pattern: Pattern, a: Mistake, b: Mistake) {
  require looks_like(pattern, a, b)
  claim is_flaw(pattern, a) == is_flaw(pattern, b)
  claim every other: Mistake {
    looks_like(pattern, other, a) == looks_like(pattern, other, b)
  }
}

// Finds a thread and a row at which two looms weave differently.
pub fn first_difference(pattern: Pattern, a: Loom, b: Loom) -> (Size, Size)? {
  require a.threads.size == pattern.width() and b.threads.size == pattern.width()
  claim (result is none) == is_same_cloth(pattern, a, b)
  claim if result is some((thread, row)) {
    thread < pattern.width()
      and row < pattern.length()
      and a.crossing(thread, row) != b.crossing(thread, row)
  }

  length = pattern.length()
  for thread in 0..pattern.width() {
    for row in 0..length {
      if a.crossing(thread, row) != b.crossing(thread, row) { return (thread, row) }
    }
  }

  none
}

// Lists the mistakes that weave the same flaw as `model`. A mistake that leaves no flaw has none.
pub fn lookalikes(catalog: Catalog, model: Mistake) -> List<Mistake> {
  require model.is_possible(catalog.pattern)
  claim never panics
  claim every other: Mistake {
    result.has(other)
      == (is_flaw(catalog.pattern, model) and looks_like(catalog.pattern, other, model))
  }

  claim result.is_empty() or is_whole_group(catalog.pattern, result) by {
    if not result.is_empty() { likeness_passes_on(catalog.pattern, result[0], model) }
  }

  claim result.has(model) == is_flaw(catalog.pattern, model)

  pattern = catalog.pattern
  flawed = model.loom(pattern)
  (thread, row) = first_difference(pattern, flawed, Loom.intended(pattern)) else return []

  // A wide warp has thousands of mistakes, so only those that reach one spot of the flaw are woven.
  found = catalog.mistakes.filter(other => weaves_flaw(other, pattern, flawed, thread, row))
  prove is_flaw(pattern, model)
  prove every other in found { looks_like(pattern, other, model) }
  prove every other in catalog.mistakes {
    if looks_like(pattern, other, model) { found.has(other) }
  }

  found
}

pub fn weaves_flaw(
  mistake: Mistake,
  pattern: Pattern,
  flawed: Loom,
  thread: Size,
  row: Size,
) -> Bool {
  proved require mistake.is_possible(pattern) and flawed.threads.size == pattern.width()
  proved require thread < pattern.width() and row < pattern.length()
  proved require flawed.crossing(thread, row) != Loom.intended(pattern).crossing(thread, row)
  claim result == is_same_cloth(pattern, mistake.loom(pattern), flawed)

  if not may_reach(mistake, pattern, thread, row) { return false }
  loom = mistake.loom(pattern)

  // Most mistakes that get this far differ somewhere on the flaw's own thread.
  for other_row in 0..pattern.length() {
    if loom.crossing(thread, other_row) != flawed.crossing(thread, other_row) { return false }
  }

  loom == flawed or first_difference(pattern, loom, flawed) is none
}

// A quick test, which is only false if the mistake leaves this crossing as it should be.
pub fn may_reach(mistake: Mistake, pattern: Pattern, thread: Size, row: Size) -> Bool {
  require mistake.is_possible(pattern) and thread < pattern.width()
  claim result
    or mistake.loom(pattern).crossing(thread, row) == Loom.intended(pattern).crossing(thread, row)

  (its_frame, press) = (pattern.frame_of(thread), pattern.press_of(row))
  match mistake {
    :wrong_frame(at, _) | :no_heddle(at) | :broken_heddle(at) | :snapped(at) => at == thread
    :crossed(at) | :swapped(at) => at == thread or at + 1 == thread
    :wrong_in_each_repeat(place, _) => place == thread % pattern.threading.size
    :slack_frame(frame) => frame == its_frame
    :lost_tie(pedal, frame) | :extra_tie(pedal, frame) => press.has(pedal) and frame == its_frame
    :moved_tie(pedal, from, to) => press.has(pedal) and (from == its_frame or to == its_frame)
    :habit(step, _) => step == pattern.step_of(row)
    :misstep(misstep) => if misstep.kind is :pressed(_) {
      misstep.row == row
    } else {
      misstep.row <= row
    }
  }
}

// Makes a group of lookalikes for each flaw that the candidates weave, in their order, and stops at
// `limit` groups. A group has all of its lookalikes, even those that weren't candidates.
pub fn group_by_cloth(catalog: Catalog, candidates: [Mistake], limit: Size) -> List<List<Mistake>> {
  require candidates.all(mistake => mistake.is_possible(catalog.pattern))
  claim every group in result { is_whole_group(catalog.pattern, group) }

  // No flaw is shown twice, and none is left out while there's room for it.
  claim are_all_unlike(catalog.pattern, result)
  claim result.size == limit or has_every_flaw(catalog.pattern, result, candidates)

  // Each group is there for one of the candidates.
  claim every group in result { candidates.any(candidate => group.has(candidate)) }

  var groups = List<List<Mistake>>()
  for candidate in candidates {
    invariant every group in groups { is_whole_group(catalog.pattern, group) }

    if groups.size == limit { break }
    if groups.any(group => group.has(candidate)) { continue }
    group = lookalikes(catalog, candidate)
    if group.is_empty() { continue }

    // An earlier group that looked like this one would have had the candidate in it.
    prove every earlier in groups { not looks_like(catalog.pattern, group[0], earlier[0]) } by {
      if looks_like(catalog.pattern, group[0], earlier[0]) {
        likeness_passes_on(catalog.pattern, group[0], earlier[0])
      }
    }

    groups.push(group)
  }

  groups
}

spec fn are_all_unlike(pattern: Pattern, groups: [List<Mistake>]) -> Bool {
  every later in 0..groups.size {
    every earlier in 0..later {
      not looks_like(pattern, groups[later][0], groups[earlier][0])
    }
  }
}

spec fn has_every_flaw(pattern: Pattern, groups: [List<Mistake>], candidates: [Mistake]) -> Bool {
  every candidate in candidates {
    if is_flaw(pattern, candidate) { groups.any(group => group.has(candidate)) }
  }
}
