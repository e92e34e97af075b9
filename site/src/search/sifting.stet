// The switch "My cloth was fine until now", which hides the swatches of flaws that can't start
// midway.
import ../rules/catalog { Catalog }
import ../rules/lookalikes { first_difference, group_by_cloth, is_flaw, looks_like, weaves_flaw }
import ../rules/loom { Loom }
import ../rules/midway { can_start_midway }
import ../rules/mistake { Mistake }
import ../rules/pattern { Pattern }

// Something that can start midway weaves this mistake's cloth.
pub spec fn has_midway_lookalike(pattern: Pattern, mistake: Mistake) -> Bool {
  any other: Mistake {
    can_start_midway(other) and looks_like(pattern, other, mistake)
  }
}

// The candidates whose swatches she's shown, and the rest.
pub data Sifted { shown: List<Mistake>, hidden: List<Mistake> = [] }

// This goes by the cloth, and not by each candidate's own kind. A swatch stands where the first of
// its mistakes does, so it would move if a slip were taken from it.
pub fn sift(catalog: Catalog, candidates: [Mistake], was_fine: Bool) -> Sifted {
  require candidates.all(mistake => mistake.is_possible(catalog.pattern))
  claim if not was_fine { result.shown == candidates and result.hidden.is_empty() }
  claim every mistake: Mistake {
    candidates.has(mistake) == (result.shown.has(mistake) or result.hidden.has(mistake))
  }

  claim every mistake in result.shown {
    if was_fine and is_flaw(catalog.pattern, mistake) {
      has_midway_lookalike(catalog.pattern, mistake)
    }
  }

  claim every mistake in result.hidden {
    if is_flaw(catalog.pattern, mistake) { not has_midway_lookalike(catalog.pattern, mistake) }
  }

  if not was_fine { return Sifted { shown: candidates } }
  var sifted = Sifted { shown: [] }
  for candidate in candidates {
    if could_have_started_midway(catalog, candidate) {
      sifted.shown.push(candidate)
    } else {
      sifted.hidden.push(candidate)
    }
  }

  sifted
}

// A hidden mistake that changes no crossing never had a swatch.
pub fn Sifted.hides_a_swatch(self, catalog: Catalog) -> Bool {
  require @hidden.all(mistake => mistake.is_possible(catalog.pattern))
  claim result == any mistake in @hidden { is_flaw(catalog.pattern, mistake) }

  not group_by_cloth(catalog, @hidden, 1).is_empty()
}

// Whether something that can start midway weaves this mistake's flaw. A wide warp has thousands of
// slips in its threading, so nearly all of those are settled without weaving them.
fn could_have_started_midway(catalog: Catalog, mistake: Mistake) -> Bool {
  require mistake.is_possible(catalog.pattern)
  claim if is_flaw(catalog.pattern, mistake) {
    result == has_midway_lookalike(catalog.pattern, mistake)
  }

  pattern = catalog.pattern
  if can_start_midway(mistake) or looks_like_broken_heddle(mistake, pattern) { return true }
  if parts_twins(mistake, pattern) {
    prove every other: Mistake {
      if is_flaw(pattern, mistake) and can_start_midway(other) {
        not looks_like(pattern, other, mistake)
      }
    } by {
      if is_flaw(pattern, mistake) and can_start_midway(other) {
        parted_twins_are_unlike_midway_flaws(pattern, mistake, other)
      }
    }

    return false
  }

  // Listing all of its lookalikes would compare the slips with each other, which is far slower.
  flawed = mistake.loom(pattern)
  (thread, row) = first_difference(pattern, flawed, Loom.intended(pattern)) else return false
  catalog.mistakes.any(
    other => can_start_midway(other) and weaves_flaw(other, pattern, flawed, thread, row)
  )
}

fn looks_like_broken_heddle(mistake: Mistake, pattern: Pattern) -> Bool {
  require mistake.is_possible(pattern)
  claim if result {
    mistake is :no_heddle(thread) | :wrong_frame(thread, _)
      and looks_like(pattern, :broken_heddle(thread), mistake)
  }

  match mistake {
    :no_heddle(_) => true
    :wrong_frame(_, frame) => not pattern.steps.any(press => pattern.raises(press, frame))
    else => false
  }
}

// Whether a slip moves a thread, and leaves another on that thread's frame. Frames, ties and feet
// treat both alike, so they can't weave its flaw.
fn parts_twins(mistake: Mistake, pattern: Pattern) -> Bool {
  twins_of(mistake, pattern) is not none
}

// The first thread that a slip moves, and another on its frame.
fn twins_of(mistake: Mistake, pattern: Pattern) -> (Size, Size)? {
  (thread, end): (Size, Size) = match mistake {
    :wrong_frame(at, _) | :crossed(at) | :swapped(at) => (at, pattern.width())
    :wrong_in_each_repeat(place, _) => (place, pattern.threading.size)
    else => return none
  }

  for twin in 0..end {
    if twin != thread and pattern.frame_of(twin) == pattern.frame_of(thread) {
      return (thread, twin)
    }
  }

  none
}

spec fn is_on_top(mistake: Mistake, pattern: Pattern, thread: Size, row: Size) -> Bool {
  mistake.loom(pattern).crossing(thread, row) is :thread_on_top(_)
}

spec fn is_spoiled(mistake: Mistake, pattern: Pattern, thread: Size, row: Size) -> Bool {
  mistake.loom(pattern).crossing(thread, row) != Loom.intended(pattern).crossing(thread, row)
}

proof fn parted_twins_are_unlike_midway_flaws(pattern: Pattern, slip: Mistake, other: Mistake) {
  require is_flaw(pattern, slip) and slip.is_possible(pattern) and parts_twins(slip, pattern)
  require not looks_like_broken_heddle(slip, pattern) and can_start_midway(other)
  claim not looks_like(pattern, other, slip)

  if not looks_like(pattern, other, slip) { return }
  (flawed, woven) = (slip.loom(pattern), other.loom(pattern))
  (spoiled, row) = first_difference(pattern, flawed, Loom.intended(pattern)) else return
  (thread, twin) = twins_of(slip, pattern) else return
  prove thread < pattern.width() and twin < pattern.width()
  prove is_spoiled(slip, pattern, thread, row)
  prove woven.crossing(thread, row) == flawed.crossing(thread, row)
  prove woven.crossing(twin, row) == flawed.crossing(twin, row)

  if other is :broken_heddle(at) | :snapped(at) {
    // That takes just one thread out of the weave, but the slip lifts it, or spoils a second.
    prove at == thread
    match slip {
      :wrong_frame(_, frame) => {
        step = pattern.steps.find_where(press => pattern.raises(press, frame)) else return
        prove is_on_top(slip, pattern, thread, step) and not is_on_top(other, pattern, thread, step)
      }
      :wrong_in_each_repeat(_, _) => {
        next = thread + pattern.threading.size
        prove is_spoiled(slip, pattern, next, row) and not is_spoiled(other, pattern, next, row)
      }
      else => {
        prove is_spoiled(slip, pattern, thread + 1, row)
          and not is_spoiled(other, pattern, thread + 1, row)
      }
    }
  } else {
    // The twins still rise together, but in this row the slip lifts only one of them.
    prove woven.threads == Loom.intended(pattern).threads
    prove is_on_top(other, pattern, thread, row) == is_on_top(other, pattern, twin, row)
    prove is_on_top(slip, pattern, thread, row) != is_on_top(slip, pattern, twin, row)
  }
}
