// Sets aside the flaws that would have been there from the first row, if her cloth was fine until
// now.
import ./catalog { Catalog }
import ./lookalikes { first_difference, group_by_cloth, weaves_flaw }
import ./loom { Loom }
import ./mistake { Mistake }
import ./pattern { Pattern }

// The others are slips in setting up the loom.
pub table can_start_midway(mistake: Mistake) -> Bool {
  :broken_heddle(_) or :snapped(_)                  => true
  :slack_frame(_) or :loose_tie(_, _)               => true
  :wrong_step(_, _) or :stumble(_)                  => true
  :wrong_frame(_, _) or :wrong_in_each_repeat(_, _) => false
  :no_heddle(_) or :crossed(_) or :swapped(_)       => false
  :extra_tie(_, _) or :moved_tie(_, _, _)           => false
}

// The candidates whose swatches she's shown, and the rest.
pub data Sifted { shown: List<Mistake>, hidden: List<Mistake> = [] }

// This goes by the cloth, and not by each candidate's own kind. A swatch stands where the first of
// its mistakes does, so it would move if a slip were taken from it.
pub fn sift(catalog: Catalog, candidates: [Mistake], was_fine: Bool) -> Sifted {
  require candidates.all(mistake => mistake.is_possible(catalog.pattern))

  if not was_fine { return Sifted { shown: candidates } }
  var sifted = Sifted { shown: [] }
  for candidate in candidates {
    if could_be_new(catalog, candidate) {
      sifted.shown.push(candidate)
    } else {
      sifted.hidden.push(candidate)
    }
  }

  sifted
}

// A hidden mistake that changes no crossing never had a swatch.
pub fn Sifted.hides_a_swatch(self, catalog: Catalog) -> Bool {
  require @hidden.all(mistake => mistake.is_possible(catalog.pattern))

  not group_by_cloth(catalog, @hidden, 1).is_empty()
}

// Whether something that can start midway weaves this mistake's flaw. A wide warp has thousands of
// slips in its threading, so nearly all of those are settled without weaving them.
fn could_be_new(catalog: Catalog, mistake: Mistake) -> Bool {
  require mistake.is_possible(catalog.pattern)

  pattern = catalog.pattern
  if can_start_midway(mistake) or looks_like_broken_heddle(mistake, pattern) { return true }
  if parts_twins(mistake, pattern) { return false }

  // Listing all of its lookalikes would compare the slips with each other, which is far slower.
  flawed = mistake.loom(pattern)
  (thread, row) = first_difference(pattern, flawed, Loom.intended(pattern)) else return false
  catalog.mistakes.any(
    other => can_start_midway(other) and weaves_flaw(other, pattern, flawed, thread, row)
  )
}

fn looks_like_broken_heddle(mistake: Mistake, pattern: Pattern) -> Bool {
  match mistake {
    :no_heddle(_) => true
    :wrong_frame(_, frame) => not pattern.steps.any(press => pattern.raises(press, frame))
    else => false
  }
}

// Whether a slip moves a thread, and leaves another on that thread's frame. Frames, ties and feet
// treat both alike, so they can't weave its flaw.
fn parts_twins(mistake: Mistake, pattern: Pattern) -> Bool {
  match mistake {
    :wrong_frame(thread, _) | :crossed(thread) | :swapped(thread) =>
      has_twin(thread, pattern.width(), pattern)
    :wrong_in_each_repeat(place, _) => has_twin(place, pattern.threading.size, pattern)
    else => false
  }
}

// Whether another thread before `end` is on the same frame.
fn has_twin(thread: Size, end: Size, pattern: Pattern) -> Bool {
  for other in 0..end {
    if other != thread and pattern.frame_of(other) == pattern.frame_of(thread) { return true }
  }

  false
}
