// What the weaver can make out when she holds one picture against her cloth.
import ../pictures/framing { Zoom, changes, patch_for }
import ../pictures/patch { Patch }
import ../rules/lookalikes { looks_like }
import ../rules/loom { Crossing, Loom }
import ../rules/mistake { Mistake }
import ../rules/pattern { Pattern }
import ../rules/symptom { Spot }

// A thread that's under the weft hardly shows, so its color only counts if nothing else differs.
pub type Depth = face | beneath

pub fn Depth.seen(self, loom: Loom, spot: Spot) -> Crossing? {
  require spot.thread < loom.threads.size
  claim never panics

  crossing = loom.crossing(spot.thread, spot.row)
  if self == :face and crossing is :weft_on_top(_) { none } else { crossing }
}

// A patch of cloth, and the crossing in it that she's to look at.
pub data Look { patch: Patch, spot: Spot, depth: Depth } where patch.has(spot)

// Whether two looms give the same picture.
pub fn Look.is_alike(self, a: Loom, b: Loom) -> Bool {
  require @patch.threads.end <= min(a.threads.size, b.threads.size)
  claim never panics
  claim result == every spot: Spot {
    if @patch.has(spot) { @depth.seen(a, spot) == @depth.seen(b, spot) }
  }

  for thread in @patch.threads.start..@patch.threads.end {
    for row in @patch.rows.start..@patch.rows.end {
      spot = Spot { thread, row }
      if @depth.seen(a, spot) != @depth.seen(b, spot) { return false }
    }
  }

  true
}

pub spec fn has_same_picture(look: Look, pattern: Pattern, a: Mistake, b: Mistake) -> Bool {
  opaque

  a.is_possible(pattern)
    and b.is_possible(pattern)
    and look.patch.is_within(pattern)
    and every spot: Spot {
      if look.patch.has(spot) {
        look.depth.seen(a.loom(pattern), spot) == look.depth.seen(b.loom(pattern), spot)
      }
    }
}

pub proof fn one_cloth_has_one_picture(look: Look, pattern: Pattern, a: Mistake, b: Mistake) {
  require look.patch.is_within(pattern) and looks_like(pattern, a, b)
  claim has_same_picture(look, pattern, a, b)
  claim every other: Mistake {
    has_same_picture(look, pattern, a, other) == has_same_picture(look, pattern, b, other)
  }
}

pub fn shows_flaw(look: Look, pattern: Pattern, swatch: Mistake) -> Bool {
  swatch.is_possible(pattern)
    and look.patch.is_within(pattern)
    and shows_flaw_at(look.spot, look.depth, pattern, swatch)
}

pub fn shows_flaw_at(spot: Spot, depth: Depth, pattern: Pattern, mistake: Mistake) -> Bool {
  require mistake.is_possible(pattern) and spot.thread < pattern.width()
  claim never panics

  depth.seen(mistake.loom(pattern), spot) != depth.seen(Loom.intended(pattern), spot)
}

// Holds a patch of one cloth against the rows of another from `start` on, over the same threads,
// and counts the rows that are alike before the first that isn't.
pub fn Look.rows_alike(self, held: Loom, cloth: Loom, start: Size) -> Size {
  require @patch.threads.end <= min(held.threads.size, cloth.threads.size)
  claim result <= @patch.rows.size()
  claim every spot: Spot {
    if @patch.has(spot) and spot.row < @patch.rows.start + result {
      @is_alike_at(spot, held, cloth, start)
    }
  }

  claim result == @patch.rows.size() or any thread in @patch.threads.start..@patch.threads.end {
    not @is_alike_at(Spot { thread, row: @patch.rows.start + result }, held, cloth, start)
  }

  for row in @patch.rows.start..@patch.rows.end {
    for thread in @patch.threads.start..@patch.threads.end {
      if not @is_alike_at(Spot { thread, row }, held, cloth, start) {
        return row - @patch.rows.start
      }
    }
  }

  @patch.rows.size()
}

fn Look.is_alike_at(self, spot: Spot, held: Loom, cloth: Loom, start: Size) -> Bool {
  under_it = Spot { ..spot, row: spot.row - @patch.rows.start + start }
  @depth.seen(held, spot) == @depth.seen(cloth, under_it)
}

// The patch that a swatch shows. Its spot is her flaw, from which a second look is counted.
pub fn look_at_swatch(swatch: Mistake, pattern: Pattern, pointed: Spot, zoom: Zoom) -> Look {
  patch = patch_for(swatch, pattern, pointed, zoom)

  // After a misstep all the later rows may be out of step, but she sees a flaw in the first.
  flaw = changes(swatch, pattern, patch).min_by(change => {
    (if swatch is :misstep(_) { change.row } else { 0 }, change.distance_to(pointed))
  })

  if flaw is some(spot) { return Look { patch, spot, depth: :face } }
  looms = [swatch.loom(pattern), Loom.intended(pattern)]
  spot = nearest_difference(pattern, looms, :beneath, patch, pointed)
    else panic("a swatch has no flaw in it")
  Look { patch, spot, depth: :beneath }
}

pub fn differ_at(looms: [Loom], depth: Depth, spot: Spot) -> Bool {
  require looms.size > 0 and looms.all(loom => spot.thread < loom.threads.size)
  claim never panics
  claim result
    == any at in 0..looms.size { depth.seen(looms[at], spot) != depth.seen(looms[0], spot) }

  first = depth.seen(looms[0], spot)
  looms[1..].any(loom => depth.seen(loom, spot) != first)
}

// The nearest crossing of the patch that isn't the same on all the looms. Of several, it's one in
// the earliest row, since she may not have woven a later one yet.
pub fn nearest_difference(
  pattern: Pattern,
  looms: [Loom],
  depth: Depth,
  patch: Patch,
  from: Spot,
) -> Spot? {
  require looms.size > 0 and looms.all(loom => loom.threads.size == pattern.width())
  require patch.is_within(pattern) and Patch.whole(pattern).has(from)
  claim if result is some(found) { patch.has(found) and differ_at(looms, depth, found) }
  claim every spot: Spot {
    if patch.has(spot) and differ_at(looms, depth, spot) {
      result is some(found) and found.distance_to(from) <= spot.distance_to(from)
    }
  }

  for distance in 0..pattern.width() + pattern.length() {
    invariant every spot: Spot {
      if patch.has(spot) and spot.distance_to(from) < distance { not differ_at(looms, depth, spot) }
    }

    for row in patch.rows.start..patch.rows.end {
      aside = distance - (row - from.row).abs()
      if aside < 0 { continue }
      for thread in [from.thread - aside, from.thread + aside] {
        if not patch.threads.has(thread) { continue }
        if differ_at(looms, depth, Spot { thread, row }) { return Spot { thread, row } }
      }
    }
  }

  none
}
