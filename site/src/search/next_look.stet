// Chooses where in her cloth she should look next, to tell the rivals apart.
import ../pictures/framing { Zoom }
import ../pictures/patch { Patch }
import ../rules/fix { fix_for, has_one_fix }
import ../rules/lookalikes { looks_like }
import ../rules/loom { Loom }
import ../rules/midway { is_lasting }
import ../rules/mistake { Mistake }
import ../rules/pattern { Pattern }
import ../rules/symptom { Spot }
import ./look { Depth, Look, differ_at, has_same_picture, nearest_difference, shows_flaw_at }
import ./taken_swatch { TakenSwatch }

// No look is needed, since they all have one fix or all weave one cloth.
pub spec fn is_settled(pattern: Pattern, rivals: [Mistake]) -> Bool {
  (every rival in rivals { fix_for(rival, pattern) == fix_for(rivals[0], pattern) })
    or every rival in rivals { looks_like(pattern, rival, rivals[0]) }
}

spec fn are_unlike_at(pattern: Pattern, rivals: [Mistake], depth: Depth, spot: Spot) -> Bool {
  Patch.whole(pattern).has(spot) and any rival in rivals {
    depth.seen(rival.loom(pattern), spot) != depth.seen(rivals[0].loom(pattern), spot)
  }
}

// She's never asked for nothing, since there are at least two pictures.
spec fn tells_apart(look: Look, pattern: Pattern, rivals: [Mistake]) -> Bool {
  look.patch.is_within(pattern)
    and are_unlike_at(pattern, rivals, look.depth, look.spot)
    and any rival in rivals { not has_same_picture(look, pattern, rival, rivals[0]) }
}

// No lasting rival's picture has a flaw before this row, so it's the same whichever earlier row the
// rival started in.
spec fn is_sound_before(row: Size, look: Look, pattern: Pattern, rivals: [Mistake]) -> Bool {
  every rival in rivals {
    every spot: Spot {
      if is_lasting(rival) and look.patch.has(spot) and spot.row < row {
        not shows_flaw_at(spot, look.depth, pattern, rival)
      }
    }
  }
}

// It's none if the rivals are settled, or if only the loom can settle them.
pub fn next_look(pattern: Pattern, rivals: [Mistake], swatch: TakenSwatch) -> Look? {
  require rivals.size > 0 and rivals.all(rival => rival.is_possible(pattern))
  require swatch.has_flaw(pattern)

  spec first_flawed_row = swatch.first_flawed_row(pattern)
  spec has_lasting_rival = rivals.any(rival => is_lasting(rival))

  claim if is_settled(pattern, rivals) { result is none }
  claim if result is none { is_settled(pattern, rivals) or has_lasting_rival }
  claim if result is some(look) { tells_apart(look, pattern, rivals) }

  // No picture has a flaw in rows where hers may not yet have started.
  claim if result is some(look) { is_sound_before(first_flawed_row, look, pattern, rivals) }

  // If the cloths differ on their face, that's where she looks, and they differ nowhere nearer.
  // Rows outside her swatch may be passed over, if a rival is lasting.
  claim if result is some(look) {
    every spot: Spot {
      if are_unlike_at(pattern, rivals, :face, spot)
          and (swatch.look.patch.rows.has(spot.row) or not has_lasting_rival) {
        look.depth == :face
          and look.spot.distance_to(swatch.look.spot) <= spot.distance_to(swatch.look.spot)
      }
    }
  }

  (flaw, rows, zoom) = (swatch.look.spot, swatch.look.patch.rows, swatch.zoom)
  nearest = try nearest_look(pattern, rivals, flaw, zoom)
  since = swatch.first_flawed_row(pattern)
  if is_sure(nearest, pattern, rivals, since) { return nearest }

  // The swatch's own rows may still tell them apart, on other threads.
  own_rows = Patch { ..Patch.whole(pattern), rows }
  spot = try nearest_difference(pattern, looms_of(rivals, pattern), :face, own_rows, flaw)
  level = Look { patch: Patch { ..zoom.around(spot, pattern), rows }, spot, depth: :face }
  if is_sure(level, pattern, rivals, since) { level } else { none }
}

// Whether the pictures are sure to be right, if her flaw has been there at least `since` that row.
fn is_sure(look: Look, pattern: Pattern, rivals: [Mistake], since: Size) -> Bool {
  require look.patch.is_within(pattern) and rivals.all(rival => rival.is_possible(pattern))
  claim result == is_sound_before(since, look, pattern, rivals)

  (start, intended) = (look.patch.rows.start, Loom.intended(pattern))
  unknown_rows = min(since - start, look.patch.rows.size())
  rivals.all(rival => {
    not is_lasting(rival) or look.rows_alike(rival.loom(pattern), intended, start) >= unknown_rows
  })
}

// Where the rivals' cloths differ, if they've all been so from the first row. It's none if they all
// have one fix, or all weave one cloth.
fn nearest_look(pattern: Pattern, rivals: [Mistake], flaw: Spot, zoom: Zoom) -> Look? {
  require rivals.size > 0 and rivals.all(rival => rival.is_possible(pattern))
  require Patch.whole(pattern).has(flaw)
  claim (result is none) == is_settled(pattern, rivals)
  claim if result is some(look) { tells_apart(look, pattern, rivals) }

  // If the cloths differ on their face, that's where she looks, and they differ nowhere nearer.
  claim if result is some(look) {
    every spot: Spot {
      if are_unlike_at(pattern, rivals, :face, spot) {
        look.depth == :face and look.spot.distance_to(flaw) <= spot.distance_to(flaw)
      }
    }
  }

  if has_one_fix(rivals, pattern) { return none }

  (looms, whole) = (looms_of(rivals, pattern), Patch.whole(pattern))
  proof differences_show(pattern, rivals)
  nearest = try nearest_difference(pattern, looms, :beneath, whole, flaw)
  (spot, depth) = match nearest_difference(pattern, looms, :face, whole, flaw) {
    some(on_the_face) => (on_the_face, Depth.face)
    none => (nearest, Depth.beneath)
  }

  Look { patch: zoom.around(spot, pattern), spot, depth }
}

fn looms_of(rivals: [Mistake], pattern: Pattern) -> List<Loom> {
  require rivals.size > 0 and rivals.all(rival => rival.is_possible(pattern))
  claim result.size > 0 and result.all(loom => loom.threads.size == pattern.width())
  claim every depth: Depth {
    every spot: Spot {
      if Patch.whole(pattern).has(spot) {
        differ_at(result, depth, spot) == are_unlike_at(pattern, rivals, depth, spot)
      }
    }
  }

  List.filled_by(rivals.size, at => rivals[at].loom(pattern))
}

proof fn differences_show(pattern: Pattern, rivals: [Mistake]) {
  require rivals.size > 0 and rivals.all(rival => rival.is_possible(pattern))
  claim (every spot: Spot { not are_unlike_at(pattern, rivals, :beneath, spot) })
    == every rival in rivals { looks_like(pattern, rival, rivals[0]) }

  if every spot: Spot { not are_unlike_at(pattern, rivals, :beneath, spot) } {
    prove every rival in rivals {
      every thread in 0..pattern.width() {
        every row in 0..pattern.length() {
          rival.loom(pattern).crossing(thread, row) == rivals[0].loom(pattern).crossing(thread, row)
        }
      }
    }
  }
}
