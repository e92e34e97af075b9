// Chooses where in her cloth she should look next, to tell the rivals apart.
import ../pictures/framing { Zoom }
import ../pictures/patch { Patch }
import ../rules/fix { fix_for, has_one_fix }
import ../rules/lookalikes { looks_like }
import ../rules/loom { Loom }
import ../rules/midway { is_lasting }
import ../rules/mistake { Mistake }
import ../rules/pattern { Pattern }
import ../rules/symptom { Spot }
import ./look { Depth, Look, differ_at, has_same_picture, nearest_difference, shows_flaw_at }

pub spec fn is_settled(pattern: Pattern, rivals: [Mistake]) -> Bool {
  (every rival in rivals { fix_for(rival, pattern) == fix_for(rivals[0], pattern) })
    or every rival in rivals { looks_like(pattern, rival, rivals[0]) }
}

spec fn are_unlike_at(pattern: Pattern, rivals: [Mistake], depth: Depth, spot: Spot) -> Bool {
  Patch.whole(pattern).has(spot) and any rival in rivals {
    depth.seen(rival.loom(pattern), spot) != depth.seen(rivals[0].loom(pattern), spot)
  }
}

// She's never asked for nothing, since there are at least two pictures.
spec fn tells_apart(look: Look, pattern: Pattern, rivals: [Mistake]) -> Bool {
  look.patch.is_within(pattern)
    and are_unlike_at(pattern, rivals, look.depth, look.spot)
    and any rival in rivals { not has_same_picture(look, pattern, rival, rivals[0]) }
}

// Where she should look next, if her flaw has been there at least `since` a row of her swatch. It's
// none if the rivals are settled, or if only the loom can settle them.
pub fn next_look(
  pattern: Pattern,
  rivals: [Mistake],
  swatch: Look,
  since: Size,
  zoom: Zoom,
) -> Look? {
  require rivals.size > 0 and rivals.all(rival => rival.is_possible(pattern))
  require swatch.patch.is_within(pattern)

  spec has_lasting_rival = rivals.any(rival => is_lasting(rival))

  claim if is_settled(pattern, rivals) { result is none }
  claim if result is none { is_settled(pattern, rivals) or has_lasting_rival }
  claim if result is some(look) { tells_apart(look, pattern, rivals) }

  // No picture has a flaw in rows where hers may not yet have begun.
  claim if result is some(look) {
    every rival in rivals {
      every spot: Spot {
        if is_lasting(rival) and look.patch.has(spot) and spot.row < since {
          not shows_flaw_at(spot, look.depth, pattern, rival)
        }
      }
    }
  }

  // If the cloths differ on their face, that's where she looks, and they differ nowhere nearer.
  // Rows outside her swatch may be passed over, if a rival is lasting.
  claim if result is some(look) {
    every spot: Spot {
      if are_unlike_at(pattern, rivals, :face, spot)
          and (swatch.patch.rows.has(spot.row) or not has_lasting_rival) {
        look.depth == :face and look.spot.distance_to(swatch.spot) <= spot.distance_to(swatch.spot)
      }
    }
  }

  nearest = try nearest_look(pattern, rivals, swatch.spot, zoom)
  if is_sure(nearest, pattern, rivals, since) { return nearest }

  // The swatch's own rows may still tell them apart, on other threads.
  looms = looms_of(rivals, pattern)
  rows = swatch.patch.rows
  spot = try nearest_difference(
    pattern,
    looms,
    :face,
    Patch { ..Patch.whole(pattern), rows },
    swatch.spot,
  )
  level = Look { patch: Patch { ..zoom.around(spot, pattern), rows }, spot, depth: :face }
  if is_sure(level, pattern, rivals, since) { level } else { none }
}

// Whether each rival's picture is the same whichever row it began in, up to the row at `since`.
fn is_sure(look: Look, pattern: Pattern, rivals: [Mistake], since: Size) -> Bool {
  require look.patch.is_within(pattern) and rivals.all(rival => rival.is_possible(pattern))
  claim result == every rival in rivals {
    every spot: Spot {
      if is_lasting(rival) and look.patch.has(spot) and spot.row < since {
        not shows_flaw_at(spot, look.depth, pattern, rival)
      }
    }
  }

  (start, intended) = (look.patch.rows.start, Loom.intended(pattern))
  unknown_rows = min(since - start, look.patch.rows.size())
  rivals.all(rival => {
    not is_lasting(rival) or look.rows_alike(rival.loom(pattern), intended, start) >= unknown_rows
  })
}

// Where the rivals' cloths differ, if they've all been so from the first row. It's none if they all
// have one fix, or all weave one cloth.
fn nearest_look(pattern: Pattern, rivals: [Mistake], flaw: Spot, zoom: Zoom) -> Look? {
  require rivals.size > 0 and rivals.all(rival => rival.is_possible(pattern))
  require Patch.whole(pattern).has(flaw)
  claim (result is none) == is_settled(pattern, rivals)
  claim if result is some(look) { tells_apart(look, pattern, rivals) }

  // If the cloths differ on their face, that's where she looks, and they differ nowhere nearer.
  claim if result is some(look) {
    every spot: Spot {
      if are_unlike_at(pattern, rivals, :face, spot) {
        look.depth == :face and look.spot.distance_to(flaw) <= spot.distance_to(flaw)
      }
    }
  }

  if has_one_fix(rivals, pattern) { return none }

  (looms, whole) = (looms_of(rivals, pattern), Patch.whole(pattern))
  proof differences_show(pattern, rivals)
  nearest = try nearest_difference(pattern, looms, :beneath, whole, flaw)
  (spot, depth) = match nearest_difference(pattern, looms, :face, whole, flaw) {
    some(on_the_face) => (on_the_face, Depth.face)
    none => (nearest, Depth.beneath)
  }

  Look { patch: zoom.around(spot, pattern), spot, depth }
}

fn looms_of(rivals: [Mistake], pattern: Pattern) -> List<Loom> {
  require rivals.size > 0 and rivals.all(rival => rival.is_possible(pattern))
  claim result.size > 0 and result.all(loom => loom.threads.size == pattern.width())
  claim every depth: Depth {
    every spot: Spot {
      if Patch.whole(pattern).has(spot) {
        differ_at(result, depth, spot) == are_unlike_at(pattern, rivals, depth, spot)
      }
    }
  }

  List.filled_by(rivals.size, at => rivals[at].loom(pattern))
}

proof fn differences_show(pattern: Pattern, rivals: [Mistake]) {
  require rivals.size > 0 and rivals.all(rival => rival.is_possible(pattern))
  claim (every spot: Spot { not are_unlike_at(pattern, rivals, :beneath, spot) })
    == every rival in rivals { looks_like(pattern, rival, rivals[0]) }

  if every spot: Spot { not are_unlike_at(pattern, rivals, :beneath, spot) } {
    prove every rival in rivals {
      every thread in 0..pattern.width() {
        every row in 0..pattern.length() {
          rival.loom(pattern).crossing(thread, row) == rivals[0].loom(pattern).crossing(thread, row)
        }
      }
    }
  }
}
