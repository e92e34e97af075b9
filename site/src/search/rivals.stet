// Tells apart the mistakes that look the same in a swatch, and yet may weave other cloth.
import ../pictures/framing { Zoom }
import ../pictures/patch { Patch, Span }
import ../rules/catalog { Catalog }
import ../rules/fix { fix_for, has_one_fix }
import ../rules/lookalikes { first_difference, is_flaw, looks_like, may_reach }
import ../rules/loom { Loom }
import ../rules/midway { is_lasting }
import ../rules/mistake { Mistake }
import ../rules/pattern { Pattern }
import ../rules/symptom { Spot, Symptom }
import ./look { Depth, Look, differ_at, nearest_difference }

pub spec fn has_same_picture(look: Look, pattern: Pattern, a: Mistake, b: Mistake) -> Bool {
  opaque

  a.is_possible(pattern)
    and b.is_possible(pattern)
    and look.patch.is_within(pattern)
    and every spot: Spot {
      if look.patch.has(spot) {
        look.depth.seen(a.loom(pattern), spot) == look.depth.seen(b.loom(pattern), spot)
      }
    }
}

// Her answers are about the cloth, so they're true of any mistake that weaves it.
pub spec fn is_true_of(symptom: Symptom, pattern: Pattern, mistake: Mistake) -> Bool {
  any other: Mistake {
    looks_like(pattern, mistake, other) and symptom.describes(other, pattern)
  }
}

spec fn is_rival(
  look: Look,
  symptom: Symptom,
  pattern: Pattern,
  other: Mistake,
  swatch: Mistake,
) -> Bool {
  has_same_picture(look, pattern, other, swatch)
    and (looks_like(pattern, other, swatch) or is_true_of(symptom, pattern, other))
}

// Each of these leaves a flaw, and has with it every mistake that weaves the same cloth.
spec fn are_whole_cloths(pattern: Pattern, rivals: [Mistake]) -> Bool {
  every rival in rivals {
    is_flaw(pattern, rival) and every other: Mistake {
      if looks_like(pattern, other, rival) { rivals.has(other) }
    }
  }
}

pub fn shows_flaw(look: Look, pattern: Pattern, swatch: Mistake) -> Bool {
  swatch.is_possible(pattern)
    and look.patch.is_within(pattern)
    and shows_flaw_at(look.spot, look.depth, pattern, swatch)
}

pub fn shows_flaw_at(spot: Spot, depth: Depth, pattern: Pattern, mistake: Mistake) -> Bool {
  require mistake.is_possible(pattern) and spot.thread < pattern.width()
  claim never panics

  depth.seen(mistake.loom(pattern), spot) != depth.seen(Loom.intended(pattern), spot)
}

// The swatch's own mistake comes first. The rest have its picture, and weave a cloth that fits her
// answers.
fn rivals_of(catalog: Catalog, symptom: Symptom, swatch: Mistake, look: Look) -> List<Mistake> {
  require shows_flaw(look, catalog.pattern, swatch)
  claim result.first() == swatch and are_whole_cloths(catalog.pattern, result)
  claim every other: Mistake {
    result.has(other) == is_rival(look, symptom, catalog.pattern, other, swatch)
  }

  pattern = catalog.pattern
  alike = others_with_its_picture(catalog, swatch, look)
  fitting = [swatch] + alike.filter(other => symptom.describes(other, pattern))
  prove every other: Mistake {
    fitting.has(other)
      == (other == swatch or (alike.has(other) and symptom.describes(other, pattern)))
  }

  rivals = [swatch] + alike.filter(other => weaves_like_any(other, fitting, pattern))
  prove has_same_picture(look, pattern, swatch, swatch) and looks_like(pattern, swatch, swatch)
  prove every other in alike {
    every fit: Mistake {
      if looks_like(pattern, other, fit) { fit == swatch or alike.has(fit) }
    }
  } by {
    if looks_like(pattern, other, fit) { one_cloth_has_one_picture(look, pattern, other, fit) }
  }

  prove every other in alike {
    fitting.any(fit => looks_like(pattern, other, fit))
      == is_rival(look, symptom, pattern, other, swatch)
  }

  prove every other: Mistake {
    rivals.has(other)
      == (other == swatch or (alike.has(other) and is_rival(look, symptom, pattern, other, swatch)))
  }

  proof rivals_are_whole(look, symptom, pattern, swatch, rivals)
  rivals
}

// The first row of a swatch that shows its flaw. Her own flaw began no later, but how much earlier
// isn't known.
pub fn first_flawed_row(look: Look, pattern: Pattern, swatch: Mistake) -> Size {
  require shows_flaw(look, pattern, swatch)
  claim look.patch.rows.start <= result <= look.spot.row
  claim any thread in look.patch.threads.start..look.patch.threads.end {
    shows_flaw_at(Spot { thread, row: result }, look.depth, pattern, swatch)
  }

  claim every spot: Spot {
    if look.patch.has(spot) and spot.row < result {
      not shows_flaw_at(spot, look.depth, pattern, swatch)
    }
  }

  start = look.patch.rows.start
  start + look.rows_alike(swatch.loom(pattern), Loom.intended(pattern), start)
}

// The rivals, and then the mistakes that have the swatch's picture only if they began at its flaw.
pub fn rivals_from_any_row(
  catalog: Catalog,
  symptom: Symptom,
  swatch: Mistake,
  look: Look,
) -> List<Mistake> {
  require shows_flaw(look, catalog.pattern, swatch)

  spec flawed = flawed_part(look, catalog.pattern, swatch)

  claim result.first() == swatch and every rival in result { is_flaw(catalog.pattern, rival) }
  claim every other: Mistake {
    result.has(other)
      == (is_rival(look, symptom, catalog.pattern, other, swatch)
        or (is_lasting(other)
          and has_same_picture(flawed, catalog.pattern, other, swatch)
          and symptom.describes(other, catalog.pattern)))
  }

  pattern = catalog.pattern
  rivals = rivals_of(catalog, symptom, swatch, look)
  alike = lasting_with_its_picture(catalog, swatch, flawed_part(look, pattern, swatch))
  fitting = alike.filter(other => symptom.describes(other, pattern))
  prove every other: Mistake {
    fitting.has(other) == (alike.has(other) and symptom.describes(other, pattern))
  }

  rivals + fitting.filter(other => not rivals.has(other))
}

fn lasting_with_its_picture(catalog: Catalog, swatch: Mistake, look: Look) -> List<Mistake> {
  proved require shows_flaw(look, catalog.pattern, swatch)
  claim every other in result { is_flaw(catalog.pattern, other) }
  claim every other: Mistake {
    result.has(other)
      == (is_lasting(other) and has_same_picture(look, catalog.pattern, other, swatch))
  }

  (pattern, shown) = (catalog.pattern, swatch.loom(catalog.pattern))
  prove every other in catalog.mistakes {
    look.is_alike(other.loom(pattern), shown) == has_same_picture(look, pattern, other, swatch)
  }

  catalog.mistakes.filter(other => is_lasting(other) and gives_picture(other, pattern, shown, look))
}

// The rows of a swatch from the first that shows its flaw.
pub fn flawed_part(look: Look, pattern: Pattern, swatch: Mistake) -> Look {
  require shows_flaw(look, pattern, swatch)
  claim shows_flaw(result, pattern, swatch)

  rows = Span { ..look.patch.rows, start: first_flawed_row(look, pattern, swatch) }
  Look { ..look, patch: Patch { ..look.patch, rows } }
}

fn others_with_its_picture(catalog: Catalog, swatch: Mistake, look: Look) -> List<Mistake> {
  proved require shows_flaw(look, catalog.pattern, swatch)
  claim every other: Mistake {
    result.has(other)
      == (other != swatch and has_same_picture(look, catalog.pattern, other, swatch))
  }

  (pattern, shown) = (catalog.pattern, swatch.loom(catalog.pattern))
  prove every other in catalog.mistakes {
    look.is_alike(other.loom(pattern), shown) == has_same_picture(look, pattern, other, swatch)
  }

  catalog.mistakes.filter(other => other != swatch and gives_picture(other, pattern, shown, look))
}

// A wide warp has thousands of mistakes, so only those that reach her flaw are woven.
fn gives_picture(mistake: Mistake, pattern: Pattern, shown: Loom, look: Look) -> Bool {
  proved require mistake.is_possible(pattern) and shown.threads.size == pattern.width()
  proved require look.patch.is_within(pattern)
  proved require look.depth.seen(shown, look.spot)
    != look.depth.seen(Loom.intended(pattern), look.spot)
  claim result == look.is_alike(mistake.loom(pattern), shown)

  may_reach(mistake, pattern, look.spot.thread, look.spot.row)
    and look.is_alike(mistake.loom(pattern), shown)
}

fn weaves_like_any(mistake: Mistake, others: [Mistake], pattern: Pattern) -> Bool {
  require mistake.is_possible(pattern) and others.all(other => other.is_possible(pattern))
  claim result == others.any(other => looks_like(pattern, mistake, other))

  if others.has(mistake) { return true }
  loom = mistake.loom(pattern)
  others.any(other => first_difference(pattern, loom, other.loom(pattern)) is none)
}

pub proof fn one_cloth_has_one_picture(look: Look, pattern: Pattern, a: Mistake, b: Mistake) {
  require look.patch.is_within(pattern) and looks_like(pattern, a, b)
  claim has_same_picture(look, pattern, a, b)
  claim every other: Mistake {
    has_same_picture(look, pattern, a, other) == has_same_picture(look, pattern, b, other)
  }
}

proof fn rivals_are_whole(
  look: Look,
  symptom: Symptom,
  pattern: Pattern,
  swatch: Mistake,
  rivals: [Mistake],
) {
  require shows_flaw(look, pattern, swatch)
  require every other: Mistake {
    rivals.has(other) == is_rival(look, symptom, pattern, other, swatch)
  }

  claim are_whole_cloths(pattern, rivals)

  prove every rival in rivals {
    every other: Mistake {
      if looks_like(pattern, other, rival) { rivals.has(other) }
    }
  } by {
    if looks_like(pattern, other, rival) {
      one_cloth_has_one_picture(look, pattern, other, rival)
      prove every third: Mistake {
        if looks_like(pattern, rival, third) { looks_like(pattern, other, third) }
      }
    }
  }
}

pub spec fn is_settled(pattern: Pattern, rivals: [Mistake]) -> Bool {
  (every rival in rivals { fix_for(rival, pattern) == fix_for(rivals[0], pattern) })
    or every rival in rivals { looks_like(pattern, rival, rivals[0]) }
}

spec fn are_unlike_at(pattern: Pattern, rivals: [Mistake], depth: Depth, spot: Spot) -> Bool {
  Patch.whole(pattern).has(spot) and any rival in rivals {
    depth.seen(rival.loom(pattern), spot) != depth.seen(rivals[0].loom(pattern), spot)
  }
}

// She's never asked for nothing, since there are at least two pictures.
spec fn tells_apart(look: Look, pattern: Pattern, rivals: [Mistake]) -> Bool {
  look.patch.is_within(pattern)
    and are_unlike_at(pattern, rivals, look.depth, look.spot)
    and any rival in rivals { not has_same_picture(look, pattern, rival, rivals[0]) }
}

// Where she should look next, if her flaw has been there at least `since` a row of her swatch. It's
// none if the rivals are settled, or if only the loom can settle them.
pub fn next_look(
  pattern: Pattern,
  rivals: [Mistake],
  swatch: Look,
  since: Size,
  zoom: Zoom,
) -> Look? {
  require rivals.size > 0 and rivals.all(rival => rival.is_possible(pattern))
  require swatch.patch.is_within(pattern)

  spec has_lasting_rival = rivals.any(rival => is_lasting(rival))

  claim if is_settled(pattern, rivals) { result is none }
  claim if result is none { is_settled(pattern, rivals) or has_lasting_rival }
  claim if result is some(look) { tells_apart(look, pattern, rivals) }

  // No picture has a flaw in rows where hers may not yet have begun.
  claim if result is some(look) {
    every rival in rivals {
      every spot: Spot {
        if is_lasting(rival) and look.patch.has(spot) and spot.row < since {
          not shows_flaw_at(spot, look.depth, pattern, rival)
        }
      }
    }
  }

  // If the cloths differ on their face, that's where she looks, and they differ nowhere nearer.
  // Rows outside her swatch may be passed over, if a rival is lasting.
  claim if result is some(look) {
    every spot: Spot {
      if are_unlike_at(pattern, rivals, :face, spot)
          and (swatch.patch.rows.has(spot.row) or not has_lasting_rival) {
        look.depth == :face and look.spot.distance_to(swatch.spot) <= spot.distance_to(swatch.spot)
      }
    }
  }

  nearest = try nearest_look(pattern, rivals, swatch.spot, zoom)
  if is_sure(nearest, pattern, rivals, since) { return nearest }

  // The swatch's own rows may still tell them apart, on other threads.
  looms = looms_of(rivals, pattern)
  rows = swatch.patch.rows
  spot = try nearest_difference(
    pattern,
    looms,
    :face,
    Patch { ..Patch.whole(pattern), rows },
    swatch.spot,
  )
  level = Look { patch: Patch { ..zoom.around(spot, pattern), rows }, spot, depth: :face }
  if is_sure(level, pattern, rivals, since) { level } else { none }
}

// Whether each rival's picture is the same whichever row it began in, up to the row at `since`.
fn is_sure(look: Look, pattern: Pattern, rivals: [Mistake], since: Size) -> Bool {
  require look.patch.is_within(pattern) and rivals.all(rival => rival.is_possible(pattern))
  claim result == every rival in rivals {
    every spot: Spot {
      if is_lasting(rival) and look.patch.has(spot) and spot.row < since {
        not shows_flaw_at(spot, look.depth, pattern, rival)
      }
    }
  }

  (start, intended) = (look.patch.rows.start, Loom.intended(pattern))
  unknown_rows = min(since - start, look.patch.rows.size())
  rivals.all(rival => {
    not is_lasting(rival) or look.rows_alike(rival.loom(pattern), intended, start) >= unknown_rows
  })
}

// Where the rivals' cloths differ, if they've all been so from the first row. It's none if they all
// have one fix, or all weave one cloth.
fn nearest_look(pattern: Pattern, rivals: [Mistake], flaw: Spot, zoom: Zoom) -> Look? {
  require rivals.size > 0 and rivals.all(rival => rival.is_possible(pattern))
  require Patch.whole(pattern).has(flaw)
  claim (result is none) == is_settled(pattern, rivals)
  claim if result is some(look) { tells_apart(look, pattern, rivals) }

  // If the cloths differ on their face, that's where she looks, and they differ nowhere nearer.
  claim if result is some(look) {
    every spot: Spot {
      if are_unlike_at(pattern, rivals, :face, spot) {
        look.depth == :face and look.spot.distance_to(flaw) <= spot.distance_to(flaw)
      }
    }
  }

  if has_one_fix(rivals, pattern) { return none }

  (looms, whole) = (looms_of(rivals, pattern), Patch.whole(pattern))
  proof differences_show(pattern, rivals)
  nearest = try nearest_difference(pattern, looms, :beneath, whole, flaw)
  (spot, depth) = match nearest_difference(pattern, looms, :face, whole, flaw) {
    some(on_the_face) => (on_the_face, Depth.face)
    none => (nearest, Depth.beneath)
  }

  Look { patch: zoom.around(spot, pattern), spot, depth }
}

fn looms_of(rivals: [Mistake], pattern: Pattern) -> List<Loom> {
  require rivals.size > 0 and rivals.all(rival => rival.is_possible(pattern))
  claim result.size > 0 and result.all(loom => loom.threads.size == pattern.width())
  claim every depth: Depth {
    every spot: Spot {
      if Patch.whole(pattern).has(spot) {
        differ_at(result, depth, spot) == are_unlike_at(pattern, rivals, depth, spot)
      }
    }
  }

  List.filled_by(rivals.size, at => rivals[at].loom(pattern))
}

proof fn differences_show(pattern: Pattern, rivals: [Mistake]) {
  require rivals.size > 0 and rivals.all(rival => rival.is_possible(pattern))
  claim (every spot: Spot { not are_unlike_at(pattern, rivals, :beneath, spot) })
    == every rival in rivals { looks_like(pattern, rival, rivals[0]) }

  if every spot: Spot { not are_unlike_at(pattern, rivals, :beneath, spot) } {
    prove every rival in rivals {
      every thread in 0..pattern.width() {
        every row in 0..pattern.length() {
          rival.loom(pattern).crossing(thread, row) == rivals[0].loom(pattern).crossing(thread, row)
        }
      }
    }
  }
}

// The rivals that give each different picture, in their order.
pub fn choices_at(look: Look, rivals: [Mistake], pattern: Pattern) -> List<List<Mistake>> {
  require look.patch.is_within(pattern) and rivals.all(rival => rival.is_possible(pattern))
  claim every choice in result { is_one_picture(look, pattern, rivals, choice) }
  claim every rival in rivals { result.any(choice => choice.has(rival)) }

  var choices = List<List<Mistake>>()
  for rival in rivals {
    invariant every earlier in choices { is_one_picture(look, pattern, rivals, earlier) }

    if choices.any(earlier => earlier.has(rival)) { continue }
    choice = with_picture_of(rival, look, rivals, pattern)
    prove choice.has(rival) and has_same_picture(look, pattern, choice[0], rival)
    prove is_one_picture(look, pattern, rivals, choice)
    choices.push(choice)
  }

  choices
}

fn with_picture_of(
  rival: Mistake,
  look: Look,
  rivals: [Mistake],
  pattern: Pattern,
) -> List<Mistake> {
  proved require look.patch.is_within(pattern) and rival.is_possible(pattern)
  proved require rivals.all(other => other.is_possible(pattern))
  claim every other: Mistake {
    result.has(other) == (rivals.has(other) and has_same_picture(look, pattern, other, rival))
  }

  shown = rival.loom(pattern)
  prove every other in rivals {
    look.is_alike(other.loom(pattern), shown) == has_same_picture(look, pattern, other, rival)
  }

  rivals.filter(other => look.is_alike(other.loom(pattern), shown))
}

// The choice has just the rivals that give the picture of its first.
pub spec fn is_one_picture(
  look: Look,
  pattern: Pattern,
  rivals: [Mistake],
  choice: [Mistake],
) -> Bool {
  choice.size > 0 and every other: Mistake {
    choice.has(other) == (rivals.has(other) and has_same_picture(look, pattern, other, choice[0]))
  }
}
