// Tells apart the mistakes that look the same in a swatch, and yet may weave other cloth.
import ../rules/catalog { Catalog }
import ../rules/fix { fix_for }
import ../rules/lookalikes { first_difference, is_flaw, looks_like, may_reach }
import ../rules/loom { Loom }
import ../rules/mistake { Mistake }
import ../rules/pattern { Pattern }
import ../rules/symptom { Spot, Symptom }
import ./framing { Zoom }
import ./look { Depth, Look, differ_at, nearest_difference }
import ./patch { Patch }

pub spec fn has_same_picture(look: Look, pattern: Pattern, a: Mistake, b: Mistake) -> Bool {
  opaque

  a.is_possible(pattern)
    and b.is_possible(pattern)
    and look.patch.is_within(pattern)
    and every spot: Spot {
      if look.patch.has(spot) {
        look.depth.seen(a.loom(pattern), spot) == look.depth.seen(b.loom(pattern), spot)
      }
    }
}

// Her answers are about the cloth, so they're true of any mistake that weaves it.
pub spec fn is_true_of(symptom: Symptom, pattern: Pattern, mistake: Mistake) -> Bool {
  any other: Mistake {
    looks_like(pattern, mistake, other) and symptom.describes(other, pattern)
  }
}

spec fn is_rival(
  look: Look,
  symptom: Symptom,
  pattern: Pattern,
  other: Mistake,
  swatch: Mistake,
) -> Bool {
  has_same_picture(look, pattern, other, swatch)
    and (looks_like(pattern, other, swatch) or is_true_of(symptom, pattern, other))
}

// Each of these leaves a flaw, and has with it every mistake that weaves the same cloth.
pub spec fn are_whole_cloths(pattern: Pattern, rivals: [Mistake]) -> Bool {
  every rival in rivals {
    is_flaw(pattern, rival) and every other: Mistake {
      if looks_like(pattern, other, rival) { rivals.has(other) }
    }
  }
}

pub fn shows_flaw(look: Look, pattern: Pattern, swatch: Mistake) -> Bool {
  swatch.is_possible(pattern)
    and look.patch.is_within(pattern)
    and look.depth.seen(swatch.loom(pattern), look.spot)
      != look.depth.seen(Loom.intended(pattern), look.spot)
}

// The swatch's own mistake comes first. The rest have its picture, and weave a cloth that fits her
// answers.
pub fn rivals_of(catalog: Catalog, symptom: Symptom, swatch: Mistake, look: Look) -> List<Mistake> {
  require shows_flaw(look, catalog.pattern, swatch)
  claim result.first() == swatch and are_whole_cloths(catalog.pattern, result)
  claim every other: Mistake {
    result.has(other) == is_rival(look, symptom, catalog.pattern, other, swatch)
  }

  pattern = catalog.pattern
  alike = others_with_its_picture(catalog, swatch, look)
  fitting = [swatch] + alike.filter(other => symptom.describes(other, pattern))
  prove every other: Mistake {
    fitting.has(other)
      == (other == swatch or (alike.has(other) and symptom.describes(other, pattern)))
  }

  rivals = [swatch] + alike.filter(other => weaves_like_any(other, fitting, pattern))
  prove has_same_picture(look, pattern, swatch, swatch) and looks_like(pattern, swatch, swatch)
  prove every other in alike {
    every fit: Mistake {
      if looks_like(pattern, other, fit) { fit == swatch or alike.has(fit) }
    }
  } by {
    if looks_like(pattern, other, fit) { one_cloth_has_one_picture(look, pattern, other, fit) }
  }

  prove every other in alike {
    fitting.any(fit => looks_like(pattern, other, fit))
      == is_rival(look, symptom, pattern, other, swatch)
  }

  prove every other: Mistake {
    rivals.has(other)
      == (other == swatch or (alike.has(other) and is_rival(look, symptom, pattern, other, swatch)))
  }

  proof rivals_are_whole(look, symptom, pattern, swatch, rivals)
  rivals
}

fn others_with_its_picture(catalog: Catalog, swatch: Mistake, look: Look) -> List<Mistake> {
  proved require shows_flaw(look, catalog.pattern, swatch)
  claim every other: Mistake {
    result.has(other)
      == (other != swatch and has_same_picture(look, catalog.pattern, other, swatch))
  }

  (pattern, shown) = (catalog.pattern, swatch.loom(catalog.pattern))
  prove every other in catalog.mistakes {
    look.is_alike(other.loom(pattern), shown) == has_same_picture(look, pattern, other, swatch)
  }

  catalog.mistakes.filter(other => other != swatch and gives_picture(other, pattern, shown, look))
}

// A wide warp has thousands of mistakes, so only those that reach her flaw are woven.
fn gives_picture(mistake: Mistake, pattern: Pattern, shown: Loom, look: Look) -> Bool {
  proved require mistake.is_possible(pattern) and shown.threads.size == pattern.width()
  proved require look.patch.is_within(pattern)
  proved require look.depth.seen(shown, look.spot)
    != look.depth.seen(Loom.intended(pattern), look.spot)
  claim result == look.is_alike(mistake.loom(pattern), shown)

  may_reach(mistake, pattern, look.spot.thread, look.spot.row)
    and look.is_alike(mistake.loom(pattern), shown)
}

fn weaves_like_any(mistake: Mistake, others: [Mistake], pattern: Pattern) -> Bool {
  require mistake.is_possible(pattern) and others.all(other => other.is_possible(pattern))
  claim result == others.any(other => looks_like(pattern, mistake, other))

  if others.has(mistake) { return true }
  loom = mistake.loom(pattern)
  others.any(other => first_difference(pattern, loom, other.loom(pattern)) is none)
}

pub proof fn one_cloth_has_one_picture(look: Look, pattern: Pattern, a: Mistake, b: Mistake) {
  require look.patch.is_within(pattern) and looks_like(pattern, a, b)
  claim has_same_picture(look, pattern, a, b)
  claim every other: Mistake {
    has_same_picture(look, pattern, a, other) == has_same_picture(look, pattern, b, other)
  }
}

proof fn rivals_are_whole(
  look: Look,
  symptom: Symptom,
  pattern: Pattern,
  swatch: Mistake,
  rivals: [Mistake],
) {
  require shows_flaw(look, pattern, swatch)
  require every other: Mistake {
    rivals.has(other) == is_rival(look, symptom, pattern, other, swatch)
  }

  claim are_whole_cloths(pattern, rivals)

  prove every rival in rivals {
    every other: Mistake {
      if looks_like(pattern, other, rival) { rivals.has(other) }
    }
  } by {
    if looks_like(pattern, other, rival) {
      one_cloth_has_one_picture(look, pattern, other, rival)
      prove every third: Mistake {
        if looks_like(pattern, rival, third) { looks_like(pattern, other, third) }
      }
    }
  }
}

pub spec fn is_settled(pattern: Pattern, rivals: [Mistake]) -> Bool {
  (every rival in rivals { fix_for(rival, pattern) == fix_for(rivals[0], pattern) })
    or every rival in rivals { looks_like(pattern, rival, rivals[0]) }
}

spec fn are_unlike_at(pattern: Pattern, rivals: [Mistake], depth: Depth, spot: Spot) -> Bool {
  Patch.whole(pattern).has(spot) and any rival in rivals {
    depth.seen(rival.loom(pattern), spot) != depth.seen(rivals[0].loom(pattern), spot)
  }
}

// Where she should look next. It's none if the rivals all have one fix, or all weave one cloth.
pub fn next_look(pattern: Pattern, rivals: [Mistake], flaw: Spot, zoom: Zoom) -> Look? {
  require rivals.size > 0 and rivals.all(rival => rival.is_possible(pattern))
  require Patch.whole(pattern).has(flaw)
  claim (result is none) == is_settled(pattern, rivals)

  // She's never asked for nothing, since there are at least two pictures.
  claim if result is some(look) {
    look.patch.is_within(pattern)
      and are_unlike_at(pattern, rivals, look.depth, look.spot)
      and any rival in rivals { not has_same_picture(look, pattern, rival, rivals[0]) }
  }

  // If the cloths differ on their face, that's where she looks, and they differ nowhere nearer.
  claim if result is some(look) {
    every spot: Spot {
      if are_unlike_at(pattern, rivals, :face, spot) {
        look.depth == :face and look.spot.distance_to(flaw) <= spot.distance_to(flaw)
      }
    }
  }

  fix = fix_for(rivals[0], pattern)
  if rivals[1..].all(other => fix_for(other, pattern) == fix) { return none }

  (looms, whole) =
    (List.filled_by(rivals.size, at => rivals[at].loom(pattern)), Patch.whole(pattern))
  prove every depth: Depth {
    every spot: Spot {
      if whole.has(spot) {
        differ_at(looms, depth, spot) == are_unlike_at(pattern, rivals, depth, spot)
      }
    }
  }

  proof differences_show(pattern, rivals)
  nearest = try nearest_difference(pattern, looms, :beneath, whole, flaw)
  (spot, depth) = match nearest_difference(pattern, looms, :face, whole, flaw) {
    some(on_the_face) => (on_the_face, Depth.face)
    none => (nearest, Depth.beneath)
  }

  Look { patch: zoom.around(spot, pattern), spot, depth }
}

proof fn differences_show(pattern: Pattern, rivals: [Mistake]) {
  require rivals.size > 0 and rivals.all(rival => rival.is_possible(pattern))
  claim (every spot: Spot { not are_unlike_at(pattern, rivals, :beneath, spot) })
    == every rival in rivals { looks_like(pattern, rival, rivals[0]) }

  if every spot: Spot { not are_unlike_at(pattern, rivals, :beneath, spot) } {
    prove every rival in rivals {
      every thread in 0..pattern.width() {
        every row in 0..pattern.length() {
          rival.loom(pattern).crossing(thread, row) == rivals[0].loom(pattern).crossing(thread, row)
        }
      }
    }
  }
}

// The rivals that give each different picture, in their order.
pub fn choices_at(look: Look, rivals: [Mistake], pattern: Pattern) -> List<List<Mistake>> {
  require look.patch.is_within(pattern) and rivals.all(rival => rival.is_possible(pattern))
  claim every choice in result { is_one_picture(look, pattern, rivals, choice) }
  claim every rival in rivals { result.any(choice => choice.has(rival)) }

  var choices = List<List<Mistake>>()
  for rival in rivals {
    invariant every earlier in choices { is_one_picture(look, pattern, rivals, earlier) }

    if choices.any(earlier => earlier.has(rival)) { continue }
    choice = with_picture_of(rival, look, rivals, pattern)
    prove choice.has(rival) and has_same_picture(look, pattern, choice[0], rival)
    prove is_one_picture(look, pattern, rivals, choice)
    choices.push(choice)
  }

  choices
}

fn with_picture_of(
  rival: Mistake,
  look: Look,
  rivals: [Mistake],
  pattern: Pattern,
) -> List<Mistake> {
  proved require look.patch.is_within(pattern) and rival.is_possible(pattern)
  proved require rivals.all(other => other.is_possible(pattern))
  claim every other: Mistake {
    result.has(other) == (rivals.has(other) and has_same_picture(look, pattern, other, rival))
  }

  shown = rival.loom(pattern)
  prove every other in rivals {
    look.is_alike(other.loom(pattern), shown) == has_same_picture(look, pattern, other, rival)
  }

  rivals.filter(other => look.is_alike(other.loom(pattern), shown))
}

// The choice has just the rivals that give the picture of its first.
pub spec fn is_one_picture(
  look: Look,
  pattern: Pattern,
  rivals: [Mistake],
  choice: [Mistake],
) -> Bool {
  choice.size > 0 and every other: Mistake {
    choice.has(other) == (rivals.has(other) and has_same_picture(look, pattern, other, choice[0]))
  }
}
