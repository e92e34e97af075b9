// Finds the rivals, which are the mistakes that may be hers once she has taken a swatch. They look
// the same there, and yet may weave other cloth.
import ../pictures/patch { Patch, Span }
import ../rules/catalog { Catalog }
import ../rules/lookalikes { first_difference, is_flaw, looks_like, may_reach }
import ../rules/loom { Loom }
import ../rules/midway { is_lasting }
import ../rules/mistake { Mistake }
import ../rules/pattern { Pattern }
import ../rules/symptom { Spot, Symptom }
import ./look { Look, has_same_picture, one_cloth_has_one_picture, shows_flaw, shows_flaw_at }

// Her answers are about the cloth, so they're true of any mistake that weaves it.
pub spec fn is_true_of(symptom: Symptom, pattern: Pattern, mistake: Mistake) -> Bool {
  any other: Mistake {
    looks_like(pattern, mistake, other) and symptom.describes(other, pattern)
  }
}

spec fn is_rival(
  look: Look,
  symptom: Symptom,
  pattern: Pattern,
  other: Mistake,
  swatch: Mistake,
) -> Bool {
  has_same_picture(look, pattern, other, swatch)
    and (looks_like(pattern, other, swatch) or is_true_of(symptom, pattern, other))
}

// Each of these leaves a flaw, and has with it every mistake that weaves the same cloth.
spec fn are_whole_cloths(pattern: Pattern, rivals: [Mistake]) -> Bool {
  every rival in rivals {
    is_flaw(pattern, rival) and every other: Mistake {
      if looks_like(pattern, other, rival) { rivals.has(other) }
    }
  }
}

// The swatch's own mistake comes first. The rest have its picture, and weave a cloth that fits her
// answers.
pub fn rivals_of(catalog: Catalog, symptom: Symptom, swatch: Mistake, look: Look) -> List<Mistake> {
  require shows_flaw(look, catalog.pattern, swatch)
  claim result.first() == swatch and are_whole_cloths(catalog.pattern, result)
  claim every other: Mistake {
    result.has(other) == is_rival(look, symptom, catalog.pattern, other, swatch)
  }

  pattern = catalog.pattern
  alike = others_with_its_picture(catalog, swatch, look)
  fitting = [swatch] + alike.filter(other => symptom.describes(other, pattern))
  prove every other: Mistake {
    fitting.has(other)
      == (other == swatch or (alike.has(other) and symptom.describes(other, pattern)))
  }

  rivals = [swatch] + alike.filter(other => weaves_like_any(other, fitting, pattern))
  prove has_same_picture(look, pattern, swatch, swatch) and looks_like(pattern, swatch, swatch)
  prove every other in alike {
    every fit: Mistake {
      if looks_like(pattern, other, fit) { fit == swatch or alike.has(fit) }
    }
  } by {
    if looks_like(pattern, other, fit) { one_cloth_has_one_picture(look, pattern, other, fit) }
  }

  prove every other in alike {
    fitting.any(fit => looks_like(pattern, other, fit))
      == is_rival(look, symptom, pattern, other, swatch)
  }

  prove every other: Mistake {
    rivals.has(other)
      == (other == swatch or (alike.has(other) and is_rival(look, symptom, pattern, other, swatch)))
  }

  proof rivals_are_whole(look, symptom, pattern, swatch, rivals)
  rivals
}

// The first row of a swatch that shows its flaw. Her own flaw began no later, but how much earlier
// isn't known.
pub fn first_flawed_row(look: Look, pattern: Pattern, swatch: Mistake) -> Size {
  require shows_flaw(look, pattern, swatch)
  claim look.patch.rows.start <= result <= look.spot.row
  claim any thread in look.patch.threads.start..look.patch.threads.end {
    shows_flaw_at(Spot { thread, row: result }, look.depth, pattern, swatch)
  }

  claim every spot: Spot {
    if look.patch.has(spot) and spot.row < result {
      not shows_flaw_at(spot, look.depth, pattern, swatch)
    }
  }

  start = look.patch.rows.start
  start + look.rows_alike(swatch.loom(pattern), Loom.intended(pattern), start)
}

// The rivals, and then the mistakes that have the swatch's picture only if they began at its flaw.
pub fn rivals_from_any_row(
  catalog: Catalog,
  symptom: Symptom,
  swatch: Mistake,
  look: Look,
) -> List<Mistake> {
  require shows_flaw(look, catalog.pattern, swatch)

  spec flawed = flawed_part(look, catalog.pattern, swatch)

  claim result.first() == swatch and every rival in result { is_flaw(catalog.pattern, rival) }
  claim every other: Mistake {
    result.has(other)
      == (is_rival(look, symptom, catalog.pattern, other, swatch)
        or (is_lasting(other)
          and has_same_picture(flawed, catalog.pattern, other, swatch)
          and symptom.describes(other, catalog.pattern)))
  }

  pattern = catalog.pattern
  rivals = rivals_of(catalog, symptom, swatch, look)
  alike = lasting_with_its_picture(catalog, swatch, flawed_part(look, pattern, swatch))
  fitting = alike.filter(other => symptom.describes(other, pattern))
  prove every other: Mistake {
    fitting.has(other) == (alike.has(other) and symptom.describes(other, pattern))
  }

  rivals + fitting.filter(other => not rivals.has(other))
}

fn lasting_with_its_picture(catalog: Catalog, swatch: Mistake, look: Look) -> List<Mistake> {
  proved require shows_flaw(look, catalog.pattern, swatch)
  claim every other in result { is_flaw(catalog.pattern, other) }
  claim every other: Mistake {
    result.has(other)
      == (is_lasting(other) and has_same_picture(look, catalog.pattern, other, swatch))
  }

  (pattern, shown) = (catalog.pattern, swatch.loom(catalog.pattern))
  prove every other in catalog.mistakes {
    look.is_alike(other.loom(pattern), shown) == has_same_picture(look, pattern, other, swatch)
  }

  catalog.mistakes.filter(other => is_lasting(other) and gives_picture(other, pattern, shown, look))
}

// The rows of a swatch from the first that shows its flaw.
pub fn flawed_part(look: Look, pattern: Pattern, swatch: Mistake) -> Look {
  require shows_flaw(look, pattern, swatch)
  claim shows_flaw(result, pattern, swatch)

  rows = Span { ..look.patch.rows, start: first_flawed_row(look, pattern, swatch) }
  Look { ..look, patch: Patch { ..look.patch, rows } }
}

fn others_with_its_picture(catalog: Catalog, swatch: Mistake, look: Look) -> List<Mistake> {
  proved require shows_flaw(look, catalog.pattern, swatch)
  claim every other: Mistake {
    result.has(other)
      == (other != swatch and has_same_picture(look, catalog.pattern, other, swatch))
  }

  (pattern, shown) = (catalog.pattern, swatch.loom(catalog.pattern))
  prove every other in catalog.mistakes {
    look.is_alike(other.loom(pattern), shown) == has_same_picture(look, pattern, other, swatch)
  }

  catalog.mistakes.filter(other => other != swatch and gives_picture(other, pattern, shown, look))
}

// A wide warp has thousands of mistakes, so only those that reach her flaw are woven.
fn gives_picture(mistake: Mistake, pattern: Pattern, shown: Loom, look: Look) -> Bool {
  proved require mistake.is_possible(pattern) and shown.threads.size == pattern.width()
  proved require look.patch.is_within(pattern)
  proved require look.depth.seen(shown, look.spot)
    != look.depth.seen(Loom.intended(pattern), look.spot)
  claim result == look.is_alike(mistake.loom(pattern), shown)

  may_reach(mistake, pattern, look.spot.thread, look.spot.row)
    and look.is_alike(mistake.loom(pattern), shown)
}

fn weaves_like_any(mistake: Mistake, others: [Mistake], pattern: Pattern) -> Bool {
  require mistake.is_possible(pattern) and others.all(other => other.is_possible(pattern))
  claim result == others.any(other => looks_like(pattern, mistake, other))

  if others.has(mistake) { return true }
  loom = mistake.loom(pattern)
  others.any(other => first_difference(pattern, loom, other.loom(pattern)) is none)
}

proof fn rivals_are_whole(
  look: Look,
  symptom: Symptom,
  pattern: Pattern,
  swatch: Mistake,
  rivals: [Mistake],
) {
  require shows_flaw(look, pattern, swatch)
  require every other: Mistake {
    rivals.has(other) == is_rival(look, symptom, pattern, other, swatch)
  }

  claim are_whole_cloths(pattern, rivals)

  prove every rival in rivals {
    every other: Mistake {
      if looks_like(pattern, other, rival) { rivals.has(other) }
    }
  } by {
    if looks_like(pattern, other, rival) {
      one_cloth_has_one_picture(look, pattern, other, rival)
      prove every third: Mistake {
        if looks_like(pattern, rival, third) { looks_like(pattern, other, third) }
      }
    }
  }
}
