// Finds the rivals, which are the mistakes that may be hers once she has taken a swatch. They look
// the same there, and yet may weave other cloth.
import ../rules/catalog { Catalog }
import ../rules/lookalikes { first_difference, is_flaw, looks_like, may_reach }
import ../rules/loom { Loom }
import ../rules/midway { is_lasting }
import ../rules/mistake { Mistake }
import ../rules/pattern { Pattern }
import ../rules/symptom { Symptom }
import ./look { Look, has_same_picture, one_cloth_has_one_picture, shows_flaw }
import ./taken_swatch { TakenSwatch }

// Her answers are about the cloth, so they're true of any mistake that weaves it.
spec fn is_true_of(symptom: Symptom, pattern: Pattern, mistake: Mistake) -> Bool {
  any other: Mistake {
    looks_like(pattern, mistake, other) and symptom.describes(other, pattern)
  }
}

// It has the whole of the swatch's picture, and weaves the swatch's cloth or one that fits her
// answers.
spec fn is_rival_from_first_row(
  other: Mistake,
  symptom: Symptom,
  swatch: TakenSwatch,
  pattern: Pattern,
) -> Bool {
  has_same_picture(swatch.look, pattern, other, swatch.mistake)
    and (looks_like(pattern, other, swatch.mistake) or is_true_of(symptom, pattern, other))
}

// It fits her answers, and has the swatch's picture if it started at the swatch's flaw.
spec fn is_lasting_rival(
  other: Mistake,
  symptom: Symptom,
  swatch: TakenSwatch,
  flawed_part: Look,
  pattern: Pattern,
) -> Bool {
  is_lasting(other)
    and has_same_picture(flawed_part, pattern, other, swatch.mistake)
    and symptom.describes(other, pattern)
}

// Each of these leaves a flaw, and has with it every mistake that weaves the same cloth.
spec fn are_whole_cloths(pattern: Pattern, rivals: [Mistake]) -> Bool {
  every rival in rivals {
    is_flaw(pattern, rival) and every other: Mistake {
      if looks_like(pattern, other, rival) { rivals.has(other) }
    }
  }
}

// Her flaw has been there from the first row, or else it's a lasting one that started midway. The
// swatch's own mistake comes first.
pub fn rivals_of(catalog: Catalog, symptom: Symptom, swatch: TakenSwatch) -> List<Mistake> {
  require swatch.has_flaw(catalog.pattern)

  spec pattern = catalog.pattern
  spec flawed_part = swatch.flawed_part(catalog.pattern)

  claim result.first() == swatch.mistake and every rival in result { is_flaw(pattern, rival) }
  claim every other: Mistake {
    result.has(other)
      == (is_rival_from_first_row(other, symptom, swatch, pattern)
        or is_lasting_rival(other, symptom, swatch, flawed_part, pattern))
  }

  rivals = rivals_from_first_row(catalog, symptom, swatch)
  rivals + lasting_rivals(catalog, symptom, swatch).filter(other => not rivals.has(other))
}

// These include the missteps, since a misstep's cloth has its good rows in it.
fn rivals_from_first_row(catalog: Catalog, symptom: Symptom, swatch: TakenSwatch) -> List<Mistake> {
  require swatch.has_flaw(catalog.pattern)
  claim result.first() == swatch.mistake and are_whole_cloths(catalog.pattern, result)
  claim every other: Mistake {
    result.has(other) == is_rival_from_first_row(other, symptom, swatch, catalog.pattern)
  }

  (pattern, drawn, look) = (catalog.pattern, swatch.mistake, swatch.look)
  alike = with_picture(catalog, drawn, look, other => other != drawn)
  fitting = [drawn] + alike.filter(other => symptom.describes(other, pattern))
  prove every other: Mistake {
    fitting.has(other)
      == (other == drawn or (alike.has(other) and symptom.describes(other, pattern)))
  }

  rivals = [drawn] + alike.filter(other => weaves_like_any(other, fitting, pattern))
  prove has_same_picture(look, pattern, drawn, drawn) and looks_like(pattern, drawn, drawn)
  prove every other in alike {
    every fit: Mistake {
      if looks_like(pattern, other, fit) { fit == drawn or alike.has(fit) }
    }
  } by {
    if looks_like(pattern, other, fit) { one_cloth_has_one_picture(look, pattern, other, fit) }
  }

  prove every other in alike {
    fitting.any(fit => looks_like(pattern, other, fit))
      == is_rival_from_first_row(other, symptom, swatch, pattern)
  }

  prove every other: Mistake {
    rivals.has(other)
      == (other == drawn
        or (alike.has(other) and is_rival_from_first_row(other, symptom, swatch, pattern)))
  }

  proof rivals_are_whole(symptom, swatch, pattern, rivals)
  rivals
}

fn lasting_rivals(catalog: Catalog, symptom: Symptom, swatch: TakenSwatch) -> List<Mistake> {
  require swatch.has_flaw(catalog.pattern)

  spec flawed_part = swatch.flawed_part(catalog.pattern)

  claim every rival in result { is_flaw(catalog.pattern, rival) }
  claim every other: Mistake {
    result.has(other) == is_lasting_rival(other, symptom, swatch, flawed_part, catalog.pattern)
  }

  pattern = catalog.pattern
  alike = with_picture(catalog, swatch.mistake, swatch.flawed_part(pattern), is_lasting)
  alike.filter(other => symptom.describes(other, pattern))
}

// Those of the wanted mistakes that give the picture that was `drawn` from this one.
fn with_picture(
  catalog: Catalog,
  drawn: Mistake,
  look: Look,
  is_wanted: fn(Mistake) -> Bool,
) -> List<Mistake> {
  proved require shows_flaw(look, catalog.pattern, drawn)
  claim every other in result { is_flaw(catalog.pattern, other) }
  claim every other: Mistake {
    result.has(other)
      == (is_wanted(other) and has_same_picture(look, catalog.pattern, other, drawn))
  }

  (pattern, shown) = (catalog.pattern, drawn.loom(catalog.pattern))
  prove every other in catalog.mistakes {
    look.is_alike(other.loom(pattern), shown) == has_same_picture(look, pattern, other, drawn)
  }

  catalog.mistakes.filter(other => is_wanted(other) and gives_picture(other, pattern, shown, look))
}

// A wide warp has thousands of mistakes, so only those that reach her flaw are woven.
fn gives_picture(mistake: Mistake, pattern: Pattern, shown: Loom, look: Look) -> Bool {
  proved require mistake.is_possible(pattern) and shown.threads.size == pattern.width()
  proved require look.patch.is_within(pattern)
  proved require look.depth.seen(shown, look.spot)
    != look.depth.seen(Loom.intended(pattern), look.spot)
  claim result == look.is_alike(mistake.loom(pattern), shown)

  may_reach(mistake, pattern, look.spot.thread, look.spot.row)
    and look.is_alike(mistake.loom(pattern), shown)
}

fn weaves_like_any(mistake: Mistake, others: [Mistake], pattern: Pattern) -> Bool {
  require mistake.is_possible(pattern) and others.all(other => other.is_possible(pattern))
  claim result == others.any(other => looks_like(pattern, mistake, other))

  if others.has(mistake) { return true }
  loom = mistake.loom(pattern)
  others.any(other => first_difference(pattern, loom, other.loom(pattern)) is none)
}

proof fn rivals_are_whole(
  symptom: Symptom,
  swatch: TakenSwatch,
  pattern: Pattern,
  rivals: [Mistake],
) {
  require swatch.has_flaw(pattern)
  require every other: Mistake {
    rivals.has(other) == is_rival_from_first_row(other, symptom, swatch, pattern)
  }

  claim are_whole_cloths(pattern, rivals)

  prove every rival in rivals {
    every other: Mistake {
      if looks_like(pattern, other, rival) { rivals.has(other) }
    }
  } by {
    if looks_like(pattern, other, rival) {
      one_cloth_has_one_picture(swatch.look, pattern, other, rival)
      prove every third: Mistake {
        if looks_like(pattern, rival, third) { looks_like(pattern, other, third) }
      }
    }
  }
}
