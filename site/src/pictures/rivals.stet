// Tells apart the mistakes that look the same in a swatch, and yet may weave other cloth.
import ../rules/catalog { Catalog }
import ../rules/fix { fix_for }
import ../rules/lookalikes { first_difference, is_flaw, looks_like, may_reach }
import ../rules/loom { Loom }
import ../rules/mistake { Mistake }
import ../rules/pattern { Pattern }
import ../rules/symptom { Spot, Symptom }
import ./framing { Zoom }
import ./look { Depth, Look, differ_at, nearest_difference }
import ./patch { Patch }

// The swatch's own mistake comes first. The rest have its picture, and weave a cloth that fits her
// answers.
pub fn rivals_of(catalog: Catalog, symptom: Symptom, swatch: Mistake, look: Look) -> List<Mistake> {
  pattern = catalog.pattern
  shown = look.picture(swatch.loom(pattern))

  // A wide warp has thousands of mistakes, so only those that reach her flaw are woven.
  alike = catalog.mistakes.filter(other => {
    other != swatch
      and may_reach(other, pattern, look.spot.thread, look.spot.row)
      and look.picture(other.loom(pattern)) == shown
  })

  fitting = [swatch] + alike.filter(other => symptom.describes(other, pattern))
  [swatch] + alike.filter(other => weaves_like_any(other, fitting, pattern))
}

fn weaves_like_any(mistake: Mistake, others: [Mistake], pattern: Pattern) -> Bool {
  if others.has(mistake) { return true }
  loom = mistake.loom(pattern)
  others.any(other => first_difference(pattern, loom, other.loom(pattern)) is none)
}

// Where she should look next. It's none if the rivals all have one fix, or all weave one cloth.
pub fn next_look(pattern: Pattern, rivals: [Mistake], flaw: Spot, zoom: Zoom) -> Look? {
  fix = fix_for(rivals[0], pattern)
  if rivals[1..].all(other => fix_for(other, pattern) == fix) { return none }

  (looms, whole) = (rivals.map(rival => rival.loom(pattern)), Patch.whole(pattern))
  nearest = try nearest_difference(pattern, looms, :beneath, whole, flaw)
  (spot, depth) = match nearest_difference(pattern, looms, :face, whole, flaw) {
    some(on_the_face) => (on_the_face, Depth.face)
    none => (nearest, Depth.beneath)
  }

  Look { patch: zoom.around(spot, pattern), spot, depth }
}

// The rivals that give each different picture, in their order.
pub fn choices_at(look: Look, rivals: [Mistake], pattern: Pattern) -> List<List<Mistake>> {
  rivals.group_by(rival => look.picture(rival.loom(pattern))).values()
}
