// The swatch that she took, which is all that's known of her cloth until she takes a second look.
import ../pictures/framing { Zoom }
import ../pictures/patch { Patch, Span }
import ../rules/loom { Loom }
import ../rules/mistake { Mistake }
import ../rules/pattern { Pattern }
import ../rules/symptom { Spot }
import ./look { Look, look_at_swatch, shows_flaw, shows_flaw_at }

// It was drawn from this `mistake`, and every later look has its `zoom`.
pub data TakenSwatch { mistake: Mistake, look: Look, zoom: Zoom }

pub fn TakenSwatch.new(
  mistake: Mistake,
  pattern: Pattern,
  pointed: Spot,
  zoom: Zoom,
) -> TakenSwatch {
  TakenSwatch { mistake, look: look_at_swatch(mistake, pattern, pointed, zoom), zoom }
}

pub fn TakenSwatch.has_flaw(self, pattern: Pattern) -> Bool { shows_flaw(@look, pattern, @mistake) }

// Her own flaw started no later than this row, but how much earlier isn't known.
pub fn TakenSwatch.first_flawed_row(self, pattern: Pattern) -> Size {
  require @has_flaw(pattern)
  claim @look.patch.rows.start <= result <= @look.spot.row
  claim any thread in @look.patch.threads.start..@look.patch.threads.end {
    shows_flaw_at(Spot { thread, row: result }, @look.depth, pattern, @mistake)
  }

  claim every spot: Spot {
    if @look.patch.has(spot) and spot.row < result {
      not shows_flaw_at(spot, @look.depth, pattern, @mistake)
    }
  }

  start = @look.patch.rows.start
  start + @look.rows_alike(@mistake.loom(pattern), Loom.intended(pattern), start)
}

// The swatch's rows from the first that shows its flaw.
pub fn TakenSwatch.flawed_part(self, pattern: Pattern) -> Look {
  require @has_flaw(pattern)
  claim shows_flaw(result, pattern, @mistake)

  rows = Span { ..@look.patch.rows, start: @first_flawed_row(pattern) }
  Look { ..@look, patch: Patch { ..@look.patch, rows } }
}
