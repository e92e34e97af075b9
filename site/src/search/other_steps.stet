// Her cloth has no row numbers, so she may have pointed at a row that only looks like hers.
import ../rules/catalog { Catalog }
import ../rules/loom { Loom, Misstep }
import ./taken_swatch { TakenSwatch }

// The steps at which a misstep gives this swatch's picture in other rows, on the same threads. Her
// own cloth goes on for many rounds, so those rows may be past the last that the page weaves.
pub fn steps_with_picture(catalog: Catalog, swatch: TakenSwatch) -> List<Size> {
  (pattern, look) = (catalog.pattern, swatch.look)
  (shown, intended) = (swatch.mistake.loom(pattern), Loom.intended(pattern))
  (round, rows) = (pattern.steps.size, look.patch.rows)

  // Every misstep can be made in the second round, but not in the very first row.
  missteps = catalog.mistakes.filter_map(mistake => {
    if mistake is :misstep(misstep) and misstep.row / round == 1 { some(misstep) } else { none }
  })

  // The swatch is held against the intended cloth at each other step of the round.
  var steps = List<Size>(), loom = copy intended
  for start in rows.start + 1..rows.start + round {
    sound_rows = look.rows_alike(shown, intended, start)
    if sound_rows == rows.size() { continue }

    // A misstep counts at the first row that it spoils, which has to be the first where the two
    // differ. So each misstep of that row's step is moved there, and tried.
    row = start + sound_rows
    for misstep in missteps {
      if pattern.step_of(misstep.row) != pattern.step_of(row) { continue }
      loom.misstep = Misstep { ..misstep, row }
      if look.rows_alike(shown, loom, start) == rows.size() {
        steps.push_unique(pattern.step_of(row))
      }
    }
  }

  steps.sorted()
}
