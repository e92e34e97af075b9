// Cuts patches out of plain pictures of cloth. Like those, a patch has its first row first.
import ../rules/helpers as rule_helpers { picture }
import ../rules/loom { Loom }
import ./patch { Patch }

pub fn cut_out(cloth: [Text], patch: Patch) -> List<Text> {
  rows = cloth[patch.rows.start..patch.rows.end]
  rows.map(row => Text(row[patch.threads.start..patch.threads.end]))
}

pub fn cloth_at(loom: Loom, patch: Patch) -> List<Text> {
  cut_out(picture(loom, rows: patch.rows.end), patch)
}

// A patch as `cloth_in` reads it from the page, which has the last row at the top, and shows the
// weft where a thread has snapped.
pub fn as_drawn(rows: [Text]) -> List<Text> { rows.reversed().map(row => row.replace("_", ".")) }
