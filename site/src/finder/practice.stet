// A make-believe loom with a mistake hidden in it, for someone who has no flawed cloth at hand.
import ../pictures/framing { page_at }
import ../rules/fix { Fix }
import ../rules/loom { Loom }
import ../rules/mistake { Mistake }
import ../rules/symptom { direction_of, nearest_line, symptom_of }
import ./hiding { mistake_to_hide }
import ./search

pub var hidden: Mistake? = none
pub var is_solved = false

// The last fix that she tried in vain. It's taken back, so the loom never has two mistakes.
pub var failed_fix: Fix? = none

// This is none unless she's practicing.
pub live loom = @hidden.map(mistake => {
  if @is_solved { Loom.intended(search.pattern) } else { mistake.loom(search.pattern) }
})

pub fn begin() {
  stop()
  seed = u64(Random.below(1 << 31))
  @hidden = mistake_to_hide(search.catalog, page_at(search.spot, search.pattern), seed)
}

pub fn stop() {
  (@hidden, @is_solved, @failed_fix) = (none, false, none)
  search.start_over()
}

// Answers the questions for her, and points at the flaw.
pub fn give_hint() {
  mistake = @hidden else return
  line = nearest_line(mistake, search.pattern, search.spot) else return
  search.point_at(search.spot.on_line(direction_of(mistake), line))
  search.go_to(:comparing(symptom_of(mistake, search.pattern)))
}

pub fn try_fix(fix: Fix) {
  flawed = @loom else return
  if fix.made_on(flawed) == Loom.intended(search.pattern) {
    @is_solved = true
    Window.focus("question")
  } else {
    @failed_fix = fix
  }
}
