// How far the weaver has got in her search for one flaw.
import ../patterns/shelf
import ../rules/catalog { Catalog }
import ../rules/inquiry { Finding }
import ../rules/mistake { Mistake }
import ../rules/pattern { Pattern }
import ../rules/symptom { Direction, Spot, Symptom }

const swatches_at_a_time = 12

pub type Stage = asking_direction | asking_rhythm(Direction) | comparing(Symptom) | at_loom(Visit)

// The swatch that she took to the loom, and what she has found there so far.
pub data Visit { symptom: Symptom, swatch: Mistake, findings: List<Finding> = [] }

// Where Back leads. At the loom, it takes back one finding at a time.
pub fn Stage.before(self) -> Stage? {
  match self {
    :asking_direction => none
    :asking_rhythm(_) => :asking_direction
    :comparing(symptom) => :asking_rhythm(symptom.direction)
    :at_loom(visit) if visit.findings.is_empty() => :comparing(visit.symptom)
    :at_loom(visit) =>
      :at_loom(Visit { ..visit, findings: visit.findings[..visit.findings.size - 1] })
  }
}

// A stage only makes sense for its own pattern. So the search keeps a copy, which another tab can't
// change halfway through.
pub var catalog = Catalog(shelf.last_used())
pub var stage = Stage.asking_direction
pub var spot = middle_of(shelf.last_used())
pub var swatches_shown: Size = swatches_at_a_time

// The swatches that turned out not to agree with the loom. They can still be chosen again.
pub var rejected = List<Mistake>()

pub live pattern = @catalog.pattern

pub fn middle_of(cloth: Pattern) -> Spot {
  Spot { thread: cloth.width() / 2, row: cloth.length() / 2 }
}

pub fn go_to(next: Stage) {
  @stage = next
  Window.focus("question")
}

pub fn change_pattern(next: Pattern) {
  @catalog = Catalog(next)
  start_over()
}

pub fn start_over() {
  @rejected = []
  point_at(middle_of(@pattern))
  go_to(:asking_direction)
}

pub fn point_at(next: Spot) {
  @spot = next
  @swatches_shown = swatches_at_a_time
}

pub fn show_more() { @swatches_shown += swatches_at_a_time }

pub fn record(finding: Finding) {
  :at_loom(visit) = @stage else return
  go_to(:at_loom(Visit { ..visit, findings: visit.findings + [finding] }))
}

pub fn reject_swatch() {
  :at_loom(visit) = @stage else return
  @rejected.push_unique(visit.swatch)
  go_to(:comparing(visit.symptom))
}
