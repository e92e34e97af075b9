// How far the weaver has got in her search for one flaw.
import ../patterns/shelf
import ../pictures/framing { Zoom }
import ../rules/catalog { Catalog }
import ../rules/mistake { Mistake }
import ../rules/pattern { Pattern }
import ../rules/symptom { Direction, Spot, Symptom }
import ../search/inquiry { Finding, rivals_after_check }
import ../search/look { Look }
import ../search/next_look { next_look }
import ../search/rivals { rivals_of }
import ../search/taken_swatch { TakenSwatch }

const swatches_at_a_time = 12

pub type Stage =
  | asking_direction
  | asking_rhythm(Direction)
  | comparing(Symptom)
  | looking(Visit, Look)
  | at_loom(Visit)

// The swatch that she took, and what she has seen since, in her cloth and on the loom.
pub data Visit {
  symptom: Symptom,
  swatch: TakenSwatch,
  rivals: List<Mistake>,  // These fit every picture that she has chosen, and her findings.
  findings: List<Finding> = [],
  before: Stage,
}

// A mistake that weaves the cloth that the search is going on with.
pub fn Visit.chosen(self) -> Mistake { @rivals[0] }

// Where Back leads. It takes back one finding or one look at a time.
pub fn Stage.before(self) -> Stage? {
  match self {
    :asking_direction => none
    :asking_rhythm(_) => :asking_direction
    :comparing(symptom) => :asking_rhythm(symptom.direction)
    :looking(visit, _) | :at_loom(visit) => visit.before
  }
}

// A stage only makes sense for its own pattern. So the search keeps a copy, which another tab can't
// change halfway through.
pub var catalog = Catalog(shelf.last_used())
pub var stage = Stage.asking_direction
pub var spot = middle_of(shelf.last_used())
pub var swatches_shown: Size = swatches_at_a_time

// She has said that her cloth was fine until now.
pub var was_fine = false

// A mistake from each cloth that turned out not to agree with the loom. It can still be chosen
// again.
pub var rejected = List<Mistake>()

pub live pattern = @catalog.pattern
pub live is_outdated = shelf.current(@pattern.name) != @pattern

pub fn middle_of(cloth: Pattern) -> Spot {
  Spot { thread: cloth.width() / 2, row: cloth.length() / 2 }
}

pub fn go_to(next: Stage) {
  @stage = next
  Window.focus("question")
}

pub fn change_pattern(next: Pattern) {
  @catalog = Catalog(next)
  start_over()
}

pub fn start_over() {
  start_afresh()
  Window.focus("question")
}

// Forgets the search, and takes its pattern as that's saved now.
pub fn start_afresh() {
  if @is_outdated { @catalog = Catalog(shelf.current(@pattern.name)) }
  @stage = :asking_direction
  @rejected = []
  @was_fine = false
  point_at(middle_of(@pattern))
}

pub fn point_at(next: Spot) {
  @spot = next
  @swatches_shown = swatches_at_a_time
}

pub fn set_was_fine(is_on: Bool) {
  @was_fine = is_on
  @swatches_shown = swatches_at_a_time
}

pub fn show_more() { @swatches_shown += swatches_at_a_time }

pub fn choose_swatch(symptom: Symptom, mistake: Mistake, zoom: Zoom) {
  swatch = TakenSwatch(mistake, @pattern, @spot, zoom)
  rivals = rivals_of(@catalog, symptom, swatch)
  go_on(Visit { symptom, swatch, rivals, before: :comparing(symptom) })
}

pub fn choose_picture(rivals: List<Mistake>) {
  :looking(visit, _) = @stage else return
  go_on(Visit { ..visit, rivals, before: @stage })
}

// Once a check has cleared the lasting rivals, her cloth can tell the rest apart.
pub fn record(finding: Finding) {
  :at_loom(visit) = @stage else return
  findings = visit.findings + [finding]
  rivals = rivals_after_check(@catalog, visit.rivals, findings)
  go_on(Visit { ..visit, rivals, findings, before: @stage })
}

fn go_on(visit: Visit) {
  match next_look(@pattern, visit.rivals, visit.swatch) {
    some(look) => go_to(:looking(visit, look))
    none => go_to(:at_loom(visit))
  }
}

pub fn reject_swatch() {
  :at_loom(visit) = @stage else return
  @rejected.push_unique(visit.chosen())
  go_to(:comparing(visit.symptom))
}
