// How far the weaver has got in her search for one flaw.
import ../rules/catalog { Catalog }
import ../rules/pattern { Pattern }
import ../rules/samples { samples }
import ../rules/symptom { Direction, Spot, Symptom }

const swatches_at_a_time = 12

pub type Stage = asking_direction | asking_rhythm(Direction) | comparing(Symptom)

// A stage holds mistakes and checks for one pattern, so only `start` changes the pattern.
pub var catalog = Catalog(samples[0])
pub var stage = Stage.asking_direction
pub var spot = middle_of(samples[0])
pub var swatches_shown: Size = swatches_at_a_time

pub live pattern = @catalog.pattern

pub fn middle_of(cloth: Pattern) -> Spot {
  Spot { thread: cloth.width() / 2, row: cloth.length() / 2 }
}

pub fn go_to(next: Stage) {
  @stage = next
  Window.focus("question")
}

pub fn point_at(next: Spot) {
  @spot = next
  @swatches_shown = swatches_at_a_time
}

pub fn show_more() { @swatches_shown += swatches_at_a_time }
