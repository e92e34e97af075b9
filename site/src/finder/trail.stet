// The steps of the search. Each one that's done shows its answer, and leads back to its question.
import icons { Icon }
import messages
import ./asking { direction_name, rhythm_name }
import ./search { Stage }

table Say   | text: Literal? {
  steps     | `Steps`
  direction | `Direction`
  rhythm    | `Repeat`
  swatch    | `Swatch`
  loom      | `At the loom`
  back      | `Back`
}

Say is translated

const titles: List<Say> = [:direction, :rhythm, :swatch, :loom]

data Done { answer: Text, stage: Stage }

pub view Trail() {
  live done = steps_before(search.stage)

  <nav class="trail" aria-label={say(:steps)}>
    <ol>
      for at, title in titles key at {
        <li aria-current={if at == @done.size { "step" }}>
          if @done.get(at) is some(step) {
            <button class="link" on.click={search.go_to(step.stage)}>{step.answer}</button>
          } else {
            {say(title)}
          }
        </li>
      }
    </ol>
    if search.stage.before() is some(earlier) {
      <button class="ghost small" on.click={search.go_to(earlier)}>
        <Icon name={icons.arrow_left}/>
        {say(:back)}
      </button>
    }
  </nav>
}

fn steps_before(stage: Stage) -> List<Done> {
  (answer, earlier): (Text, Stage) = match stage {
    :asking_direction => return []
    :asking_rhythm(direction) => (direction_name(direction), :asking_direction)
    :comparing(symptom) => (rhythm_name(symptom), :asking_rhythm(symptom.direction))
    :looking(visit, _) => return steps_before(:comparing(visit.symptom))
    :at_loom(visit) => (say(:swatch), :comparing(visit.symptom))
  }

  steps_before(earlier) + [Done { answer, stage: earlier }]
}
