// The screen that leads from a flaw to its fix.
import messages
import ../search/inquiry { line_up }
import ./asking { DirectionQuestion, RhythmQuestion }
import ./checking { LoomCheck }
import ./cloth { Cloth }
import ./comparing { Comparison }
import ./looking { SecondLook }
import ./mending { Mending }
import ./practice
import ./practicing { Solved }
import ./search { Visit }
import ./trail { Trail }

table Say  | text: Literal? {
  outdated | `This pattern has since been changed or deleted. This search keeps the old one, and the next will use what is saved now.`
}

Say is translated

// Practice is under way from the start, since its mistake is hidden in the pattern that it began
// with.
live is_under_way = search.stage is not :asking_direction or practice.hidden is not none

task follow_the_shelf {
  run while search.is_outdated and not @is_under_way

  search.start_afresh()
}

pub view Finder() {
  <Cloth/>
  <section class="stage">
    if search.is_outdated and @is_under_way {
      <p class="alert warning" role="status">{say(:outdated)}</p>
    }
    if practice.is_solved and practice.hidden is some(mistake) {
      <Solved mistake={mistake}/>
    } else {
      <Trail/>
      <CurrentStage/>
    }
  </section>
}

view CurrentStage() {
  match search.stage {
    :asking_direction => <DirectionQuestion/>
    :asking_rhythm(direction) => <RhythmQuestion direction={direction}/>
    :comparing(symptom) => <Comparison symptom={symptom}/>
    :looking(visit, look) => <SecondLook visit={visit} look={look}/>
    :at_loom(visit) => <AtLoom visit={visit}/>
  }
}

view AtLoom(visit: Visit) {
  live lineup = line_up(search.catalog, visit.rivals, visit.findings)

  match @lineup.advice {
    :check(check, outcomes) => <LoomCheck lineup={@lineup} check={check} outcomes={outcomes}/>
    :mend(fix, also_undone) => <Mending
      visit={visit}
      suspects={@lineup.suspects}
      also_undone={also_undone}
      fix={fix}
    />
    // She can only record a sight that one of the suspects gives, so there's always one left.
    :nothing_fits => {}
  }
}
