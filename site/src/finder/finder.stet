// The screen that leads from a flaw to its fix.
import ../rules/inquiry { advise, still_standing, suspects }
import ./asking { DirectionQuestion, RhythmQuestion }
import ./checking { LoomCheck }
import ./cloth { Cloth }
import ./comparing { Comparison }
import ./looking { SecondLook }
import ./mending { Mending }
import ./practice
import ./practicing { Solved }
import ./search { Visit }
import ./trail { Trail }

pub view Finder() {
  <Cloth/>
  <section class="stage">
    if practice.is_solved and practice.hidden is some(mistake) {
      <Solved mistake={mistake}/>
    } else {
      <Trail/>
      <CurrentStage/>
    }
  </section>
}

view CurrentStage() {
  match search.stage {
    :asking_direction => <DirectionQuestion/>
    :asking_rhythm(direction) => <RhythmQuestion direction={direction}/>
    :comparing(symptom) => <Comparison symptom={symptom}/>
    :looking(visit, look) => <SecondLook visit={visit} look={look}/>
    :at_loom(visit) => <AtLoom visit={visit}/>
  }
}

view AtLoom(visit: Visit) {
  live remaining = suspects(search.catalog, visit.chosen(search.pattern), visit.findings)

  // These weave other cloth, but she wasn't asked to look at it, since they have the same fix.
  live others = still_standing(search.pattern, visit.rivals, visit.findings)
    .filter(rival => not @remaining.has(rival))

  match advise(search.pattern, @remaining) {
    :look(check) => <LoomCheck suspects={@remaining} others={@others} check={check}/>
    :mend(fix) => <Mending suspects={@remaining} others={@others} fix={fix}/>
    // She can only record a sight that one of the suspects gives, so there's always one left.
    :nothing_fits => {}
  }
}
