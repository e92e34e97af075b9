// The screen that leads from a flaw to its fix.
import ./cloth { Cloth }
import ./asking { DirectionQuestion, RhythmQuestion }
import ./comparing { Comparison }
import ./search

pub view Finder() {
  <Cloth/>
  <section class="stage">
    match search.stage {
      :asking_direction => <DirectionQuestion/>
      :asking_rhythm(direction) => <RhythmQuestion direction={direction}/>
      :comparing(symptom) => <Comparison symptom={symptom}/>
    }
  </section>
}
