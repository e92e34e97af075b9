// Sends the weaver to another part of her cloth, to tell apart the mistakes that look the same in
// the swatch she chose.
import messages
import ../pictures/framing { changes }
import ../pictures/swatch { Swatch }
import ../rules/loom { Loom }
import ../rules/mistake { Mistake }
import ../search/choices { choices_at }
import ../search/look { Look }
import ../words/places { way_to_spot }
import ./cause_list { FirstCauses }
import ./practice
import ./question { Question }
import ./search { Visit }

table Say      | text: Literal? {
  why          | `Other mistakes look the same in that swatch, so take a second look.`
  which        | `Which picture matches your cloth at this place?`
  her_flaw     | `Your flaw`
  practice     | `The practice cloth at this place`
  sound        | `No other flaw here`
  flawed       | `A flaw here too`
  none_matches | `No picture matches`
}

Say is translated

pub view SecondLook(visit: Visit, look: Look) {
  pattern = search.pattern

  <p class="lead">{say(:why)}</p>
  <Question title={say(:which)} hint={way_to_spot(pattern, visit.swatch.look.spot, look.spot)}/>

  // The key keeps a double press from answering the next look too.
  <div class="choices looks" class.far={visit.swatch.zoom == :wide} key={look.spot}>
    <figure class="her-flaw">
      <Picture loom={visit.swatch.mistake.loom(pattern)} look={visit.swatch.look}/>
      <figcaption>{say(:her_flaw)}</figcaption>
    </figure>
    if practice.loom is some(loom) {
      <figure class="scene practice-cloth">
        <Picture loom={loom} look={look}/>
        <figcaption>{say(:practice)}</figcaption>
      </figure>
    }
    for rivals in choices_at(look, visit.rivals, pattern) key rivals[0] {
      <Choice rivals={rivals} visit={visit} look={look}/>
    }
  </div>
  <footer class="row">
    <button on.click={search.go_to(:comparing(visit.symptom))}>{say(:none_matches)}</button>
  </footer>
}

// One picture, with the mistakes that weave it. It may also take in the flaw that she knows of.
view Choice(rivals: List<Mistake>, visit: Visit, look: Look) {
  pattern = search.pattern
  is_sound = changes(rivals[0], pattern, look.patch).all(spot => visit.swatch.look.patch.has(spot))

  <button class="choice plain" on.click={search.choose_picture(rivals)}>
    <Picture loom={rivals[0].loom(pattern)} look={look}/>
    <span>
      <strong>
        {say(if is_sound { :sound } else { :flawed })}
      </strong>
      <FirstCauses mistakes={rivals}/>
    </span>
  </button>
}

view Picture(loom: Loom, look: Look) {
  <Swatch pattern={search.pattern} loom={loom} patch={look.patch} spot={look.spot}/>
}
