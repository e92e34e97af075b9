// A troubleshooter for a foot loom, which works back from a flaw in the cloth to its cause.
import site
import ./pictures/patch { Patch }
import ./pictures/weave { Weave }
import ./rules/loom { Loom }
import ./rules/samples { samples }
import ./rules/symptom { Spot }

const config = site.Config { base: "./" }

view Page() {
  <main>
    <h1>"Finding the Crossed Thread"</h1>
    for pattern in samples key pattern.name {
      patch = Patch.around(Spot { thread: 0, row: 0 }, 144, 42, pattern)
      <svg viewBox="0 0 {patch.width()} {patch.height()}" role="img" aria-label={pattern.name}>
        <Weave loom={Loom.intended(pattern)} weft={pattern.weft} patch={patch}/>
      </svg>
    }
  </main>
}
