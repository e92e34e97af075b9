// A troubleshooter for a foot loom, which works back from a flaw in the cloth to its cause.
import messages
import site
import ./finder/finder { Finder }

const config = site.Config { base: "./" }

table Say | text: Literal? {
  title   | `Finding the Crossed Thread`
  tagline | `From a line in your cloth to the thread, pedal or tie that made it.`
}

Say is translated

view Page() {
  <div class="page">
    <header class="masthead">
      <hgroup><h1>{say(:title)}</h1><p>{say(:tagline)}</p></hgroup>
    </header>
    <main><Finder/></main>
  </div>
}
