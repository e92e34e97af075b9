// A troubleshooter for a foot loom, which works back from a flaw in the cloth to its cause.
import locale
import messages
import site
import widgets/tabs
import ./finder/finder { Finder }
import ./finder/search
import ./glossary { Glossary }
import ./patterns/patterns { Patterns }

const config = site.Config { base: "./" }

table Say  | text: Literal? {
  title    | `Finding the Crossed Thread`
  tagline  | `From a line in your cloth to the thread, pedal or tie that made it.`
  screens  | `Screens`
  finder   | `Find a flaw`
  patterns | `Patterns`
}

Say is translated

type Screen = finder | patterns

var screen = Screen.finder

// The glossary explains the loom in the form while she's looking at that, and else the one in use.
live kind = match patterns.kind_in_form {
  some(entered) if @screen == :patterns => entered
  else => search.pattern.kind
}

view Page() {
  <div class="page">
    <header class="masthead">
      <hgroup><h1>{say(:title)}</h1><p>{say(:tagline)}</p></hgroup>
      <tabs.Tabs
        id="screens"
        aria-label={say(:screens)}
        items={Screen.all}
        selected={@screen}
        on.select={@screen = value}
      >
        view label(tab) {
          {say(if tab == :finder { :finder } else { :patterns })}
        }
      </tabs.Tabs>
      <OtherLanguage/>
    </header>
    <main>
      <tabs.Panel id="screens">
        match @screen {
          :finder => <Finder/>
          :patterns => <Patterns on.ready={@screen = :finder}/>
        }
      </tabs.Panel>
    </main>
    <footer><Glossary kind={@kind}/></footer>
  </div>
}

// A plain file host goes by the document's name, and Stet's own server by `lang`.
view OtherLanguage() {
  if locale.language() == "es" {
    <a href="index.html?lang=en" lang="en">"English"</a>
  } else {
    <a href="index.es.html?lang=es" lang="es">"Español"</a>
  }
}
