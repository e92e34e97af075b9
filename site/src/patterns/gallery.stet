// The patterns to choose from.
import messages
import ../finder/search
import ../pictures/framing { Zoom }
import ../pictures/swatch { Swatch }
import ../rules/loom { Loom }
import ../rules/pattern { Pattern }
import ../words/places { sizes_of }
import ./shelf

table Say               | text: Literal? {
  title                 | `Which pattern is on your loom?`
  hint                  | `Choose one, or enter your own. Yours are kept in this browser.`
  use                   | `Use this`
  use_named(name: Text) | `Use {name}`
  in_use                | `On the loom`
}

Say is translated

pub view Gallery(on.use: Pattern) {
  <header class="screen-header">
    <hgroup class="question">
      <h2 id="patterns" tabindex="-1">{say(:title)}</h2><p>{say(:hint)}</p>
    </hgroup>
  </header>
  <ul class="gallery">
    for pattern in shelf.all key pattern.name {
      <Card pattern={pattern} on.use={on.use(pattern)}/>
    }
  </ul>
}

view Card(pattern: Pattern, on.use) {
  is_in_use = pattern == search.pattern

  <li class="scene" aria-current={if is_in_use { "true" }}>
    <Swatch
      pattern={pattern}
      loom={Loom.intended(pattern)}
      patch={Zoom.wide.around(search.middle_of(pattern), pattern)}
    />
    <hgroup><h3>{pattern.name}</h3><p>{sizes_of(pattern)}</p></hgroup>
    <div class="row">
      if is_in_use {
        <span class="status success">{say(:in_use)}</span>
      } else {
        <button aria-label={say(:use_named(pattern.name))} on.click={on.use()}>{say(:use)}</button>
      }
    </div>
  </li>
}
