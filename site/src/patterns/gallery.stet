// The patterns to choose from.
import icons { Icon }
import messages
import ../finder/search
import ../pictures/framing { Zoom }
import ../pictures/swatch { Swatch }
import ../rules/loom { Loom }
import ../rules/pattern { Pattern }
import ../words/places { kind_name, sizes_of }
import ./shelf

table Say                  | text: Literal? {
  title                    | `Which pattern is on your loom?`
  hint                     | `Choose one, or enter your own. Yours are kept in this browser.`
  new                      | `Enter your own`
  use                      | `Use this`
  use_named(name: Text)    | `Use {name}`
  in_use                   | `On the loom`
  change                   | `Change`
  change_named(name: Text) | `Change {name}`
  delete_named(name: Text) | `Delete {name}`
  some_unread(count: Int)  | `{count, plural, one {# saved pattern couldn’t be read. Its text is} other {# saved patterns couldn’t be read. Their text is}} still kept in this browser.`
  all_unread               | `Your saved patterns couldn’t be read. Their text is still kept in this browser.`
}

Say is translated

pub view Gallery(on.use: Pattern, on.new, on.change: Pattern, on.delete: Pattern) {
  <header class="screen-header">
    <hgroup class="question">
      <h2 id="patterns" tabindex="-1">{say(:title)}</h2><p>{say(:hint)}</p>
    </hgroup>
    <button class="primary" on.click={on.new()}><Icon name={icons.plus}/>{say(:new)}</button>
  </header>
  if shelf.is_unreadable {
    <p class="alert warning unread">{say(:all_unread)}</p>
  } else if shelf.unreadable_count > 0 {
    <p class="alert warning unread">{say(:some_unread(shelf.unreadable_count))}</p>
  }
  <ul class="gallery" tabindex="-1">
    for pattern in shelf.all key pattern.name {
      <Card
        pattern={pattern}
        on.use={on.use(pattern)}
        on.change={on.change(pattern)}
        on.delete={on.delete(pattern)}
      />
    }
  </ul>
}

view Card(pattern: Pattern, on.use, on.change, on.delete) {
  is_in_use = pattern == search.pattern

  <li class="scene" aria-current={if is_in_use { "true" }}>
    <Swatch
      pattern={pattern}
      loom={Loom.intended(pattern)}
      patch={Zoom.wide.around(search.middle_of(pattern), pattern)}
    />
    <hgroup>
      <h3>{pattern.name}</h3>
      <p>{sizes_of(pattern)}</p>
      <p class="kind">{kind_name(pattern.kind)}</p>
    </hgroup>
    <div class="row">
      if is_in_use {
        <span class="status success">{say(:in_use)}</span>
      } else {
        <button aria-label={say(:use_named(pattern.name))} on.click={on.use()}>{say(:use)}</button>
      }
      <button class="ghost" aria-label={say(:change_named(pattern.name))} on.click={on.change()}>
        {say(:change)}
      </button>
      if shelf.is_own(pattern) {
        <button
          class="ghost icon"
          aria-label={say(:delete_named(pattern.name))}
          on.click={on.delete()}
        >
          <Icon name={icons.trash_2}/>
        </button>
      }
    </div>
  </li>
}
