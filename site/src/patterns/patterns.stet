// The screen for choosing, entering and deleting patterns.
import json { Json }
import messages
import storage
import widgets/dialog
import ../finder/practice
import ../finder/search
import ../rules/pattern { Pattern, ties_of }
import ./draft { Draft, DraftStripe }
import ./editor { Editor }
import ./gallery { Gallery }
import ./shelf

table Say                     | text: Literal? {
  my_pattern                  | `My pattern`
  copy_of(name: Text)         | `My {name}`
  delete_question(name: Text) | `Delete {name}?`
  delete_detail               | `This can’t be undone.`
  delete                      | `Delete`
}

Say is translated

// A new pattern starts as a simple twill, so that there's cloth to look at from the first.
const blank = Draft {
  name: "",
  frames: 4,
  pedals: 4,
  stripes: [
    DraftStripe { id: 1, yarn: :red, threads: 12 },
    DraftStripe { id: 2, yarn: :indigo, threads: 36 },
  ],
  threading: "1 2 3 4",
  ties: ties_of([[0, 1], [1, 2], [2, 3], [0, 3]]),
  steps: "1 2 3 4",
  weft: :white,
}

// The open form is kept for as long as its tab, since a change of language loads the page again.
data Form { draft: Draft, replaces: Pattern? }
Form is Json { is_saved = true }

live kept = storage.slot<Form?>("crossed-thread-form", none, area: :session)

// These aren't the view's own vars, so that a half-filled form outlasts a look at the other screen.
var is_editing = @kept.value is not none
var draft = @kept.value?.draft else blank

// The saved pattern that's being changed, as it was when she opened it. It's none for a new one.
var replaces = @kept.value?.replaces

pub live kind_in_form = if @is_editing { some(@draft.kind) } else { none }

task keep_form {
  restart on @is_editing, @draft, @replaces

  form = if @is_editing { some(Form { draft: @draft, replaces: @replaces }) } else { none }
  if form != @kept.value { @kept.set(form) }
}

fn open_editor(start: Draft, take saved_as: Pattern?) {
  (@is_editing, @draft, @replaces) = (true, start, saved_as)
  Window.focus("pattern-name")
}

// The page's own patterns stay as they are, so changing one makes a copy.
fn change(pattern: Pattern) {
  if shelf.is_own(pattern) { return open_editor(Draft.of(pattern), pattern) }
  open_editor(Draft { ..Draft.of(pattern), name: say(:copy_of(pattern.name)) }, none)
}

fn close_editor() {
  @is_editing = false
  Window.focus("patterns")
}

fn put_on_loom(pattern: Pattern) {
  shelf.remember_use(pattern.name)
  search.change_pattern(pattern)
  practice.stop()
}

action delete(name: Text) {
  skip if running

  is_sure = await dialog.confirm(
    say(:delete_question(name)),
    detail: say(:delete_detail),
    accept: say(:delete),
    is_destructive: true,
  )
  if not is_sure { return }
  shelf.delete(name)
  if search.pattern.name == name { put_on_loom(shelf.last_used()) }
}

// `on.ready` is sent when she has put a pattern on the loom.
pub view Patterns(on.ready) {
  fn use(pattern: Pattern) {
    put_on_loom(pattern)
    on.ready()
  }

  fn save(pattern: Pattern) {
    shelf.keep(pattern, @replaces)
    @is_editing = false
    use(pattern)
  }

  if @is_editing {
    <Editor
      draft={edit @draft}
      replaces={@replaces}
      on.save={save(value)}
      on.cancel={close_editor()}
    />
  } else {
    <Gallery
      on.use={use(value)}
      on.new={open_editor(Draft { ..blank, name: say(:my_pattern) }, none)}
      on.change={change(value)}
      on.delete={delete(value.name)}
    />
  }
  <dialog.ConfirmDialog/>
}
