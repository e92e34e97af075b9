// The form in which the weaver enters her pattern, beside the cloth that it weaves.
import messages
import ../pictures/framing { Zoom }
import ../pictures/swatch { Swatch }
import ../rules/bearing { stripes }
import ../rules/loom { Loom }
import ../rules/pattern { Pattern, max_frames, max_pedals }
import ../rules/symptom { Spot }
import ../words/places { sizes_of }
import ../words/problems { explain }
import ./draft { Draft }
import ./fields { KindPicker, Stripes, TieUp, YarnPicker }
import ./shelf

table Say            | text: Literal? {
  title              | `Your pattern`
  hint               | `Count threads and pedals from your left, and frames from the front.`
  name               | `Name`
  frames             | `Frames`
  pedals             | `Pedals`
  weft               | `Weft`
  threading          | `The frame of each thread`
  threading_hint     | `One repeat, from the left edge. If the borders differ, type the whole warp.`
  unused(count: Int) | `{count, plural, one {# place of the threading goes} other {# places of the threading go}} unused, since it is longer than the warp.`
  steps              | `The order of the pedals`
  steps_hint         | `One round, with a pedal for each row. For two pedals at once, type 1+2.`
  name_taken         | `Another pattern has this name.`
  changed            | `This pattern has been changed in another tab. Give yours a new name, to keep both.`
  save               | `Save and use`
  cancel             | `Cancel`
}

Say is translated

type Reading = ready(Pattern) | unfinished(problem: Text)

fn read(draft: Draft, replaces: Pattern?) -> Reading {
  pattern = draft.pattern() catch problem { return :unfinished(explain(draft, problem)) }
  if not shelf.is_taken(pattern.name, replaces) { return :ready(pattern) }
  :unfinished(say(if replaces?.name == pattern.name { :changed } else { :name_taken }))
}

pub view Editor(edit draft: Draft, replaces: Pattern?, on.save: Pattern, on.cancel) {
  live reading = read(@draft, replaces)

  <header class="screen-header">
    <hgroup class="question"><h2>{say(:title)}</h2><p>{say(:hint)}</p></hgroup>
  </header>
  <form class="editor" on.submit={if @reading is :ready(pattern) { on.save(pattern) }}>
    <div class="stack">
      <label>{say(:name)} <input id="pattern-name" maxlength="60" value={edit @draft.name}/></label>
      <LoomFields draft={edit @draft}/>
      <label>
        {say(:threading)}
        <textarea rows="1" aria-label={say(:threading)} value={edit @draft.threading}></textarea>
        <small>{say(:threading_hint)}</small>
      </label>
      if @draft.unused_places() is some(count) and count > 0 {
        <p class="alert unused" role="status">{say(:unused(count))}</p>
      }
      <KindPicker kind={edit @draft.kind}/>
      <TieUp draft={edit @draft}/>
      <label>
        {say(:steps)}
        <textarea rows="1" aria-label={say(:steps)} value={edit @draft.steps}></textarea>
        <small>{say(:steps_hint)}</small>
      </label>
      <Stripes draft={edit @draft}/>
    </div>
    <aside class="scene">
      match @reading {
        :ready(pattern) => <Preview pattern={pattern}/>
        :unfinished(problem) => <p class="alert warning" role="status">{problem}</p>
      }
      <div class="row">
        <button class="primary" disabled={@reading is :unfinished(_)}>{say(:save)}</button>
        <button type="button" on.click={on.cancel()}>{say(:cancel)}</button>
      </div>
    </aside>
  </form>
}

view LoomFields(edit draft: Draft) {
  <div class="loom-fields">
    <label>
      {say(:frames)}
      <select value={edit @draft.frames}>
        for count in 2..=max_frames { <option value={count}>"{count}"</option> }
      </select>
    </label>
    <label>
      {say(:pedals)}
      <select value={edit @draft.pedals}>
        for count in 2..=max_pedals { <option value={count}>"{count}"</option> }
      </select>
    </label>
    <label>{say(:weft)} <YarnPicker yarn={edit @draft.weft} label={say(:weft)}/></label>
  </div>
}

// The cloth at its left edge, above a band of all its stripes.
view Preview(pattern: Pattern) {
  <figure class="preview">
    <Swatch
      pattern={pattern}
      loom={Loom.intended(pattern)}
      patch={Zoom.wide.around(Spot { thread: 0, row: 0 }, pattern)}
    />
    <svg
      class="band"
      viewBox="0 0 {pattern.width()} 1"
      preserveAspectRatio="none"
      aria-hidden="true"
    >
      for stripe in stripes(pattern.warp) key stripe.start {
        <rect
          x={stripe.start}
          width={stripe.end - stripe.start}
          height="1"
          fill={stripe.yarn.color}
        />
      }
    </svg>
    <figcaption>{sizes_of(pattern)}</figcaption>
  </figure>
}
