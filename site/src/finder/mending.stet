// The fix, with the loom and the cloth as they are now and as they will be.
import icons { Icon }
import locale
import messages
import ../pictures/framing { patch_for_fix }
import ../pictures/loom_part { LoomPart }
import ../pictures/swatch { Marks, Swatch, marks_of }
import ../rules/bearing { nearer_of_pair }
import ../rules/check { Check }
import ../rules/fix { Fix, fix_for }
import ../rules/loom { Loom }
import ../rules/mistake { Mistake }
import ../rules/symptom { spaced }
import ../search/other_steps { steps_with_picture }
import ../words/causes { cause }
import ../words/fixes { find, instructions, title_of }
import ./practice
import ./practicing { TryFix }
import ./question { Question }
import ./search { Visit }

table Say                              | text: Literal? {
  found                                | `Here is the fix.`
  same_fix(count: Int)                 | `{count} mistakes weave this cloth and leave no trace on the loom. One fix undoes any of them.`
  also_undone(causes: Text)            | `The same fix also undoes these, which look just like it: {causes}`
  other_steps(count: Int, steps: Text) | `{count, plural, one {A misstep at step {steps} looks} other {Missteps at steps {steps} look}} just the same on these threads. First make sure of your row against the large picture.`
  now                                  | `What you should find`
  after                                | `After the fix`
  restored(count: Int)                 | `With this fix, the loom weaves all {count, number} crossings as intended.`
  each_thread                          | `The way to each thread`
  thread(thread: Int)                  | `Thread {thread}.`
  done                                 | `Look for another flaw`
  not_found                            | `That isn’t what I find`
}

Say is translated

pub view Mending(visit: Visit, suspects: List<Mistake>, also_undone: List<Mistake>, fix: Fix) {
  pattern = search.pattern
  mistake = suspects.first_where(suspect => fix_for(suspect, pattern) == fix)
    else panic("the fix is for no suspect")
  loom = mistake.loom(pattern)

  <div class="mending">
    <div class="stack">
      <p class="lead">
        {say(if suspects.size == 1 { :found } else { :same_fix(suspects.size) })}
      </p>
      <Question title={title_of(pattern, fix)} hint={causes_of(suspects)}/>
      if not also_undone.is_empty() {
        <p class="muted also-undone">{say(:also_undone(causes_of(also_undone)))}</p>
      }
      if fix is :reweave(row) { <OtherSteps visit={visit} row={row}/> }
      <Instructions fix={fix}/>
      <p class="restored">
        <Icon name={icons.circle_check}/>
        {say(:restored(pattern.width() * pattern.length()))}
      </p>
      <footer class="row">
        if practice.hidden is none {
          <button class="primary" on.click={search.start_over()}>{say(:done)}</button>
        } else {
          <TryFix fix={fix}/>
        }
        <button on.click={search.reject_swatch()}>{say(:not_found)}</button>
      </footer>
    </div>
    <Scene class="before" caption={say(:now)} loom={loom} mistake={mistake} fix={fix}/>
    <Scene
      class="after"
      caption={say(:after)}
      loom={fix.made_on(loom)}
      mistake={mistake}
      fix={fix}
    />
  </div>
}

fn causes_of(mistakes: [Mistake]) -> Text {
  mistakes.map(mistake => "{cause(search.pattern, mistake)}.").join(" ")
}

// Warns her if she may have pointed at the wrong row, and so would start again at the wrong step.
view OtherSteps(visit: Visit, row: Size) {
  live steps = steps_with_picture(search.catalog, visit.swatch)
    .filter(step => step != search.pattern.step_of(row))

  if @steps.is_empty() { return }
  <p class="alert warning">
    {say(:other_steps(@steps.size, locale.list(@steps.map(step => "{step + 1}"))))}
  </p>
}

view Instructions(fix: Fix) {
  <ol class="instructions">
    for at, instruction in instructions(search.pattern, fix) key at { <li>{instruction}</li> }
  </ol>
  if fix is :rethread_each(place, repeat, _) {
    <details>
      <summary>{say(:each_thread)}</summary>
      <ul class="each-thread">
        for thread in spaced(place, repeat, search.pattern.width()) {
          <li><b>{say(:thread(thread + 1))}</b> " {find(search.pattern, thread)}"</li>
        }
      </ul>
    </details>
  }
}

// The part of the loom that the fix changes, above the cloth that this loom weaves.
view Scene(caption: Str, loom: Loom, mistake: Mistake, fix: Fix, ...figure) {
  pattern = search.pattern
  marks = if fix is :reweave(row) {
    Marks { direction: :across, lines: [row] }
  } else {
    marks_of(mistake, pattern)
  }

  <figure class="scene" ...>
    <figcaption>{caption}</figcaption>
    if place_of(fix) is some((check, partner)) {
      <LoomPart pattern={pattern} loom={as_pictured(loom, fix)} check={check} partner={partner}/>
    }
    <Swatch
      pattern={pattern}
      loom={loom}
      patch={patch_for_fix(fix, mistake, pattern, search.spot)}
      marks={marks}
    />
  </figure>
}

// A misstep leaves no trace in the order of the pedals, so that's drawn as the marked row had it.
fn as_pictured(loom: Loom, fix: Fix) -> Loom {
  :reweave(row) = fix else return loom
  var pictured = loom
  pictured.steps[row % loom.steps.size] = loom.press_of(row)
  pictured
}

// Where on the loom a fix is made, with the second thread if it's for two. Weaving again has a
// place only if she starts on a pair, whose pedals are marked.
fn place_of(fix: Fix) -> (Check, Size?)? {
  match fix {
    :rethread(thread, _) | :new_heddle(thread, _) | :join(thread, _) => (:follow(thread), none)
    :rethread_each(place, _, _) => (:follow(place), none)
    :uncross(left) | :swap_heddles(left) => {
      (counted, other) = nearer_of_pair(search.pattern.warp, left)
      (:follow(counted), other)
    }
    :rehang(frame) => (:hanging(frame), none)
    :tie(pedal, _) | :untie(pedal, _) | :move_tie(pedal, _, _) => (:cords(pedal), none)
    :correct_step(step, _) => (:tread(step), none)
    :reweave(row) if search.pattern.press_of(row) is :two(_) =>
      (:tread(search.pattern.step_of(row)), none)
    :reweave(_) => none
  }
}
