// The parts of the screen that are only there for practice.
import icons { Icon }
import messages
import ../pictures/loom_part { LoomPart }
import ../rules/check { Check }
import ../rules/fix { Fix }
import ../rules/mistake { Mistake }
import ../words/causes { cause }
import ../words/checks { describe }
import ./practice
import ./question { Question }
import ./search

table Say             | text: Literal? {
  begin               | `Practice on a hidden mistake`
  hint                | `Show me where`
  stop                | `Stop practicing`
  on_the_loom         | `On the practice loom`
  try_fix             | `Make this fix`
  failed              | `The loom is still wrong after that, so the fix was taken back. Try another swatch, or another answer.`
  solved              | `The cloth is whole again`
  it_was(cause: Text) | `You found the hidden mistake. {cause}.`
  again               | `Hide another mistake`
}

Say is translated

pub view PracticeButtons() {
  if practice.hidden is none {
    <button class="small" on.click={practice.begin()}>
      <Icon name={icons.dices}/>{say(:begin)}
    </button>
  } else {
    <div class="row">
      if not practice.is_solved {
        <button class="small" on.click={practice.give_hint()}>
          <Icon name={icons.lightbulb}/>{say(:hint)}
        </button>
      }
      <button class="small" on.click={practice.stop()}>{say(:stop)}</button>
    </div>
  }
}

// What she would see if she walked over to the practice loom and made the check.
pub view PracticeSight(check: Check) {
  loom = practice.loom else return

  <figure class="scene practice-loom">
    <figcaption>{say(:on_the_loom)}</figcaption>
    <LoomPart pattern={search.pattern} loom={loom} check={check}/>
    <p class="sr-only">{describe(check.sight(loom))}</p>
  </figure>
}

pub view TryFix(fix: Fix) {
  <button class="primary" on.click={practice.try_fix(fix)}>{say(:try_fix)}</button>
  if practice.failed_fix == fix { <p class="alert warning" role="alert">{say(:failed)}</p> }
}

pub view Solved(mistake: Mistake) {
  <div class="solved">
    <Icon name={icons.circle_check}/>
    <Question title={say(:solved)} hint={say(:it_was(cause(search.pattern, mistake)))}/>
    <button class="primary" on.click={practice.begin()}>
      <Icon name={icons.dices}/>{say(:again)}
    </button>
  </div>
}
