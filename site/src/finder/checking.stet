// Sends the weaver to the loom, to tell apart the mistakes that her cloth can't.
import messages
import ../pictures/loom_part { LoomPart }
import ../rules/check { Check }
import ../search/inquiry { Finding, Lineup, Outcome }
import ../words/checks { describe, how_to_check, question_for }
import ./cause_list { AllCauses, FirstCauses }
import ./practicing { PracticeSight }
import ./question { Question }
import ./search

table Say                 | text: Literal? {
  why(count: Int)         | `{count} mistakes weave exactly this cloth, so only the loom can tell them apart.`
  why_lasting(count: Int) | `{count} mistakes could weave your flaw. It may have begun partway, so good cloth before it can’t tell them apart.`
  why_one_row             | `A tie that has just come off, or a frame that has just gone slack, can weave a row like that too. Check before you weave it again.`
  something_else          | `I see something else`
}

Say is translated

pub view LoomCheck(lineup: Lineup, check: Check, outcomes: List<Outcome>) {
  pattern = search.pattern
  why: Say = match lineup.doubt {
    :one_cloth => :why(lineup.suspects.size)
    :lasting => :why_lasting(lineup.suspects.size)
    :one_row => :why_one_row
  }

  <p class="lead">{say(why)}</p>
  <Question title={question_for(pattern, check)} hint={how_to_check(pattern, check)}/>

  // The key keeps a double press from answering the next check too.
  <div class="choices sights" key={check}>
    <PracticeSight check={check}/>
    for outcome in outcomes key outcome.sight {
      Outcome { sight, causes } = outcome
      <button
        class="choice plain"
        aria-label={describe(sight)}
        on.click={search.record(Finding { check, sight })}
      >
        <LoomPart pattern={pattern} loom={causes[0].loom(pattern)} check={check}/>
        <span>
          <strong>{describe(sight)}</strong>
          // The causes of one cloth are listed in full, as they were on its swatch. The other
          // doubts can take in a long run of skipped steps.
          if lineup.doubt == :one_cloth {
            <AllCauses mistakes={causes}/>
          } else {
            <FirstCauses mistakes={causes}/>
          }
        </span>
      </button>
    }
  </div>
  <footer class="row">
    <button on.click={search.reject_swatch()}>{say(:something_else)}</button>
  </footer>
}
