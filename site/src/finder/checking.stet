// Sends the weaver to the loom, to tell apart the mistakes that her cloth can't.
import messages
import ../pictures/loom_part { LoomPart }
import ../rules/check { Check }
import ../search/inquiry { Finding, Lineup, expected_sights }
import ../words/causes { cause }
import ../words/checks { describe, how_to_check, question_for }
import ./looking { FirstCauses }
import ./practicing { PracticeSight }
import ./question { Question }
import ./search

table Say                 | text: Literal? {
  why(count: Int)         | `{count} mistakes weave exactly this cloth, so only the loom can tell them apart.`
  why_lasting(count: Int) | `{count} mistakes could weave your flaw. It may have begun partway, so good cloth before it can’t tell them apart.`
  why_one_row             | `A tie that has just come off, or a frame that has just gone slack, can weave a row like that too. Check before you weave it again.`
  something_else          | `I see something else`
}

Say is translated

pub view LoomCheck(lineup: Lineup, check: Check) {
  (pattern, possible) = (search.pattern, lineup.possible)
  why: Say = match lineup.doubt {
    :one_cloth => :why(lineup.suspects.size)
    :lasting => :why_lasting(lineup.suspects.size)
    :one_row => :why_one_row
  }

  <p class="lead">{say(why)}</p>
  <Question title={question_for(pattern, check)} hint={how_to_check(pattern, check)}/>

  // The key keeps a double press from answering the next check too.
  <div class="choices sights" key={check}>
    <PracticeSight check={check}/>
    for sight in expected_sights(pattern, possible, check) key sight {
      finding = Finding { check, sight }
      fitting = possible.filter(mistake => finding.fits(mistake.loom(pattern)))
      <button class="choice plain" aria-label={describe(sight)} on.click={search.record(finding)}>
        <LoomPart pattern={pattern} loom={fitting[0].loom(pattern)} check={check}/>
        <span>
          <strong>{describe(sight)}</strong>
          if lineup.doubt == :one_cloth {
            for mistake in fitting key mistake { <small>{cause(pattern, mistake)}</small> }
          } else {
            <FirstCauses mistakes={fitting}/>
          }
        </span>
      </button>
    }
  </div>
  <footer class="row">
    <button on.click={search.reject_swatch()}>{say(:something_else)}</button>
  </footer>
}
