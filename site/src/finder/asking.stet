// The two questions about how the flaw looks. Each answer is pictured in the weaver's own pattern.
import messages
import ../pictures/framing { changes, patch_for }
import ../pictures/swatch { FlawedSwatch }
import ../rules/mistake { Mistake }
import ../rules/symptom { Direction, Rhythm, Symptom, fitting, nearest_first }
import ./question { Question }
import ./search

table Say                   | text: Literal? {
  which_way                 | `Which way does the flaw run?`
  from_the_bench            | `Look at the cloth from your bench, on the side that faces up.`
  along                     | `Along the cloth`
  along_hint                | `It runs toward you, and follows a lengthwise thread.`
  across                    | `Across the cloth`
  across_hint               | `It runs from edge to edge, and follows a row.`
  how_often                 | `How does it repeat?`
  look_across               | `Look from one edge to the other for more lines like it.`
  look_back                 | `Look back over what you have woven for more lines like it.`
  once                      | `Just once`
  once_hint                 | `The rest of the cloth is sound.`
  every_threads(count: Int) | `{count, plural, one {In every thread} other {Every # threads}}`
  every_rows(count: Int)    | `{count, plural, one {In every row} other {Every # rows}}`
  each_repeat_hint          | `It comes back once in each repeat.`
  more_often                | `More often`
  more_often_hint           | `It comes back several times in each repeat.`
  cannot_tell               | `I can’t tell`
}

Say is translated

pub view DirectionQuestion() {
  <Question title={say(:which_way)} hint={say(:from_the_bench)}/>
  <div class="choices answers">
    for direction in Direction.all {
      <Answer
        symptom={Symptom { direction, rhythm: :once }}
        title={direction_name(direction)}
        hint={say(if direction == :along { :along_hint } else { :across_hint })}
        on.choose={search.go_to(:asking_rhythm(direction))}
      />
    }
  </div>
}

pub view RhythmQuestion(direction: Direction) {
  <Question
    title={say(:how_often)}
    hint={say(if direction == :along { :look_across } else { :look_back })}
  />
  <div class="choices answers">
    for rhythm in Rhythm.all {
      symptom = Symptom { direction, rhythm }
      <Answer
        symptom={symptom}
        title={rhythm_name(symptom)}
        hint={say(rhythm_hint(rhythm))}
        on.choose={search.go_to(:comparing(symptom))}
      />
    }
  </div>
  <footer class="row">
    <button on.click={search.go_to(:comparing(Symptom { direction, rhythm: none }))}>
      {say(:cannot_tell)}
    </button>
  </footer>
}

// An answer is left out if no mistake in this pattern fits it.
view Answer(symptom: Symptom, title: Str, hint: Str, on.choose) {
  live example = plainest_example(symptom)

  mistake = @example else return
  patch = patch_for(mistake, search.pattern, search.middle_of(search.pattern), :wide)

  <button class="choice plain lit" aria-label={title} on.click={on.choose()}>
    <FlawedSwatch
      pattern={search.pattern}
      mistake={mistake}
      direction={symptom.direction}
      patch={patch}
    />
    <span><strong>{title}</strong><small>{hint}</small></span>
  </button>
}

// Of the mistakes near the middle of the cloth, the one that changes most of its own lines. She
// hasn't pointed yet, so they're all within reach, and the likelier causes come first.
fn plainest_example(symptom: Symptom) -> Mistake? {
  middle = search.middle_of(search.pattern)
  mistakes = fitting(search.catalog, symptom)
  nearby =
    nearest_first(mistakes, search.pattern, middle, symptom.direction, reach: Int.max_value())
  nearby.first_items(8).max_by(mistake => {
    changes(mistake, search.pattern, patch_for(mistake, search.pattern, middle, :close)).size
  })
}

pub fn direction_name(direction: Direction) -> Text {
  say(if direction == :along { :along } else { :across })
}

pub fn rhythm_name(symptom: Symptom) -> Text {
  say(match (symptom.rhythm else return say(:cannot_tell)) {
    :once => :once
    :each_repeat if symptom.direction == :along => :every_threads(search.pattern.threading.size)
    :each_repeat => :every_rows(search.pattern.steps.size)
    :more_often => :more_often
  })
}

table rhythm_hint(rhythm: Rhythm) -> Say {
  :once        => :once_hint
  :each_repeat => :each_repeat_hint
  :more_often  => :more_often_hint
}
