import ../rules/check { Check }
import ../rules/loom { Loom }
import ../rules/pattern { Pattern }
import ./heddles { Heddles }
import ./patch { span_around }
import ./pedals { Pedals }

const steps_shown = 14

// The part of a loom that a check looks at. `partner` is a second thread to mark.
pub view LoomPart(pattern: Pattern, loom: Loom, check: Check, partner: Size? = none) {
  match check {
    :follow(thread) => <Heddles
      pattern={pattern}
      loom={loom}
      marked={[thread, partner else thread]}
      counted={thread}
    />
    :cords(pedal) => <Pedals pattern={pattern} loom={loom} pedal={pedal}/>
    :hanging(frame) => <Pedals pattern={pattern} loom={loom} frame={frame}/>
    :tread(step) => <Steps loom={loom} marked={step}/>
  }
}

// The order of the pedals, with the number of each step under its pedal or its pair.
view Steps(loom: Loom, marked: Size) {
  span = span_around(marked, steps_shown, loom.steps.size)

  <div class="steps" aria-hidden="true">
    for step in span.start..span.end {
      <div class="step" class.marked={step == marked}>
        <div>
          for at, pedal in loom.steps[step].pedals() key at {
            if at > 0 { "+" }
            <b>"{pedal + 1}"</b>
          }
        </div>
        <small>"{step + 1}"</small>
      </div>
    }
  </div>
}
