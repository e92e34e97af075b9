// The few weaving words that the page uses, for someone who has never sat at a loom.
import messages

table Say      | text: Literal? {
  title        | `New to the loom?`
  warp         | `Warp`
  warp_means   | `The lengthwise threads, which carry the stripes.`
  weft         | `Weft`
  weft_means   | `The yarn that goes across, one row at a time.`
  frame        | `Frame`
  frame_means  | `It lifts a set of threads, so that the weft passes under them.`
  heddle       | `Heddle`
  heddle_means | `An eye on a frame, which holds one thread.`
  tie          | `Tie`
  tie_means    | `A cord that makes a pedal raise a frame.`
  reed         | `Reed`
  reed_means   | `The comb in front of the frames, which keeps the threads in order.`
}

Say is translated

const entries: List<(Say, Say)> = [
  (:warp, :warp_means),
  (:weft, :weft_means),
  (:frame, :frame_means),
  (:heddle, :heddle_means),
  (:tie, :tie_means),
  (:reed, :reed_means),
]

pub view Glossary() {
  <details class="glossary">
    <summary>{say(:title)}</summary>
    <dl>
      for at, entry in entries key at {
        <div><dt>{say(entry.0)}</dt><dd>{say(entry.1)}</dd></div>
      }
    </dl>
  </details>
}
