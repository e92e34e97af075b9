// The few weaving words that the page uses, for someone who has never sat at a loom.
import messages
import ./rules/pattern { Kind }

table Say      | text: Literal? {
  title        | `New to the loom?`
  warp         | `Warp`
  warp_means   | `The lengthwise threads, which carry the stripes.`
  weft         | `Weft`
  weft_means   | `The yarn that goes across, one row at a time.`
  frame        | `Frame`
  frame_means  | `It lifts a set of threads, so that the weft passes under them.`
  frame_pulled | `It carries a set of threads. The weft passes over them when a pedal pulls it down. Otherwise it rises, and the weft passes under them.`
  heddle       | `Heddle`
  heddle_means | `An eye on a frame, which holds one thread.`
  tie          | `Tie`
  tie_means    | `A cord that makes a pedal raise a frame.`
  tie_pulls    | `A cord that makes a pedal pull a frame down.`
  reed         | `Reed`
  reed_means   | `The comb in front of the frames, which keeps the threads in order.`
}

Say is translated

fn entries(kind: Kind) -> List<(Say, Say)> {
  [
    (:warp, :warp_means),
    (:weft, :weft_means),
    (:frame, if kind == :pulling { :frame_pulled } else { :frame_means }),
    (:heddle, :heddle_means),
    (:tie, if kind == :pulling { :tie_pulls } else { :tie_means }),
    (:reed, :reed_means),
  ]
}

pub view Glossary(kind: Kind) {
  <details class="glossary">
    <summary>{say(:title)}</summary>
    <dl>
      for at, entry in entries(kind) key at {
        <div><dt>{say(entry.0)}</dt><dd>{say(entry.1)}</dd></div>
      }
    </dl>
  </details>
}
