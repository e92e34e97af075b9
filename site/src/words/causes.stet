// Words for each mistake.
import messages
import ../rules/loom { Misstep }
import ../rules/mistake { Mistake }
import ../rules/pattern { Pattern, Press }
import ./places { press_name }

table Say                                         | text: Literal? {
  wrong_frame(thread: Int, frame: Int, right: Int) | `Thread {thread} is on frame {frame}, not {right}`
  no_heddle(thread: Int)                          | `Thread {thread} missed its heddle`
  broken_heddle(thread: Int)                      | `The heddle of thread {thread} has broken`
  snapped(thread: Int)                            | `Thread {thread} has snapped, and left a gap`
  crossed(left: Int, right: Int)                  | `Threads {left} and {right} are crossed`
  swapped(left: Int, right: Int)                  | `Threads {left} and {right} are on each other’s frames`
  each_repeat(place: Int, frame: Int, right: Int) | `Thread {place} of each repeat is on frame {frame}, not {right}`
  slack_frame(frame: Int)                         | `Frame {frame} hangs slack, and never rises`
  lost_tie(pedal: Int, frame: Int)                | `Pedal {pedal} has lost its tie to frame {frame}`
  extra_tie(pedal: Int, frame: Int)               | `Pedal {pedal} has an extra tie, to frame {frame}`
  moved_tie(pedal: Int, frame: Int, right: Int)   | `Pedal {pedal} is tied to frame {frame}, not {right}`
  habit(step: Int, pedal: Int, right: Int)        | `Step {step} is always woven with pedal {pedal}, not {right}`
  pressed(row: Int, pedal: Int, right: Int)       | `Row {row} was woven with pedal {pedal}, not {right}`
  step_with_pair(step: Int, pressed: Text, right: Text) | `Step {step} is always woven with {pressed}, not {right}`
  row_with_pair(row: Int, pressed: Text, right: Text) | `Row {row} was woven with {pressed}, not {right}`
  alone(pedal: Int)                               | `pedal {pedal} alone`
  skipped(row: Int)                               | `A step was skipped at row {row}`
  doubled(row: Int)                               | `A step was woven twice at row {row}`
}

Say is translated

pub fn cause(pattern: Pattern, mistake: Mistake) -> Text {
  say(match mistake {
    :wrong_frame(thread, frame) => :wrong_frame(thread + 1, frame + 1, pattern.frame_of(thread) + 1)
    :no_heddle(thread) => :no_heddle(thread + 1)
    :broken_heddle(thread) => :broken_heddle(thread + 1)
    :snapped(thread) => :snapped(thread + 1)
    :crossed(thread) => :crossed(thread + 1, thread + 2)
    :swapped(thread) => :swapped(thread + 1, thread + 2)
    :wrong_in_each_repeat(place, frame) =>
      :each_repeat(place + 1, frame + 1, pattern.frame_of(place) + 1)
    :slack_frame(frame) => :slack_frame(frame + 1)
    :lost_tie(pedal, frame) => :lost_tie(pedal + 1, frame + 1)
    :extra_tie(pedal, frame) => :extra_tie(pedal + 1, frame + 1)
    :moved_tie(pedal, from, to) => :moved_tie(pedal + 1, to + 1, from + 1)
    :habit(step, press) => match (press, pattern.steps[step]) {
      (:one(pedal), :one(right)) => :habit(step + 1, pedal + 1, right + 1)
      (_, right) => :step_with_pair(step + 1, beside_a_pair(press), beside_a_pair(right))
    }
    :misstep(Misstep { row, kind }) => match kind {
      :pressed(press) => match (press, pattern.press_of(row)) {
        (:one(pedal), :one(right)) => :pressed(row + 1, pedal + 1, right + 1)
        (_, right) => :row_with_pair(row + 1, beside_a_pair(press), beside_a_pair(right))
      }
      :skipped => :skipped(row + 1)
      :doubled => :doubled(row + 1)
    }
  })
}

fn beside_a_pair(press: Press) -> Text {
  if press is :one(pedal) { say(:alone(pedal + 1)) } else { press_name(press) }
}
