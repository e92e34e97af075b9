// Words for each fix.
import messages
import ../rules/bearing { bearing_of, nearer_of_pair, stripe_at }
import ../rules/fix { Fix }
import ../rules/pattern { Frame, Pattern, Pedal, Press }
import ../rules/symptom { spaced }
import ./places {
  color_name, press_name, stripe_name, way_to_frame, way_to_pedal, way_to_press, way_to_thread,
}

table Say                                  | text: Literal? {
  rethread(thread: Int, frame: Int)        | `Move thread {thread} to frame {frame}`
  new_heddle(thread: Int)                  | `Give thread {thread} a new heddle`
  join(thread: Int)                        | `Join thread {thread}`
  uncross(left: Int, right: Int)           | `Uncross threads {left} and {right}`
  swap_heddles(left: Int, right: Int)      | `Swap the heddles of threads {left} and {right}`
  rethread_each(count: Int, frame: Int)    | `Move {count} threads to frame {frame}`
  rehang(frame: Int)                       | `Hang frame {frame} again`
  tie(pedal: Int, frame: Int)              | `Tie pedal {pedal} to frame {frame}`
  untie(pedal: Int, frame: Int)            | `Untie pedal {pedal} from frame {frame}`
  move_tie(pedal: Int, from: Int, to: Int) | `Move pedal {pedal}’s tie from frame {from} to frame {to}`
  correct_step(step: Int, pedals: Text)    | `Press {pedals} at step {step}`
  reweave                                  | `Weave again from the marked row`
  with_neighbor(is_left: Bool)             | `You need that thread and its {is_left, select, true {left} other {right}} neighbor.`
  at_border(stripe: Text, color: Text, other: Text) | `At the right side of {stripe}, take the {color} thread and the {other} one that have changed places.`
  count_the_gap                            | `Count the empty place as a thread.`
  do_rethread(frame: Int)                  | `Draw the thread out, and pass it through a heddle on frame {frame}. If none is free there, tie one from string.`
  do_new_heddle(frame: Int)                | `Cut away the broken heddle, and tie a new one round the thread on frame {frame}.`
  do_join(color: Text, frame: Int)         | `Knot on a length of {color} yarn, and pass it through its heddle on frame {frame}.`
  do_reed                                  | `Bring it back through its own place in the reed, and pin it to the cloth.`
  do_uncross                               | `Draw both out of the reed, but leave them in their heddles.`
  do_straighten                            | `Pass each through the reed straight in front of its heddle, and pin both to the cloth.`
  do_swap(left: Int, right: Int)           | `Draw both out. Pass the left one through a heddle on frame {left}, and the right one through a heddle on frame {right}.`
  do_reed_both                             | `Bring each back through its own place in the reed, and pin both to the cloth.`
  do_each(repeat: Int)                     | `Do the same {repeat, plural, one {with every thread} other {every # threads}} to the right, as far as the edge.`
  do_rehang                                | `Tighten the cords that it hangs by, until it is level with the others.`
  do_tie(pedal: Int, frame: Int)           | `Tie a cord from pedal {pedal} to frame {frame}, as long as the others.`
  do_untie(pedal: Int, frame: Int)         | `Take off the cord that joins pedal {pedal} to frame {frame}.`
  do_correct_step(step: Int, steps: Int)   | `Press it at step {step} of the {steps} in every round. Nothing on the loom has to change.`
  do_press_alone(step: Int, steps: Int)    | `Press it by itself at step {step} of the {steps} in every round. Nothing on the loom has to change.`
  do_press_both(step: Int, steps: Int)     | `Press just those two together at step {step} of the {steps} in every round. Nothing on the loom has to change.`
  do_unweave(row: Int)                     | `Take the weft out, back to and including the row that the arrows mark. That is row {row} of the large picture.`
  do_reweave(step: Int, pedals: Text)      | `Start again at step {step}, with {pedals}.`
}

Say is translated

pub fn title_of(pattern: Pattern, fix: Fix) -> Text {
  say(match fix {
    :rethread(thread, frame) => :rethread(thread + 1, frame + 1)
    :new_heddle(thread, _) => :new_heddle(thread + 1)
    :join(thread, _) => :join(thread + 1)
    :uncross(thread) => :uncross(thread + 1, thread + 2)
    :swap_heddles(thread) => :swap_heddles(thread + 1, thread + 2)
    :rethread_each(place, repeat, frame) =>
      :rethread_each(spaced(place, repeat, pattern.width()).size, frame + 1)
    :rehang(frame) => :rehang(frame + 1)
    :tie(pedal, frame) => :tie(pedal + 1, frame + 1)
    :untie(pedal, frame) => :untie(pedal + 1, frame + 1)
    :move_tie(pedal, from, to) => :move_tie(pedal + 1, from + 1, to + 1)
    :correct_step(step, press) => :correct_step(step + 1, press_name(press))
    :reweave(_) => :reweave
  })
}

// The instructions, which start with the way to the thread, the pedal or the frame.
pub fn instructions(pattern: Pattern, fix: Fix) -> List<Text> {
  match fix {
    :rethread(thread, frame) => [find(pattern, thread), say(:do_rethread(frame + 1)), say(:do_reed)]
    :new_heddle(thread, frame) => [find(pattern, thread), say(:do_new_heddle(frame + 1))]
    :join(thread, frame) => [
      "{find(pattern, thread)} {say(:count_the_gap)}",
      say(:do_join(color_name(pattern.warp[thread]), frame + 1)),
      say(:do_reed),
    ]
    :uncross(thread) => [find_crossed(pattern, thread), say(:do_uncross), say(:do_straighten)]
    :swap_heddles(thread) => [
      find_pair(pattern, thread),
      say(:do_swap(pattern.frame_of(thread) + 1, pattern.frame_of(thread + 1) + 1)),
      say(:do_reed_both),
    ]
    :rethread_each(place, repeat, frame) =>
      instructions(pattern, :rethread(place, frame)) + [say(:do_each(repeat))]
    :rehang(frame) => [way_to_frame(pattern, frame), say(:do_rehang)]
    :tie(pedal, frame) => [way_to_pedal(pattern, pedal), tying(pattern, pedal, frame)]
    :untie(pedal, frame) => [way_to_pedal(pattern, pedal), untying(pattern, pedal, frame)]
    :move_tie(pedal, from, to) => [
      way_to_pedal(pattern, pedal),
      untying(pattern, pedal, from),
      tying(pattern, pedal, to),
    ]
    :correct_step(step, press) => [way_to_press(pattern, press), pressing(pattern, step, press)]
    :reweave(row) => [say(:do_unweave(row + 1)), starting_again(pattern, row)]
  }
}

pub fn find(pattern: Pattern, thread: Size) -> Text {
  way_to_thread(pattern, bearing_of(pattern.warp, thread))
}

fn find_pair(pattern: Pattern, left: Size) -> Text {
  (counted, other) = nearer_of_pair(pattern.warp, left)
  "{find(pattern, counted)} {say(:with_neighbor(other < counted))}"
}

// Threads of two colors blur the border between their stripes, so there's nothing to count from.
fn find_crossed(pattern: Pattern, left: Size) -> Text {
  (yarn, other) = (pattern.warp[left], pattern.warp[left + 1])
  stripe = stripe_at(pattern.warp, left)
  if yarn != other and stripe.start < left {
    return say(:at_border(stripe_name(pattern, stripe), color_name(yarn), color_name(other)))
  }

  // A stripe of one thread has moved, and may have merged with the next of its color. So she counts
  // by the stripes as they lie now.
  var crossed = copy pattern
  crossed.warp.swap(left, left + 1)
  find_pair(crossed, left)
}

fn tying(pattern: Pattern, pedal: Pedal, frame: Frame) -> Text {
  "{say(:do_tie(pedal + 1, frame + 1))} {way_to_frame(pattern, frame)}"
}

fn untying(pattern: Pattern, pedal: Pedal, frame: Frame) -> Text {
  "{say(:do_untie(pedal + 1, frame + 1))} {way_to_frame(pattern, frame)}"
}

// If the order has pairs, she may be pressing the right pedal already, along with a wrong one.
fn pressing(pattern: Pattern, step: Size, press: Press) -> Text {
  steps = pattern.steps.size
  say(match press {
    :two(_) => :do_press_both(step + 1, steps)
    :one(_) if pattern.has_pair() => :do_press_alone(step + 1, steps)
    :one(_) => :do_correct_step(step + 1, steps)
  })
}

fn starting_again(pattern: Pattern, row: Size) -> Text {
  press = pattern.press_of(row)
  start = say(:do_reweave(pattern.step_of(row) + 1, press_name(press)))
  if press is :two(_) { "{start} {way_to_press(pattern, press)}" } else { start }
}
