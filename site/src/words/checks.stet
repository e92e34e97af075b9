// Words for the checks on the loom, and for what they can show.
import locale
import messages
import ../rules/bearing { bearing_of }
import ../rules/check { Check, Sight }
import ../rules/loom { Thread }
import ../rules/pattern { Cords, Pattern }
import ./places { color_name, press_name, way_to_frame, way_to_pedal, way_to_thread }

table Say                                | text: Literal? {
  ask_follow(thread: Int)                | `Where does thread {thread} go?`
  ask_cords(pedal: Int)                  | `Which frames is pedal {pedal} tied to?`
  ask_hanging(frame: Int)                | `How does frame {frame} hang?`
  ask_tread(step: Int)                   | `Which pedal do you press at step {step}?`
  ask_treads(step: Int)                  | `Which pedal or pedals do you press at step {step}?`
  do_follow                              | `Follow that thread from the reed back through the frames.`
  do_cords                               | `Follow each of its cords up to a frame.`
  do_hanging                             | `Look at the cords that it hangs by.`
  do_tread                               | `Weave one round of the pattern as you always do, and count the steps aloud.`
  through(color: Text, frame: Int)       | `The {color} thread runs straight to a heddle on frame {frame}`
  crossing(color: Text, frame: Int, is_left: Bool) | `The {color} thread crosses its {is_left, select, true {left} other {right}} neighbor, to a heddle on frame {frame}`
  broken_heddle(color: Text, frame: Int) | `The {color} thread lies in a broken heddle on frame {frame}`
  no_heddle(color: Text)                 | `The {color} thread passes between the heddles, and through none`
  snapped(color: Text)                   | `The {color} thread has snapped`
  tied_to(count: Int, frames: Text)      | `{count, plural, =0 {It has no cords} one {It is tied to frame {frames}} other {It is tied to frames {frames}}}`
  tight                                  | `Its cords are tight, and it hangs level`
  slack                                  | `Its cords are slack, and it sags`
  presses(pedals: Text)                  | `I press {pedals}`
}

Say is translated

pub fn question_for(pattern: Pattern, check: Check) -> Text {
  say(match check {
    :follow(thread) => :ask_follow(thread + 1)
    :cords(pedal) => :ask_cords(pedal + 1)
    :hanging(frame) => :ask_hanging(frame + 1)
    :tread(step) if pattern.has_pair() => :ask_treads(step + 1)
    :tread(step) => :ask_tread(step + 1)
  })
}

pub fn how_to_check(pattern: Pattern, check: Check) -> Text {
  match check {
    :follow(thread) =>
      "{way_to_thread(pattern, bearing_of(pattern.warp, thread))} {say(:do_follow)}"
    :cords(pedal) => "{way_to_pedal(pattern, pedal)} {say(:do_cords)}"
    :hanging(frame) => "{way_to_frame(pattern, frame)} {say(:do_hanging)}"
    :tread(_) => say(:do_tread)
  }
}

pub fn describe(sight: Sight) -> Text {
  match sight {
    :thread(thread) => describe_thread(thread)
    :tied_to(cords) => describe_cords(cords)
    :hung(is_hung) => say(if is_hung { :tight } else { :slack })
    :presses(press) => say(:presses(press_name(press)))
  }
}

fn describe_thread(thread: Thread) -> Text {
  color = color_name(thread.yarn)
  say(match thread.path {
    :through(frame) if thread.lean == :straight => :through(color, frame + 1)
    :through(frame) => :crossing(color, frame + 1, thread.lean == :from_left)
    :broken_heddle(frame) => :broken_heddle(color, frame + 1)
    :no_heddle => :no_heddle(color)
    :snapped => :snapped(color)
  })
}

fn describe_cords(cords: Cords) -> Text {
  var frames = List<Text>()
  for frame, is_tied in cords {
    if is_tied { frames.push("{frame + 1}") }
  }

  say(:tied_to(frames.size, locale.list(frames)))
}
