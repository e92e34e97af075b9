// The single mistakes that the page knows, and what each one does to the loom.
import ./loom { Loom, Stumble }
import ./pattern { Frame, Pattern, Pedal }

pub type Mistake =
  | wrong_frame(thread: Size, frame: Frame)
  | no_heddle(thread: Size)
  | broken_heddle(thread: Size)
  | snapped(thread: Size)
  | crossed(thread: Size)  // It has changed places in the reed with the thread to its right.
  | swapped(thread: Size)  // It's on the frame of the thread to its right, and that one is on its.
  | wrong_in_each_repeat(place: Size, frame: Frame)
  | slack_frame(frame: Frame)
  | loose_tie(pedal: Pedal, frame: Frame)
  | extra_tie(pedal: Pedal, frame: Frame)
  | moved_tie(pedal: Pedal, from: Frame, to: Frame)
  | wrong_step(step: Size, pedal: Pedal)  // She presses this pedal in every round.
  | stumble(Stumble)

// Whether someone who's following the pattern could make this mistake.
pub fn Mistake.is_possible(self, pattern: Pattern) -> Bool {
  Pattern { frames, pedals, ties, threading, steps, .. } = pattern
  width = pattern.width()
  match self {
    :wrong_frame(thread, frame) =>
      thread < width and frame < frames and frame != pattern.frame_of(thread)
    :no_heddle(thread) | :broken_heddle(thread) | :snapped(thread) => thread < width
    :crossed(thread) => thread + 1 < width
    :swapped(thread) =>
      thread + 1 < width and pattern.frame_of(thread) != pattern.frame_of(thread + 1)
    :wrong_in_each_repeat(place, frame) => place < min(threading.size, width - threading.size)
      and frame < frames
      and frame != threading[place]
    :slack_frame(frame) => frame < frames
    :loose_tie(pedal, frame) => pedal < pedals and frame < frames and ties[pedal][frame]
    :extra_tie(pedal, frame) => pedal < pedals and frame < frames and not ties[pedal][frame]
    :moved_tie(pedal, from, to) =>
      pedal < pedals and from < frames and to < frames and ties[pedal][from] and not ties[pedal][to]
    :wrong_step(step, pedal) => step < steps.size and pedal < pedals and pedal != steps[step]
    :stumble(Stumble { row, misstep }) => row < pattern.length() and match misstep {
      :pressed(pedal) => pedal < pedals and pedal != pattern.pedal_of(row)
      :skipped | :doubled => row > 0
    }
  }
}

// The loom that's set up by the pattern, but for this mistake.
pub fn Mistake.loom(self, pattern: Pattern) -> Loom {
  require @is_possible(pattern)
  claim result.threads.size == pattern.width() and result.steps.size == pattern.steps.size

  var loom = Loom.intended(pattern)
  match self {
    :wrong_frame(thread, frame) => loom.threads[thread].path = :through(frame)
    :no_heddle(thread) => loom.threads[thread].path = :no_heddle
    :broken_heddle(thread) => loom.threads[thread].path = :broken_heddle(pattern.frame_of(thread))
    :snapped(thread) => loom.threads[thread].path = :snapped
    :crossed(thread) => {
      loom.threads.swap(thread, thread + 1)
      loom.threads[thread].lean = :from_right
      loom.threads[thread + 1].lean = :from_left
    }
    :swapped(thread) => {
      loom.threads[thread].path = :through(pattern.frame_of(thread + 1))
      loom.threads[thread + 1].path = :through(pattern.frame_of(thread))
    }
    :wrong_in_each_repeat(place, frame) => loom.thread_each(place, pattern.threading.size, frame)
    :slack_frame(frame) => loom.is_hung[frame] = false
    :loose_tie(pedal, frame) => loom.ties[pedal][frame] = false
    :extra_tie(pedal, frame) => loom.ties[pedal][frame] = true
    :moved_tie(pedal, from, to) => {
      loom.ties[pedal][from] = false
      loom.ties[pedal][to] = true
    }
    :wrong_step(step, pedal) => loom.steps[step] = pedal
    :stumble(stumble) => loom.stumble = stumble
  }

  loom
}
