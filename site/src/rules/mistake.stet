// The single mistakes that the page knows, and what each one does to the loom. Her feet can make a
// misstep, at one row, or have a habit, in every round. A slip is a mistake in setting up the loom.
import ./loom { Crossing, Loom, Misstep }
import ./pattern { Frame, Pattern, Pedal, Press }

pub type Mistake =
  | wrong_frame(thread: Size, frame: Frame)
  | no_heddle(thread: Size)
  | broken_heddle(thread: Size)
  | snapped(thread: Size)
  | crossed(thread: Size)  // It has changed places in the reed with the thread to its right.
  | swapped(thread: Size)  // It's on the frame of the thread to its right, and that one is on its.
  | wrong_in_each_repeat(place: Size, frame: Frame)
  | slack_frame(frame: Frame)
  | lost_tie(pedal: Pedal, frame: Frame)
  | extra_tie(pedal: Pedal, frame: Frame)
  | moved_tie(pedal: Pedal, from: Frame, to: Frame)
  | habit(step: Size, press: Press)  // She presses this in every round.
  | misstep(Misstep)

// Whether someone who's following the pattern could make this mistake.
pub fn Mistake.is_possible(self, pattern: Pattern) -> Bool {
  Pattern { frames, pedals, ties, threading, steps, .. } = pattern
  width = pattern.width()
  match self {
    :wrong_frame(thread, frame) =>
      thread < width and frame < frames and frame != pattern.frame_of(thread)
    :no_heddle(thread) | :broken_heddle(thread) | :snapped(thread) => thread < width
    :crossed(thread) => thread + 1 < width
    :swapped(thread) =>
      thread + 1 < width and pattern.frame_of(thread) != pattern.frame_of(thread + 1)
    :wrong_in_each_repeat(place, frame) => place < min(threading.size, width - threading.size)
      and frame < frames
      and frame != threading[place]
    :slack_frame(frame) => frame < frames
    :lost_tie(pedal, frame) => pedal < pedals and frame < frames and ties[pedal][frame]
    :extra_tie(pedal, frame) => pedal < pedals and frame < frames and not ties[pedal][frame]
    :moved_tie(pedal, from, to) =>
      pedal < pedals and from < frames and to < frames and ties[pedal][from] and not ties[pedal][to]
    :habit(step, press) => step < steps.size and can_press_instead(pattern, steps[step], press)
    :misstep(Misstep { row, kind }) => row < pattern.length() and match kind {
      :pressed(press) => can_press_instead(pattern, pattern.press_of(row), press)
      :skipped | :doubled => row > 0
    }
  }
}

// Whether she could press this by mistake, in place of what's due.
fn can_press_instead(pattern: Pattern, due: Press, press: Press) -> Bool {
  if press == due or press.highest() >= pattern.pedals { return false }
  if press is :one(_) and due is :one(_) { return true }

  // One pedal is right, and the other has been replaced, left out or added.
  is_half_right = due.has(press.lowest()) or due.has(press.highest())
  (is_half_right and pattern.has_pair()) or pattern.steps.has(press)
}

// The loom that's set up by the pattern, but for this mistake.
pub fn Mistake.loom(self, pattern: Pattern) -> Loom {
  require @is_possible(pattern)
  claim result.threads.size == pattern.width() and result.steps.size == pattern.steps.size
  claim never panics

  var loom = Loom.intended(pattern)
  match self {
    :wrong_frame(thread, frame) => loom.threads[thread].path = :through(frame)
    :no_heddle(thread) => loom.threads[thread].path = :no_heddle
    :broken_heddle(thread) => loom.threads[thread].path = :broken_heddle(pattern.frame_of(thread))
    :snapped(thread) => loom.threads[thread].path = :snapped
    :crossed(thread) => {
      loom.threads.swap(thread, thread + 1)
      loom.threads[thread].lean = :from_right
      loom.threads[thread + 1].lean = :from_left
    }
    :swapped(thread) => {
      loom.threads[thread].path = :through(pattern.frame_of(thread + 1))
      loom.threads[thread + 1].path = :through(pattern.frame_of(thread))
    }
    :wrong_in_each_repeat(place, frame) => loom.thread_each(place, pattern.threading.size, frame)
    :slack_frame(frame) => loom.is_hung[frame] = false
    :lost_tie(pedal, frame) => loom.ties[pedal][frame] = false
    :extra_tie(pedal, frame) => loom.ties[pedal][frame] = true
    :moved_tie(pedal, from, to) => {
      loom.ties[pedal][from] = false
      loom.ties[pedal][to] = true
    }
    :habit(step, press) => loom.steps[step] = press
    :misstep(misstep) => loom.misstep = misstep
  }

  loom
}

// Every crossing of a mistake's cloth is the one that the pattern and that mistake call for.
pub proof fn weaves_the_mistake(pattern: Pattern, mistake: Mistake, thread: Size, row: Size) {
  require mistake.is_possible(pattern) and thread < pattern.width()
  claim mistake.loom(pattern).crossing(thread, row) == woven_with(mistake, pattern, thread, row)
}

// On either kind of loom, a thread that nothing can lift is under the weft in every row.
pub proof fn unlifted_threads_stay_under(
  pattern: Pattern,
  mistake: Mistake,
  thread: Size,
  row: Size,
) {
  require mistake.is_possible(pattern) and thread < pattern.width()
  require mistake == :slack_frame(pattern.frame_of(thread))
    or mistake == :no_heddle(thread)
    or mistake == :broken_heddle(thread)
  claim mistake.loom(pattern).crossing(thread, row) == :weft_on_top(pattern.warp[thread])
}

// This works a crossing out from the pattern alone. It must stay apart from Loom, which it checks.
spec fn woven_with(mistake: Mistake, pattern: Pattern, thread: Int, row: Int) -> Crossing {
  if mistake is :snapped(at) and at == thread { return :gap }
  yarn = pattern.warp[if mistake is :crossed(left) { exchanged(thread, left) } else { thread }]
  frame = lifted_by(mistake, pattern, thread) else return :weft_on_top(yarn)
  is_up = rises(mistake, pattern, pressed_at(mistake, pattern, row), frame)
  if is_up { :thread_on_top(yarn) } else { :weft_on_top(yarn) }
}

spec fn exchanged(thread: Int, left: Int) -> Int {
  if thread == left { left + 1 } else if thread == left + 1 { left } else { thread }
}

spec fn lifted_by(mistake: Mistake, pattern: Pattern, thread: Int) -> Frame? {
  repeat = pattern.threading.size
  match mistake {
    :no_heddle(at) | :broken_heddle(at) if at == thread => none
    :wrong_frame(at, frame) if at == thread => frame
    :wrong_in_each_repeat(place, frame) if place == thread % repeat => frame
    :crossed(left) | :swapped(left) => pattern.threading[exchanged(thread, left) % repeat]
    else => pattern.threading[thread % repeat]
  }
}

spec fn pressed_at(mistake: Mistake, pattern: Pattern, row: Int) -> Press {
  round = pattern.steps.size
  match mistake {
    :habit(step, press) if step == row % round => press
    :misstep(Misstep { row: at, kind: :pressed(press) }) if at == row => press
    :misstep(Misstep { row: at, kind: :skipped }) if at <= row => pattern.steps[(row + 1) % round]
    :misstep(Misstep { row: at, kind: :doubled }) if at <= row => pattern.steps[(row - 1) % round]
    else => pattern.steps[row % round]
  }
}

spec fn rises(mistake: Mistake, pattern: Pattern, press: Press, frame: Frame) -> Bool {
  if mistake == :slack_frame(frame) { return false }
  is_moved = has_cord(mistake, pattern, press.lowest(), frame)
    or has_cord(mistake, pattern, press.highest(), frame)
  if pattern.kind == :pulling { not is_moved } else { is_moved }
}

spec fn has_cord(mistake: Mistake, pattern: Pattern, pedal: Pedal, frame: Frame) -> Bool {
  match mistake {
    :lost_tie(at, lost) | :moved_tie(at, lost, _) if at == pedal and lost == frame => false
    :extra_tie(at, gained) | :moved_tie(at, _, gained) if at == pedal and gained == frame => true
    else => pattern.ties[pedal][frame]
  }
}
