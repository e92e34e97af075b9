// What the weaver does at the loom to undo a mistake.
import ./check { is_same_setup }
import ./loom { Loom }
import ./mistake { Mistake }
import ./pattern { Frame, Pattern, Pedal, Press }

pub type Fix =
  | rethread(thread: Size, frame: Frame)
  | new_heddle(thread: Size, frame: Frame)
  | join(thread: Size, frame: Frame)
  | uncross(thread: Size)  // This fix and the next are for a thread and the one to its right.
  | swap_heddles(thread: Size)
  | rethread_each(place: Size, repeat: Size, frame: Frame)
  | rehang(frame: Frame)
  | tie(pedal: Pedal, frame: Frame)
  | untie(pedal: Pedal, frame: Frame)
  | move_tie(pedal: Pedal, from: Frame, to: Frame)
  | correct_step(step: Size, press: Press)
  | reweave(row: Size)

pub fn fix_for(mistake: Mistake, pattern: Pattern) -> Fix {
  require mistake.is_possible(pattern)
  claim result.made_on(mistake.loom(pattern)) == Loom.intended(pattern)
  claim result.suits_the_cords(mistake.loom(pattern))

  match mistake {
    :wrong_frame(thread, _) | :no_heddle(thread) => :rethread(thread, pattern.frame_of(thread))
    :broken_heddle(thread) => :new_heddle(thread, pattern.frame_of(thread))
    :snapped(thread) => :join(thread, pattern.frame_of(thread))
    :crossed(thread) => :uncross(thread)
    :swapped(thread) => :swap_heddles(thread)
    :wrong_in_each_repeat(place, _) =>
      :rethread_each(place, pattern.threading.size, pattern.threading[place])
    :slack_frame(frame) => :rehang(frame)
    :lost_tie(pedal, frame) => :tie(pedal, frame)
    :extra_tie(pedal, frame) => :untie(pedal, frame)
    :moved_tie(pedal, from, to) => :move_tie(pedal, to, from)
    :habit(step, _) => :correct_step(step, pattern.steps[step])
    :misstep(misstep) =>
      :reweave(mistake.loom(pattern).first_miswoven_row(pattern.length()) else misstep.row)
  }
}

// If no check can tell two mistakes apart, they're the same one, or they're both missteps.
pub proof fn one_setup_has_one_fix(pattern: Pattern, a: Mistake, b: Mistake) {
  require a.is_possible(pattern) and b.is_possible(pattern)
  require is_same_setup(a.loom(pattern), b.loom(pattern))
  claim (a is :misstep(_) and b is :misstep(_)) or fix_for(a, pattern) == fix_for(b, pattern)

  a_slip_shows_in_the_threads(pattern, a, b)
  a_slip_shows_in_the_threads(pattern, b, a)
}

proof fn a_slip_shows_in_the_threads(pattern: Pattern, slip: Mistake, other: Mistake) {
  require slip.is_possible(pattern) and other.is_possible(pattern)
  require slip.loom(pattern).threads == other.loom(pattern).threads
  claim if slip is :wrong_in_each_repeat(_, _) { other == slip }

  // It moves two threads a repeat apart, which no other mistake does.
  if slip is :wrong_in_each_repeat(place, frame) {
    (threads, next) = (other.loom(pattern).threads, place + pattern.threading.size)
    prove place % pattern.threading.size == place and next % pattern.threading.size == place

    // So the other has both of them on that frame.
    prove threads[place].path == :through(frame) and threads[next].path == :through(frame)
  }
}

pub fn has_one_fix(mistakes: [Mistake], pattern: Pattern) -> Bool {
  require mistakes.size > 0 and mistakes.all(mistake => mistake.is_possible(pattern))
  claim result
    == every mistake in mistakes { fix_for(mistake, pattern) == fix_for(mistakes[0], pattern) }

  fix = fix_for(mistakes[0], pattern)
  mistakes[1..].all(other => fix_for(other, pattern) == fix)
}

// She isn't told to take off a cord that isn't there, or to tie one that is.
pub spec fn Fix.suits_the_cords(self, loom: Loom) -> Bool {
  match self {
    :tie(pedal, frame) => not loom.ties[pedal][frame]
    :untie(pedal, frame) => loom.ties[pedal][frame]
    :move_tie(pedal, from, to) => loom.ties[pedal][from] and not loom.ties[pedal][to]
    else => true
  }
}

// The loom after the fix has been made. It doesn't look at the pattern, so a fix for some other
// mistake leaves the flaw in place, and may add one.
pub fn Fix.made_on(self, before: Loom) -> Loom {
  require @is_within(before)
  claim never panics

  var loom = before
  match self {
    :rethread(thread, frame) | :new_heddle(thread, frame) => {
      if loom.threads[thread].path != :snapped { loom.threads[thread].path = :through(frame) }
    }
    :join(thread, frame) => {
      if loom.threads[thread].path == :snapped { loom.threads[thread].path = :through(frame) }
    }
    :uncross(thread) => {
      if loom.threads[thread].lean == :from_right {
        loom.threads.swap(thread, thread + 1)
        loom.threads[thread].lean = :straight
        loom.threads[thread + 1].lean = :straight
      }
    }
    :swap_heddles(thread) => {
      loom.threads[thread].path = before.threads[thread + 1].path
      loom.threads[thread + 1].path = before.threads[thread].path
    }
    :rethread_each(place, repeat, frame) => loom.thread_each(place, repeat, frame)
    :rehang(frame) => loom.is_hung[frame] = true
    :tie(pedal, frame) => loom.ties[pedal][frame] = true
    :untie(pedal, frame) => loom.ties[pedal][frame] = false
    :move_tie(pedal, from, to) => {
      loom.ties[pedal][from] = false
      loom.ties[pedal][to] = true
    }
    :correct_step(step, press) => loom.steps[step] = press
    // Taking the cloth back to a row undoes a misstep, if all that's left of the cloth is sound.
    :reweave(row) => if loom.first_miswoven_row(row) is none { loom.misstep = none }
  }

  loom
}

// Whether the loom has the threads or the step that the fix names.
pub fn Fix.is_within(self, loom: Loom) -> Bool {
  match self {
    :rethread(thread, _) | :new_heddle(thread, _) | :join(thread, _) => thread < loom.threads.size
    :uncross(thread) | :swap_heddles(thread) => thread + 1 < loom.threads.size
    :rethread_each(_, repeat, _) => repeat > 0
    :correct_step(step, _) => step < loom.steps.size
    else => true
  }
}
