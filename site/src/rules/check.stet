// What the weaver can look at on the loom, and what she'd see there.
import ./loom { Loom, Thread }
import ./pattern { Cords, Frame, Pattern, Pedal, Press, max_frames, max_pedals }

pub type Check =
  | cords(pedal: Pedal)    // Which frames is this pedal tied to?
  | hanging(frame: Frame)  // Is this frame's hanging cord tight?
  | tread(step: Size)      // What does she press at this step?
  | follow(thread: Size)   // Where does this thread go, from the reed back?

pub type Sight = tied_to(Cords) | hung(Bool) | presses(Press) | thread(Thread)

pub fn Check.sight(self, loom: Loom) -> Sight {
  match self {
    :cords(pedal) => :tied_to(loom.ties[pedal])
    :hanging(frame) => :hung(loom.is_hung[frame])
    :tread(step) => :presses(loom.steps[step])
    :follow(thread) => :thread(loom.threads[thread])
  }
}

// Whether a loom that's set up for this pattern has the part that the check looks at.
pub fn Check.is_possible(self, pattern: Pattern) -> Bool {
  match self {
    :cords(pedal) => pedal < pattern.pedals
    :hanging(frame) => frame < pattern.frames
    :tread(step) => step < pattern.steps.size
    :follow(thread) => thread < pattern.width()
  }
}

// The looms are alike in everything that a check can look at.
pub spec fn is_same_setup(a: Loom, b: Loom) -> Bool {
  a.threads == b.threads and a.ties == b.ties and a.is_hung == b.is_hung and a.steps == b.steps
}

// Finds a check that comes out differently on two looms, trying the quick ones first. A misstep
// leaves no trace on the loom, so there's none if that's all that differs.
pub fn check_between(a: Loom, b: Loom) -> Check? {
  require a.threads.size == b.threads.size and a.steps.size == b.steps.size
  claim if result is some(check) { check.sight(a) != check.sight(b) }
  claim if result is some(:tread(step)) { step < a.steps.size }
  claim if result is some(:follow(thread)) { thread < a.threads.size }
  claim (result is none) == is_same_setup(a, b)

  for pedal in 0..max_pedals {
    if a.ties[pedal] != b.ties[pedal] { return :cords(pedal) }
  }

  for frame in 0..max_frames {
    if a.is_hung[frame] != b.is_hung[frame] { return :hanging(frame) }
  }

  for step in 0..a.steps.size {
    if a.steps[step] != b.steps[step] { return :tread(step) }
  }

  for thread in 0..a.threads.size {
    if a.threads[thread] != b.threads[thread] { return :follow(thread) }
  }

  none
}
