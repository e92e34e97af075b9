// A loom as it really stands, which may not be as the pattern says, and the cloth that it weaves.
import ./pattern { Frame, Kind, Pattern, Pedal, Press, Ties, max_frames }
import ./yarn { Yarn }

// What has become of a thread on its way through the frames.
pub type Path = through(Frame) | broken_heddle(Frame) | no_heddle | snapped

// Whether a thread crosses a neighbor between its heddle and the reed, and if so from which side.
pub type Lean = straight | from_left | from_right

pub data Thread { yarn: Yarn, path: Path, lean: Lean = :straight }

// What the weaver's feet did at one row, in place of the step that was due.
pub type MisstepKind = pressed(Press) | skipped | doubled
pub data Misstep { row: Size, kind: MisstepKind }

pub data Loom {
  kind: Kind,
  threads: List<Thread>,  // These are in the order that they pass through the reed.
  ties: Ties,
  is_hung: [Bool; max_frames],  // A frame whose hanging cord is slack never rises.
  steps: List<Press>,
  misstep: Misstep?,
} where steps.size > 0

// One place in the cloth, where a row meets a lengthwise thread or the gap that it has left.
pub type Crossing = thread_on_top(Yarn) | weft_on_top(Yarn) | gap

pub fn intended_thread(pattern: Pattern, thread: Size) -> Thread {
  Thread { yarn: pattern.warp[thread], path: :through(pattern.frame_of(thread)) }
}

// The loom that's set up just as the pattern says.
pub fn Loom.intended(pattern: Pattern) -> Loom {
  Loom {
    kind: pattern.kind,
    threads: List.filled_by(pattern.width(), thread => intended_thread(pattern, thread)),
    ties: pattern.ties,
    is_hung: [true; max_frames],
    steps: pattern.steps,
    misstep: none,
  }
}

// Puts the thread at one place of every repeat on a frame.
pub fn Loom.thread_each(edit self, place: Size, repeat: Size, frame: Frame) {
  require repeat > 0

  @threads = List.filled_by(@threads.size, at => {
    if at % repeat == place {
      Thread { ..@threads[at], path: :through(frame) }
    } else {
      @threads[at]
    }
  })
}

// What's pressed for a row. After a skipped or a doubled step, every later row is one
// step ahead or behind.
pub fn Loom.press_of(self, row: Size) -> Press {
  count = @steps.size
  step = row % count
  misstep = @misstep else return @steps[step]
  match misstep.kind {
    :pressed(press) if row == misstep.row => press
    :skipped if row >= misstep.row => @steps[(step + 1) % count]
    :doubled if row >= misstep.row => @steps[(step + count - 1) % count]
    else => @steps[step]
  }
}

pub fn Loom.raises(self, press: Press, frame: Frame) -> Bool {
  press.moves(@ties, frame) == (@kind == :raising) and @is_hung[frame]
}

// Every picture of cloth, and every comparison of two cloths, comes from this one function.
pub fn Loom.crossing(self, thread: Size, row: Size) -> Crossing {
  require thread < @threads.size
  claim never panics

  Thread { yarn, path, .. } = @threads[thread]
  match path {
    :through(frame) if @raises(@press_of(row), frame) => :thread_on_top(yarn)
    :snapped => :gap
    else => :weft_on_top(yarn)
  }
}

pub fn Loom.is_alike_in_row(self, other: Loom, row: Size) -> Bool {
  require @threads.size == other.threads.size
  claim result
    == every thread in 0..@threads.size { @crossing(thread, row) == other.crossing(thread, row) }

  for thread in 0..@threads.size {
    if @crossing(thread, row) != other.crossing(thread, row) { return false }
  }

  true
}

// The first row before `end` that's woven differently because of the misstep. If the same pedal is
// pressed several times running, that can be well after the misstep itself.
pub fn Loom.first_miswoven_row(self, end: Size) -> Size? {
  claim if result is some(row) { row < end and @is_miswoven(row) }
  claim every row in 0..(result else end) { not @is_miswoven(row) }
  claim never panics

  misstep = try @misstep
  steady = Loom { ..self, misstep: none }
  for row in misstep.row..end {
    for thread in 0..@threads.size {
      if @crossing(thread, row) != steady.crossing(thread, row) { return row }
    }
  }

  none
}

pub spec fn Loom.is_miswoven(self, row: Size) -> Bool {
  any thread in 0..@threads.size {
    @crossing(thread, row) != Loom { ..self, misstep: none }.crossing(thread, row)
  }
}

// With no mistake, a raising loom has a thread on top just where one of the row's pedals is tied to
// the thread's frame, and a pulling loom just where none is.
pub proof fn weaves_the_pattern(pattern: Pattern, thread: Size, row: Size) {
  require thread < pattern.width()

  spec yarn = pattern.warp[thread]
  spec frame = pattern.threading[thread % pattern.threading.size]
  spec press = pattern.steps[row % pattern.steps.size]
  spec is_tied = any pedal: Pedal { press.has(pedal) and pattern.ties[pedal][frame] }
  spec (over, under) = (Crossing.thread_on_top(yarn), Crossing.weft_on_top(yarn))

  claim Loom.intended(pattern).crossing(thread, row) == match pattern.kind {
    :raising => if is_tied { over } else { under }
    :pulling => if is_tied { under } else { over }
  }
}
