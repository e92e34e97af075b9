// What the weaver means to weave. Threads and pedals are numbered from her left, and frames from
// the front. The code counts them from 0, and only the page's words count from 1.
import json { Json }
import ./yarn { Yarn }

pub const max_frames = 8
pub const max_pedals = 10
pub const max_threads = 2000
pub const max_steps = 120

// The page weaves at least this many rows, so that a flaw's rhythm can be seen.
const min_rows = 28

pub type Frame = Int where 0 <= it < max_frames
pub type Pedal = Int where 0 <= it < max_pedals

// For each frame, whether one pedal has a cord tied to it.
pub type Cords = [Bool; max_frames]
pub type Ties = [Cords; max_pedals]

// What her feet do for one row.
pub type Press = one(Pedal) | two(Pair)
pub data Pair { low: Pedal, high: Pedal } where low < high

pub Press is Json
pub Pair is Json

// The pedals can come in either order, and one that's given twice is pressed by itself.
pub fn Press.of(a: Pedal, b: Pedal) -> Press {
  claim every pedal: Pedal { result.has(pedal) == (pedal == a or pedal == b) }

  if a == b { :one(a) } else { :two(Pair { low: min(a, b), high: max(a, b) }) }
}

pub fn Press.lowest(self) -> Pedal {
  match self {
    :one(pedal) => pedal
    :two(pair) => pair.low
  }
}

pub fn Press.highest(self) -> Pedal {
  match self {
    :one(pedal) => pedal
    :two(pair) => pair.high
  }
}

pub fn Press.has(self, pedal: Pedal) -> Bool { pedal == @lowest() or pedal == @highest() }

pub fn Press.pedals(self) -> List<Pedal> {
  match self {
    :one(pedal) => [pedal]
    :two(pair) => [pair.low, pair.high]
  }
}

// A frame moves if either pedal is tied to it.
pub fn Press.moves(self, ties: Ties, frame: Frame) -> Bool {
  match self {
    :one(pedal) => ties[pedal][frame]
    :two(pair) => ties[pair.low][frame] or ties[pair.high][frame]
  }
}

// Makes an order that has one pedal to each row.
pub fn singly(pedals: [Pedal]) -> List<Press> { pedals.map(pedal => Press.one(pedal)) }

// What a pedal does to the frames that it's tied to. On a pulling loom, all the others rise.
pub type Kind = raising | pulling
pub Kind is Json

pub data Pattern {
  name: Text,
  frames: Int,
  pedals: Int,
  warp: List<Yarn>,        // The color of each lengthwise thread.
  threading: List<Frame>,  // The frame that lifts each thread. It repeats across the warp.
  ties: Ties,
  steps: List<Press>,  // The pedals for each row. It repeats along the cloth.
  weft: Yarn,
  kind: Kind = :raising,
}
  where 2 <= frames <= max_frames
    and 2 <= pedals <= max_pedals
    and 2 <= warp.size <= max_threads
    and 1 <= threading.size <= max_threads
    and 1 <= steps.size <= max_steps
    and threading.all(frame => frame < frames)
    and steps.all(press => press.highest() < pedals)

// The shelf reads and writes patterns one by one, so each has to carry its own version.
pub Pattern is Json {
  is_saved = true
  version = 2

  fn upgrade(take old: PatternV1) -> Pattern {
    Pattern {
      name: old.name,
      frames: old.frames,
      pedals: old.pedals,
      warp: old.warp,
      threading: old.threading,
      ties: old.ties,
      steps: singly(old.steps),
      weft: old.weft,
      kind: :raising,
    }
  }
}

// A pattern as it was saved before the page knew pulling looms and pairs.
data PatternV1 {
  name: Text,
  frames: Int,
  pedals: Int,
  warp: List<Yarn>,
  threading: List<Frame>,
  ties: Ties,
  steps: List<Pedal>,
  weft: Yarn,
}
  where 2 <= frames <= max_frames
    and 2 <= pedals <= max_pedals
    and 2 <= warp.size <= max_threads
    and 1 <= threading.size <= max_threads
    and 1 <= steps.size <= max_steps
    and threading.all(frame => frame < frames)
    and steps.all(pedal => pedal < pedals)

pub PatternV1 is Json

pub fn Pattern.width(self) -> Int { @warp.size }

// The number of rows that the page weaves, which is always two or more whole rounds of the pedals.
pub fn Pattern.length(self) -> Int { max(2, min_rows.ceil_div(@steps.size)) * @steps.size }

pub fn Pattern.frame_of(self, thread: Size) -> Frame { @threading[thread % @threading.size] }

pub fn Pattern.step_of(self, row: Size) -> Size { row % @steps.size }

pub fn Pattern.press_of(self, row: Size) -> Press { @steps[@step_of(row)] }

pub fn Pattern.has_pair(self) -> Bool { @steps.any(press => press is :two(_)) }

// Whether a frame rises, on a loom that has no mistake in it.
pub fn Pattern.raises(self, press: Press, frame: Frame) -> Bool {
  press.moves(@ties, frame) == (@kind == :raising)
}

// Makes the ties from a list of the frames that each pedal is tied to.
pub fn ties_of(tied: [List<Frame>]) -> Ties {
  require tied.size <= max_pedals

  var ties = [[false; max_frames]; max_pedals]
  for pedal, frames in tied {
    for frame in frames { ties[pedal][frame] = true }
  }

  ties
}
