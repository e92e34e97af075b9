// A pattern as it's being typed in, which may be unfinished or wrong.
import json { Json }
import unicode
import ../rules/bearing { stripes }
import ../rules/pattern { Kind, Pattern, Ties, max_frames, max_pedals, max_threads, ties_of }
import ../rules/yarn { Yarn }
import ./problem { Problem }
import ./sequences { read_steps, read_threading, write_steps, write_threading }

pub type FrameCount = Int where 2 <= it <= max_frames
pub type PedalCount = Int where 2 <= it <= max_pedals

// `threads` is none while its field doesn't hold a number.
pub data DraftStripe { key id: Int, yarn: Yarn, threads: Int? }

pub data Draft {
  name: Text,
  frames: FrameCount,
  pedals: PedalCount,
  stripes: List<DraftStripe>,
  threading: Text,
  ties: Ties,
  steps: Text,
  weft: Yarn,
  kind: Kind = :raising,
}

pub DraftStripe is Json
pub Draft is Json

pub fn Draft.of(pattern: Pattern) -> Draft {
  Draft {
    name: pattern.name,
    frames: pattern.frames,
    pedals: pattern.pedals,
    stripes: stripes(pattern.warp).map(stripe => {
      DraftStripe { id: stripe.start, yarn: stripe.yarn, threads: stripe.end - stripe.start }
    }),
    threading: write_threading(pattern.threading),
    ties: pattern.ties,
    steps: write_steps(pattern.steps),
    weft: pattern.weft,
    kind: pattern.kind,
  }
}

// Fails with the first problem, in the order of the form.
pub fn Draft.pattern(self) -> Pattern {
  name = unicode.trim(@name)
  if name.is_empty() { fail Problem.no_name }
  warp = @warp()
  threading = read_threading(@threading, @frames)
  steps = read_steps(@steps, @pedals)
  Pattern {
    name,
    frames: @frames,
    pedals: @pedals,
    warp,
    threading,
    ties: @ties_in_use(),
    steps,
    weft: @weft,
    kind: @kind,
  }
}

fn Draft.warp(self) -> List<Yarn> {
  var counted = List<(Int, Yarn)>()
  for index, stripe in @stripes {
    threads = stripe.threads else fail Problem.bad_stripe(index)
    if not (1 <= threads <= max_threads) { fail Problem.bad_stripe(index) }
    counted.push((threads, stripe.yarn))
  }

  width = counted.sum(pair => pair.0)
  if not (2 <= width <= max_threads) { fail Problem.bad_width(width) }
  counted.flat_map(((threads, yarn)) => List.filled(threads, yarn))
}

// How many places of the threading are past the last thread. It's none until both can be read.
pub fn Draft.unused_places(self) -> Int? {
  max(0, read_threading(@threading, @frames).size - @warp().size) catch _ { return none }
}

// A draft remembers the ties of frames and pedals that were taken away, in case they come back.
fn Draft.ties_in_use(self) -> Ties {
  var ties = ties_of([])
  for pedal in 0..@pedals {
    for frame in 0..@frames { ties[pedal][frame] = @ties[pedal][frame] }
  }

  ties
}

pub fn Draft.add_stripe(edit self, yarn: Yarn, threads: Int?) {
  id = (@stripes.map(stripe => stripe.id).max() else 0) + 1
  @stripes.push(DraftStripe { id, yarn, threads })
}

// Takes the last stripe as the middle of the cloth, and adds the others again in reverse.
pub fn Draft.mirror(edit self) {
  var side = copy @stripes
  side.pop()
  for stripe in side.reversed() { @add_stripe(stripe.yarn, stripe.threads) }
}
