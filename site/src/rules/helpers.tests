// Small patterns and plain pictures of cloth, which the rules' tests share.
import random
import ./loom { Loom }
import ./mistake { Mistake }
import ./pattern { Kind, Pattern, Press, singly, ties_of }
import ./symptom { Direction }
import ./yarn { Yarn }

// A twill of four red threads and then four green, in which each pedal raises two frames.
pub fn twill() -> Pattern {
  Pattern {
    name: "Twill",
    frames: 4,
    pedals: 4,
    warp: List.filled(4, Yarn.red) + List.filled(4, Yarn.green),
    threading: [0, 1, 2, 3],
    ties: ties_of([[0, 1], [1, 2], [2, 3], [3, 0]]),
    steps: singly([0, 1, 2, 3]),
    weft: :white,
  }
}

// A twill of 48 threads on a pulling loom, which has one frame to each pedal and a pair at each
// step.
pub fn pulling_twill() -> Pattern {
  Pattern {
    ..twill(),
    name: "Pulling twill",
    warp: List.filled(16, Yarn.red) + List.filled(16, Yarn.white) + List.filled(16, Yarn.red),
    ties: ties_of([[0], [1], [2], [3]]),
    steps: order("1+2 2+3 3+4 1+4"),
    weft: :black,
    kind: :pulling,
  }
}

// The same twill, all in white.
pub fn pairs() -> Pattern {
  Pattern { ..pulling_twill(), name: "Pairs", warp: List.filled(48, Yarn.white) }
}

// Reads an order such as "1+2 3", whose pedals are counted from 1.
pub fn order(text: Str) -> List<Press> {
  text.words().list().map(step => {
    pedals = step.split_text("+").map(number => (number.to_int() else panic("no pedal")) - 1)
    Press.of(pedals[0], pedals[pedals.size - 1])
  })
}

// A twill of 48 threads, in which a fifth frame lifts just the threads that are given. A fifth
// pedal starts each round of 33 rows.
pub fn with_selvedges(threads: [Int]) -> Pattern {
  Pattern {
    ..twill(),
    frames: 5,
    pedals: 5,
    warp: List.filled(48, Yarn.red),
    threading: List.filled_by(48, thread => if threads.has(thread) { 4 } else { thread % 4 }),
    ties: ties_of([[0, 1, 4], [1, 2], [2, 3, 4], [3, 0], [0, 2, 4]]),
    steps: singly([4]) + List.filled_by(32, step => Press.one(step % 4)),
  }
}

// Two twills in blocks of 24 threads and 24 rows, so that a close-up shows only one of them.
pub fn blocks() -> Pattern {
  Pattern {
    name: "Blocks",
    frames: 8,
    pedals: 8,
    warp: List.filled(96, Yarn.white),
    threading: List.filled_by(48, at => at / 24 * 4 + at % 4),
    ties: ties_of([
      [0, 5, 6, 7],
      [1, 4, 6, 7],
      [2, 4, 5, 7],
      [3, 4, 5, 6],
      [1, 2, 3, 4],
      [0, 2, 3, 5],
      [0, 1, 3, 6],
      [0, 1, 2, 7],
    ]),
    steps: List.filled_by(48, at => Press.one(at / 24 * 4 + at % 4)),
    weft: :indigo,
  }
}

// Draws the first rows. A thread on top is its color's initial, the weft is a dot, and the place of
// a missing thread is an underscore.
pub fn picture(loom: Loom, rows: Int = 4) -> List<Text> {
  List.filled_by(rows, row => {
    var line = ""
    for thread in 0..loom.threads.size {
      match loom.crossing(thread, row) {
        :thread_on_top(yarn) => line.add(yarn.name.first_bytes(1))
        :weft_on_top(_) => line.add(".")
        :gap => line.add("_")
      }
    }

    line
  })
}

// Draws the first rows of a cloth that's sound before the row at `start`, and woven on the `flawed`
// loom from there on.
pub fn picture_from(start: Size, flawed: Loom, pattern: Pattern, rows: Int) -> List<Text> {
  sound = picture(Loom.intended(pattern), rows: min(start, rows))
  sound + picture(flawed, rows: rows)[sound.size..]
}

// The threads, or the rows, in which a loom's cloth isn't as the pattern has it.
pub fn spoiled(pattern: Pattern, loom: Loom, direction: Direction) -> List<Int> {
  intended = Loom.intended(pattern)
  var lines = Set<Int>()
  for thread in 0..pattern.width() {
    for row in 0..pattern.length() {
      if loom.crossing(thread, row) == intended.crossing(thread, row) { continue }
      lines.add(if direction == :along { thread } else { row })
    }
  }

  var found = List<Int>()
  for line in lines { found.push(line) }
  found.sorted()
}

// What can start midway, apart from a misstep. This must stay apart from `can_start_midway` and
// `is_lasting`, which it checks.
pub fn is_listed_as_lasting(mistake: Mistake) -> Bool {
  mistake is :broken_heddle(_) | :snapped(_) | :slack_frame(_) | :lost_tie(_, _) | :habit(_, _)
}

// A generated test draws one of these, since a Pattern that's drawn at random is seldom valid. It
// has few colors, frames and pedals, so that many of its mistakes weave alike.
pub data SmallPattern {
  is_red: [Bool; 7],
  threading: [Digit; 7],
  repeat: Count,
  ties: [[Bool; 3]; 3],
  steps: [Digit; 7],
  second_pedals: [Digit; 7]?,
  round: Count,
  kind: Kind,
}

pub type Digit = Int where 0 <= it <= 2
pub type Count = Int where 1 <= it <= 7

pub fn SmallPattern.pattern(self) -> Pattern {
  var ties = ties_of([])
  for pedal in 0..3 {
    for frame in 0..3 { ties[pedal][frame] = @ties[pedal][frame] }
  }

  Pattern {
    name: "Small",
    frames: 3,
    pedals: 3,
    warp: @is_red.map(is_red => if is_red { Yarn.red } else { :green }),
    threading: List.filled_by(@repeat, at => @threading[at]),
    ties,
    steps: List.filled_by(@round, at => Press.of(@steps[at], (@second_pedals else @steps)[at])),
    weft: :white,
    kind: @kind,
  }
}

// A narrow pattern for a loom of either kind, up to 8 frames and 10 pedals. Its stripes are from
// one to six threads wide, in three colors, and its threading may be longer than its warp.
pub fn drawn_pattern(seed: u64) -> Pattern {
  var rng = random.new(seed), warp = List<Yarn>(), ties = ties_of([])
  (frames, pedals) = (2 + rng.below(7), 2 + rng.below(9))
  yarns = List.filled_by(3, _ => Yarn.all[rng.below(Yarn.all.size)])
  widest = 1 + rng.below(6)
  for _ in 0..2 + rng.below(9) {
    warp += List.filled(1 + rng.below(widest), yarns[rng.below(3)])
  }

  for pedal in 0..pedals {
    for frame in 0..frames { ties[pedal][frame] = rng.below(2) == 0 }
  }

  // Half of the orders have no pair, and the rest have some pairs or nearly all.
  pairs_in_ten = [0, 0, 4, 10][rng.below(4)]
  steps = List.filled_by(1 + rng.below(16), _ => {
    pedal = rng.below(pedals)
    Press.of(pedal, if rng.below(10) < pairs_in_ten { rng.below(pedals) } else { pedal })
  })

  Pattern {
    name: "Drawn",
    frames,
    pedals,
    warp,
    threading: List.filled_by(1 + rng.below(14), _ => rng.below(frames)),
    ties,
    steps,
    weft: :white,
    kind: Kind.all[rng.below(2)],
  }
}

// Each thread and each step lasts several times as long, so that a swatch shows little of the
// whole.
pub fn stretched(pattern: Pattern, times: Int) -> Pattern {
  Pattern {
    ..pattern,
    threading: pattern.threading.flat_map(frame => List.filled(times, frame)),
    steps: pattern.steps.flat_map(press => List.filled(times, press)),
  }
}
