// What the weaver can say about a flaw by looking at it, and the mistakes that fit what she says.
import ./catalog { Catalog }
import ./mistake { Mistake }
import ./pattern { Frame, Pattern, Pedal }

pub type Direction = along | across
pub type Rhythm = once | each_repeat | more_often

// Her answers. The rhythm is none if she can't tell.
pub data Symptom { direction: Direction, rhythm: Rhythm? }

// A crossing of the cloth that she points at.
pub data Spot { thread: Size, row: Size }

// The thread or the row that a flaw through this spot would follow.
pub fn Spot.line(self, direction: Direction) -> Size {
  if direction == :along { @thread } else { @row }
}

pub fn Spot.on_line(self, direction: Direction, line: Size) -> Spot {
  if direction == :along { Spot { ..self, thread: line } } else { Spot { ..self, row: line } }
}

pub table direction_of(mistake: Mistake) -> Direction {
  :wrong_frame(_, _) or :no_heddle(_) or :broken_heddle(_) or :snapped(_) => :along
  :crossed(_) or :swapped(_)                                  => :along
  :wrong_in_each_repeat(_, _) or :slack_frame(_)              => :along
  :loose_tie(_, _) or :extra_tie(_, _) or :moved_tie(_, _, _) => :across
  :wrong_step(_, _) or :stumble(_)                            => :across
}

// The threads that a mistake spoils if its flaw runs along the cloth, or else the rows.
pub fn lines_of(mistake: Mistake, pattern: Pattern) -> List<Size> {
  match mistake {
    :wrong_frame(at, _) | :no_heddle(at) | :broken_heddle(at) | :snapped(at) => [at]
    :crossed(at) | :swapped(at) => [at, at + 1]
    :wrong_in_each_repeat(place, _) => spaced(place, pattern.threading.size, pattern.width())
    :slack_frame(slack) => threads_on(pattern, frame => frame == slack)
    :loose_tie(tied, _) | :extra_tie(tied, _) | :moved_tie(tied, _, _) =>
      rows_on(pattern, pedal => pedal == tied)
    :wrong_step(step, _) => spaced(step, pattern.steps.size, pattern.length())
    :stumble(stumble) => [stumble.row]
  }
}

// A flaw that repeats is a grid of crossings, so it has lines in the other direction too. A flaw
// in one place has none there.
pub fn lines_running(direction: Direction, mistake: Mistake, pattern: Pattern) -> List<Size> {
  if direction == direction_of(mistake) { return lines_of(mistake, pattern) }
  ties = pattern.ties
  match mistake {
    :wrong_in_each_repeat(place, frame) =>
      rows_on(pattern, pedal => ties[pedal][frame] != ties[pedal][pattern.frame_of(place)])
    :slack_frame(frame) => rows_on(pattern, pedal => ties[pedal][frame])
    :loose_tie(_, tied) | :extra_tie(_, tied) => threads_on(pattern, frame => frame == tied)
    :moved_tie(_, from, to) => threads_on(pattern, frame => frame == from or frame == to)
    :wrong_step(step, pedal) =>
      threads_on(pattern, frame => ties[pedal][frame] != ties[pattern.pedal_of(step)][frame])
    else => []
  }
}

fn threads_on(pattern: Pattern, is_upset: fn(Frame) -> Bool) -> List<Size> {
  spaced(0, 1, pattern.width()).filter(thread => is_upset(pattern.frame_of(thread)))
}

fn rows_on(pattern: Pattern, is_upset: fn(Pedal) -> Bool) -> List<Size> {
  spaced(0, 1, pattern.length()).filter(row => is_upset(pattern.pedal_of(row)))
}

pub fn spaced(first: Size, gap: Size, end: Size) -> List<Size> {
  require gap > 0

  var lines = List<Size>()
  for line in first..end by gap { lines.push(line) }
  lines
}

pub fn rhythm_of(mistake: Mistake, pattern: Pattern) -> Rhythm {
  match mistake {
    :wrong_in_each_repeat(_, _) | :wrong_step(_, _) => :each_repeat
    :slack_frame(frame) => rhythm_for(pattern.threading.count(other => other == frame))
    :loose_tie(pedal, _) | :extra_tie(pedal, _) | :moved_tie(pedal, _, _) =>
      rhythm_for(pattern.steps.count(other => other == pedal))
    else => :once
  }
}

pub fn symptom_of(mistake: Mistake, pattern: Pattern) -> Symptom {
  Symptom { direction: direction_of(mistake), rhythm: rhythm_of(mistake, pattern) }
}

fn rhythm_for(lines_in_a_repeat: Int) -> Rhythm {
  if lines_in_a_repeat > 1 { :more_often } else { :each_repeat }
}

// The line of a mistake that's nearest to the spot. It's none if the mistake is in a pedal or a
// frame that the pattern never uses.
pub fn nearest_line(mistake: Mistake, pattern: Pattern, spot: Spot) -> Size? {
  target = spot.line(direction_of(mistake))
  lines_of(mistake, pattern).min_by(line => (line - target).abs())
}

// The mistakes that fit her answers.
pub fn fitting(catalog: Catalog, symptom: Symptom) -> List<Mistake> {
  claim every mistake: Mistake {
    result.has(mistake)
      == (mistake.is_possible(catalog.pattern) and symptom.describes(mistake, catalog.pattern))
  }

  catalog.mistakes.filter(mistake => symptom.describes(mistake, catalog.pattern))
}

pub fn Symptom.describes(self, mistake: Mistake, pattern: Pattern) -> Bool {
  // Every mistake has answers that lead to it, and it isn't lost if she can't tell the rhythm.
  claim if self == symptom_of(mistake, pattern) { result }
  claim if @direction == direction_of(mistake) and @rhythm is none { result }

  if @allows(direction_of(mistake), rhythm_of(mistake, pattern)) { return true }
  @allows(:along, :once) and is_one_line_along(mistake, pattern)
}

fn Symptom.allows(self, direction: Direction, rhythm: Rhythm) -> Bool {
  @direction == direction and (@rhythm is none or @rhythm == rhythm)
}

// If the frames that a mistake upsets lift just one thread, or two neighbors, then she sees a
// single line along the cloth, though the cause may be a tie or a habit.
fn is_one_line_along(mistake: Mistake, pattern: Pattern) -> Bool {
  match mistake {
    :wrong_in_each_repeat(_, _) => pattern.width() == 2
    :slack_frame(upset) | :loose_tie(_, upset) | :extra_tie(_, upset) =>
      lift_one_line(pattern, frame => frame == upset)
    :moved_tie(_, from, to) => lift_one_line(pattern, frame => frame == from or frame == to)
    :wrong_step(step, pedal) => lift_one_line(pattern, frame => {
      pattern.ties[pedal][frame] != pattern.ties[pattern.pedal_of(step)][frame]
    })
    else => false
  }
}

fn lift_one_line(pattern: Pattern, is_upset: fn(Frame) -> Bool) -> Bool {
  // The first repeat tells whether any thread is upset, which spares a pass over a wide warp.
  first = pattern.threading.find_where(is_upset) else return false
  for thread in first + 2..pattern.width() {
    if is_upset(pattern.frame_of(thread)) { return false }
  }

  first < pattern.width()
}

// Pointing is never exact, so the spot only orders the mistakes, and doesn't rule any out.
pub fn nearest_first(
  mistakes: [Mistake],
  pattern: Pattern,
  spot: Spot,
  direction: Direction,
) -> List<Mistake> {
  require mistakes.all(mistake => mistake.is_possible(pattern))
  claim every mistake: Mistake { result.has(mistake) == mistakes.has(mistake) }
  claim never panics

  distances = mistakes.map(mistake => (distance(mistake, pattern, spot, direction), mistake))
  distances.sorted_by(pair => pair.0).map(pair => pair.1)
}

fn distance(mistake: Mistake, pattern: Pattern, spot: Spot, direction: Direction) -> Int {
  lines = lines_running(direction, mistake, pattern)
  lines.map(line => (line - spot.line(direction)).abs()).min() else Int.max_value()
}
