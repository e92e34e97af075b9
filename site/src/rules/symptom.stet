// What the weaver can say about a flaw by looking at it, and the mistakes that fit what she says.
import ./catalog { Catalog }
import ./mistake { Mistake }
import ./pattern { Frame, Pattern, Pedal, Press, max_frames }

pub type Direction = along | across
pub type Rhythm = once | each_repeat | more_often

// Her answers. The rhythm is none if she can't tell.
pub data Symptom { direction: Direction, rhythm: Rhythm? }

// A crossing of the cloth that she points at.
pub data Spot { thread: Size, row: Size }

// The thread or the row that a flaw through this spot would follow.
pub fn Spot.line(self, direction: Direction) -> Size {
  if direction == :along { @thread } else { @row }
}

pub fn Spot.on_line(self, direction: Direction, line: Size) -> Spot {
  if direction == :along { Spot { ..self, thread: line } } else { Spot { ..self, row: line } }
}

// The threads and the rows that she counts to get from one spot to the other.
pub fn Spot.distance_to(self, other: Spot) -> Int {
  (@thread - other.thread).abs() + (@row - other.row).abs()
}

pub table direction_of(mistake: Mistake) -> Direction {
  :wrong_frame(_, _) or :no_heddle(_) or :broken_heddle(_) or :snapped(_) => :along
  :crossed(_) or :swapped(_)                                 => :along
  :wrong_in_each_repeat(_, _) or :slack_frame(_)             => :along
  :lost_tie(_, _) or :extra_tie(_, _) or :moved_tie(_, _, _) => :across
  :habit(_, _) or :misstep(_)                                => :across
}

// The threads that a mistake spoils if its flaw runs along the cloth, or else the rows.
pub fn lines_of(mistake: Mistake, pattern: Pattern) -> List<Size> {
  match mistake {
    :wrong_frame(at, _) | :no_heddle(at) | :broken_heddle(at) | :snapped(at) => [at]
    :crossed(at) | :swapped(at) => [at, at + 1]
    :wrong_in_each_repeat(place, _) => spaced(place, pattern.threading.size, pattern.width())
    :slack_frame(slack) => threads_on(pattern, frame => frame == slack)
    :lost_tie(pedal, _) | :extra_tie(pedal, _) | :moved_tie(pedal, _, _) => {
      frames = mistied_frames(mistake, pattern)
      rows_on(pattern, press => frames.any(frame => shows_tie(pattern, press, pedal, frame)))
    }
    :habit(step, _) => spaced(step, pattern.steps.size, pattern.length())
    :misstep(misstep) => [misstep.row]
  }
}

// A flaw that repeats is a grid of crossings, so it has lines in the other direction too. A flaw
// in one place has none there.
pub fn lines_running(direction: Direction, mistake: Mistake, pattern: Pattern) -> List<Size> {
  if direction == direction_of(mistake) { return lines_of(mistake, pattern) }
  match mistake {
    :wrong_in_each_repeat(place, frame) => rows_on(pattern, press => {
      pattern.raises(press, frame) != pattern.raises(press, pattern.frame_of(place))
    })
    :slack_frame(frame) => rows_on(pattern, press => pattern.raises(press, frame))
    :lost_tie(pedal, _) | :extra_tie(pedal, _) | :moved_tie(pedal, _, _) => {
      frames = mistied_frames(mistake, pattern)
        .filter(frame => pattern.steps.any(press => shows_tie(pattern, press, pedal, frame)))
      threads_on(pattern, frame => frames.has(frame))
    }
    :habit(step, press) => threads_on(pattern, frame => {
      pattern.raises(press, frame) != pattern.raises(pattern.press_of(step), frame)
    })
    else => []
  }
}

// The frames that a mistake in the ties has left with a cord too many or too few. If one end of a
// moved tie is on a frame with no threads, only the other end can show.
fn mistied_frames(mistake: Mistake, pattern: Pattern) -> List<Frame> {
  match mistake {
    :lost_tie(_, frame) | :extra_tie(_, frame) => [frame]
    :moved_tie(_, from, to) =>
      [from, to].filter(frame => pattern.threading.first_items(pattern.width()).has(frame))
    else => []
  }
}

// Whether it matters at this press if the pedal is tied to the frame. It doesn't if the other pedal
// of a pair moves that frame anyway.
fn shows_tie(pattern: Pattern, press: Press, pedal: Pedal, frame: Frame) -> Bool {
  other = if pedal == press.lowest() { press.highest() } else { press.lowest() }
  press.has(pedal) and (other == pedal or not pattern.ties[other][frame])
}

fn threads_on(pattern: Pattern, is_upset: fn(Frame) -> Bool) -> List<Size> {
  claim every thread in 0..pattern.width() {
    result.has(thread) == is_upset(pattern.frame_of(thread))
  }

  // There are far fewer frames than threads, so each is only asked about once.
  upset = List.filled_by(max_frames, frame => is_upset(frame))
  var threads = List<Size>()
  for thread in 0..pattern.width() {
    if upset[pattern.frame_of(thread)] { threads.push(thread) }
  }

  threads
}

fn rows_on(pattern: Pattern, is_upset: fn(Press) -> Bool) -> List<Size> {
  claim every row in 0..pattern.length() { result.has(row) == is_upset(pattern.press_of(row)) }

  var rows = List<Size>()
  for row in 0..pattern.length() {
    if is_upset(pattern.press_of(row)) { rows.push(row) }
  }

  rows
}

pub fn spaced(first: Size, gap: Size, end: Size) -> List<Size> {
  require gap > 0

  var lines = List<Size>()
  for line in first..end by gap { lines.push(line) }
  lines
}

pub fn rhythm_of(mistake: Mistake, pattern: Pattern) -> Rhythm {
  match mistake {
    :wrong_in_each_repeat(_, _) | :habit(_, _) => :each_repeat
    :slack_frame(frame) => rhythm_for(pattern.threading.count(other => other == frame))
    :lost_tie(_, _) | :extra_tie(_, _) | :moved_tie(_, _, _) =>
      rhythm_for(lines_of(mistake, pattern).count(row => row < pattern.steps.size))
    else => :once
  }
}

pub fn symptom_of(mistake: Mistake, pattern: Pattern) -> Symptom {
  Symptom { direction: direction_of(mistake), rhythm: rhythm_of(mistake, pattern) }
}

fn rhythm_for(lines_in_a_repeat: Int) -> Rhythm {
  if lines_in_a_repeat > 1 { :more_often } else { :each_repeat }
}

// The line of a mistake that's nearest to the spot. It's none if the mistake is in a pedal or a
// frame that the pattern never uses, or in a tie that another pedal always covers.
pub fn nearest_line(mistake: Mistake, pattern: Pattern, spot: Spot) -> Size? {
  target = spot.line(direction_of(mistake))
  lines_of(mistake, pattern).min_by(line => (line - target).abs())
}

// The mistakes that fit her answers.
pub fn fitting(catalog: Catalog, symptom: Symptom) -> List<Mistake> {
  claim every mistake: Mistake {
    result.has(mistake)
      == (mistake.is_possible(catalog.pattern) and symptom.describes(mistake, catalog.pattern))
  }

  catalog.mistakes.filter(mistake => symptom.describes(mistake, catalog.pattern))
}

pub fn Symptom.describes(self, mistake: Mistake, pattern: Pattern) -> Bool {
  // Every mistake has answers that lead to it, and it isn't lost if she can't tell the rhythm.
  claim if self == symptom_of(mistake, pattern) { result }
  claim if @direction == direction_of(mistake) and @rhythm is none { result }

  usual = symptom_of(mistake, pattern)
  if @direction == usual.direction and (@rhythm is none or @rhythm == usual.rhythm) { return true }
  if usual.rhythm == :once { return false }

  // She can't know which way the cause of a grid lies, so it also fits whatever its lines show.
  lines = lines_running(@direction, mistake, pattern)
  if lines.is_empty() { return false }
  repeat = if @direction == :along { pattern.threading.size } else { pattern.steps.size }
  match (@rhythm else return true) {
    :once => @direction == :along and is_one_band(lines, pattern)
    :each_repeat => are_at_one_place(lines, repeat) or has_one_band_in_each(lines, repeat)
    :more_often => not are_at_one_place(lines, repeat)
  }
}

fn are_at_one_place(lines: [Size], repeat: Size) -> Bool {
  lines.all(line => line % repeat == lines[0] % repeat)
}

// Threads that lie side by side look like one line, unless they fill a warp of more than two.
fn is_one_band(threads: [Size], pattern: Pattern) -> Bool {
  band_starts(threads).size == 1 and threads.size < max(pattern.width(), 3)
}

fn has_one_band_in_each(lines: [Size], repeat: Size) -> Bool {
  require repeat > 0

  // A band at the very start is the tail of another, if a repeat's last line is spoiled too.
  starts = band_starts(lines).filter(start => start > 0 or not lines.has(repeat - 1))
  not starts.is_empty() and are_at_one_place(starts, repeat)
}

fn band_starts(lines: [Size]) -> List<Size> {
  var starts = List<Size>()
  for at, line in lines {
    if at == 0 or lines[at - 1] + 1 < line { starts.push(line) }
  }

  starts
}

// Pointing is never exact, so the spot only orders the mistakes, and doesn't rule any out. Those
// with a line within `reach` of it come before all the others.
pub fn nearest_first(
  mistakes: [Mistake],
  pattern: Pattern,
  spot: Spot,
  direction: Direction,
  reach: Int = 2,
) -> List<Mistake> {
  require mistakes.all(mistake => mistake.is_possible(pattern))
  claim every mistake: Mistake { result.has(mistake) == mistakes.has(mistake) }
  claim never panics

  ranked = mistakes.map(mistake => (rank(mistake, pattern, spot, direction), mistake))
  ranked.sorted_by(((order, _)) => (order.1 > reach, order)).map(pair => pair.1)
}

// A grid has a line near any spot, so those that usually run the other way would crowd out the
// likelier causes. They come after them, and each lot goes by its distance.
fn rank(mistake: Mistake, pattern: Pattern, spot: Spot, direction: Direction) -> (Bool, Int) {
  lines = lines_running(direction, mistake, pattern)
  distance =
    lines.map(line => (line - spot.line(direction)).abs()).min() else return (true, Int.max_value())
  is_narrow = lines.size <= max(pattern.width() / 2, 2)
  is_one_line = direction == :along and is_narrow and is_one_band(lines, pattern)
  (direction != direction_of(mistake) and not is_one_line, distance)
}
