// A pattern as it's being typed in, which may be unfinished or wrong.
import json { Json }
import unicode
import ../rules/bearing { stripes }
import ../rules/pattern {
  Kind, Pattern, Press, Ties, max_frames, max_pedals, max_steps, max_threads, ties_of,
}
import ../rules/yarn { Yarn }

pub type FrameCount = Int where 2 <= it <= max_frames
pub type PedalCount = Int where 2 <= it <= max_pedals

// `threads` is none while its field doesn't hold a number.
pub data DraftStripe { key id: Int, yarn: Yarn, threads: Int? }

pub data Draft {
  name: Text,
  frames: FrameCount,
  pedals: PedalCount,
  stripes: List<DraftStripe>,
  threading: Text,
  ties: Ties,
  steps: Text,
  weft: Yarn,
  kind: Kind = :raising,
}

pub DraftStripe is Json
pub Draft is Json

pub type Sequence = threading | steps

pub type Problem =
  | no_name
  | bad_stripe(index: Size)
  | bad_width(threads: Int)
  | empty(Sequence)
  | not_a_number(Sequence, word: Text)
  | out_of_range(Sequence, number: Int)
  | too_long(Sequence)
  | unclear_dash(Sequence, typed: Text, from: Int, to: Int)
  | bad_plus(BadPlus, typed: Text)

pub type BadPlus = in_threading | not_between_two | three_at_once | with_itself

pub fn Draft.of(pattern: Pattern) -> Draft {
  Draft {
    name: pattern.name,
    frames: pattern.frames,
    pedals: pattern.pedals,
    stripes: stripes(pattern.warp).map(stripe => {
      DraftStripe { id: stripe.start, yarn: stripe.yarn, threads: stripe.end - stripe.start }
    }),
    threading: pattern.threading.map(frame => "{frame + 1}").join(" "),
    ties: pattern.ties,
    steps: pattern.steps.map(written).join(" "),
    weft: pattern.weft,
    kind: pattern.kind,
  }
}

fn written(press: Press) -> Text { press.pedals().map(pedal => "{pedal + 1}").join("+") }

// Fails with the first problem, in the order of the form.
pub fn Draft.pattern(self) -> Pattern {
  name = unicode.trim(@name)
  if name.is_empty() { fail Problem.no_name }
  warp = @warp()
  threading = @read(:threading)
  steps = @read(:steps)
  Pattern {
    name,
    frames: @frames,
    pedals: @pedals,
    warp,
    threading: threading.map(place => place.0),
    ties: @ties_in_use(),
    steps: steps.map(((first, second)) => Press.of(first, second)),
    weft: @weft,
    kind: @kind,
  }
}

fn Draft.warp(self) -> List<Yarn> {
  var counted = List<(Int, Yarn)>()
  for index, stripe in @stripes {
    threads = stripe.threads else fail Problem.bad_stripe(index)
    if not (1 <= threads <= max_threads) { fail Problem.bad_stripe(index) }
    counted.push((threads, stripe.yarn))
  }

  width = counted.sum(pair => pair.0)
  if not (2 <= width <= max_threads) { fail Problem.bad_width(width) }
  counted.flat_map(((threads, yarn)) => List.filled(threads, yarn))
}

// How many places of the threading are past the last thread. It's none until both can be read.
pub fn Draft.unused_places(self) -> Int? {
  max(0, @read(:threading).size - @warp().size) catch _ { return none }
}

// A draft remembers the ties of frames and pedals that were taken away, in case they come back.
fn Draft.ties_in_use(self) -> Ties {
  var ties = ties_of([])
  for pedal in 0..@pedals {
    for frame in 0..@frames { ties[pedal][frame] = @ties[pedal][frame] }
  }

  ties
}

// Reads the frames or the pedals that she typed, and counts them from 0. Each place has the two
// numbers of a pair, or else its one number twice.
pub fn Draft.read(self, sequence: Sequence) -> List<(Int, Int)> {
  (text, highest, longest) = match sequence {
    :threading => (@threading, Int(@frames), max_threads)
    :steps => (@steps, Int(@pedals), max_steps)
  }

  var places = List<(Int, Int)>()
  for word in words_in(text) {
    if word.has('+') {
      if sequence == :threading { fail Problem.bad_plus(:in_threading, word) }
      places.push(pair_in(word))
    } else {
      singles = numbers_in(word) else fail Problem.not_a_number(sequence, word)
      places += singles.map(number => (number, number))
    }
  }

  if places.is_empty() { fail Problem.empty(sequence) }
  if places.size > longest { fail Problem.too_long(sequence) }
  numbers = places.flat_map(((first, second)) => [first, second])
  if numbers.first_where(number => not (1 <= number <= highest)) is some(number) {
    fail Problem.out_of_range(sequence, number)
  }

  if unclear_dash(text) is some((typed, from, to)) {
    fail Problem.unclear_dash(sequence, typed, from, to)
  }

  places.map(((first, second)) => (first - 1, second - 1))
}

// Spaces, commas and dashes part the words, but the spaces round a plus stay in its word.
fn words_in(text: Str) -> List<Text> {
  var words = List<Text>()
  for part in text.replace("-", ",").split(',') {
    // These are words and spaces, by turns.
    runs = part.trim().bytes.chunks_by(byte => byte.is_space()).map(run => run.utf8_lossy())
    for at in 0..runs.size by 2 {
      if at > 0 and (runs[at - 2].ends_with("+") or runs[at].starts_with("+")) {
        words[words.size - 1].add(runs[at - 1] + runs[at])
      } else {
        words.push(runs[at])
      }
    }
  }

  words
}

fn pair_in(word: Str) -> (Int, Int) {
  var pedals = List<Int>()
  for side in word.split('+') {
    some([pedal]) = numbers_in(side.trim()) else fail Problem.bad_plus(:not_between_two, word)
    pedals.push(pedal)
  }

  [first, second] = pedals else fail Problem.bad_plus(:three_at_once, word)
  if first == second { fail Problem.bad_plus(:with_itself, word) }
  (first, second)
}

// Finds a dash like that of "1-4", which may or may not stand for the numbers between. One in a
// chain such as "1-3-2", or beside a run such as "12-4" or a pair, only parts the numbers.
fn unclear_dash(text: Str) -> (Text, Int, Int)? {
  // These are digits and the marks between them, by turns.
  runs = text.bytes.chunks_by(byte => byte.is_digit())
  for at in 1..runs.size - 1 {
    if not is_link(runs, at) or is_link(runs, at - 2) or is_link(runs, at + 2) { continue }
    if is_plus(runs, at - 2) or is_plus(runs, at + 2) { continue }
    (some([from]), some([to])) = (numbers_in(runs[at - 1]), numbers_in(runs[at + 1])) else continue
    if (from - to).abs() >= 2 { return ("{from}{runs[at].utf8_lossy()}{to}", from, to) }
  }

  none
}

// Whether this run is a dash with digits on each side of it.
fn is_link(runs: [[u8]], at: Int) -> Bool {
  0 < at < runs.size - 1 and runs[at].has('-') and not runs[at].has(',')
}

fn is_plus(runs: [[u8]], at: Int) -> Bool { 0 <= at < runs.size and runs[at].has('+') }

// Digits can be run together, as in "1234". No frame or pedal is 0, so "10" can only mean ten.
fn numbers_in(word: [u8]) -> List<Int>? {
  var numbers = List<Int>()
  for byte in word {
    digit = Int(try byte.to_digit(10))
    if digit == 0 and numbers.last() == 1 {
      numbers[numbers.size - 1] = 10
    } else {
      numbers.push(digit)
    }
  }

  numbers
}

pub fn Draft.add_stripe(edit self, yarn: Yarn, threads: Int?) {
  id = (@stripes.map(stripe => stripe.id).max() else 0) + 1
  @stripes.push(DraftStripe { id, yarn, threads })
}

// Takes the last stripe as the middle of the cloth, and adds the others again in reverse.
pub fn Draft.mirror(edit self) {
  var side = copy @stripes
  side.pop()
  for stripe in side.reversed() { @add_stripe(stripe.yarn, stripe.threads) }
}
