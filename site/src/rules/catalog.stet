// Lists every mistake that can be made with a pattern.
import ./loom { Loom, Misstep }
import ./mistake { Mistake }
import ./pattern { Frame, Pair, Pattern, Pedal, Press, max_frames, max_pedals }

pub type Catalog { pub readonly pattern: Pattern, pub readonly mistakes: List<Mistake> }
  claim every mistake: Mistake { @mistakes.has(mistake) == mistake.is_possible(@pattern) }

pub fn Catalog.new(pattern: Pattern) -> Catalog {
  claim result.pattern == pattern

  var found = List<Mistake>()
  for number in 0..max(pattern.width(), max(pattern.length(), max_pedals)) {
    invariant every mistake: Mistake {
      found.has(mistake) == (mistake.is_possible(pattern) and number_of(mistake) < number)
    }

    found += numbered(number, pattern.length()).filter(mistake => mistake.is_possible(pattern))
  }

  Catalog { pattern, mistakes: found }
}

// The next three proofs don't take `is_possible` on trust. They go by the parts that the loom has.
pub proof fn lists_every_thread_mistake(catalog: Catalog, thread: Size, frame: Frame) {
  spec (pattern, mistakes) = (catalog.pattern, catalog.mistakes)

  require thread < pattern.width() and frame < pattern.frames

  spec repeat = pattern.threading.size
  spec its_frame = pattern.threading[thread % repeat]
  spec has_neighbor = thread + 1 < pattern.width()

  claim mistakes.has(:no_heddle(thread)) and mistakes.has(:broken_heddle(thread))
  claim mistakes.has(:snapped(thread))
  claim mistakes.has(:wrong_frame(thread, frame)) == (frame != its_frame)
  claim mistakes.has(:crossed(thread)) == has_neighbor
  claim mistakes.has(:swapped(thread))
    == (has_neighbor and pattern.threading[(thread + 1) % repeat] != its_frame)

  // A place in the repeat that only one thread has is listed as that thread's own mistake.
  claim mistakes.has(:wrong_in_each_repeat(thread, frame))
    == (frame != its_frame and thread < repeat and thread + repeat < pattern.width())
}

pub proof fn lists_every_cord_mistake(catalog: Catalog, pedal: Pedal, frame: Frame, other: Frame) {
  spec (pattern, mistakes) = (catalog.pattern, catalog.mistakes)

  require pedal < pattern.pedals and frame < pattern.frames and other < pattern.frames

  spec cords = pattern.ties[pedal]

  claim mistakes.has(:slack_frame(frame))
  claim mistakes.has(:lost_tie(pedal, frame)) == cords[frame]
  claim mistakes.has(:extra_tie(pedal, frame)) == not cords[frame]
  claim mistakes.has(:moved_tie(pedal, frame, other)) == (cords[frame] and not cords[other])
}

pub proof fn lists_every_foot_mistake(catalog: Catalog, row: Size, press: Press) {
  spec (pattern, mistakes) = (catalog.pattern, catalog.mistakes)

  require row < pattern.length() and press.highest() < pattern.pedals

  spec round = pattern.steps.size
  spec due = pattern.steps[row % round]
  spec is_wrong = press != due and can_come_out_as(pattern.steps, due, press)

  claim pattern.length() >= 2 * round
  claim mistakes.has(:habit(row, press)) == (is_wrong and row < round)
  claim mistakes.has(:misstep(Misstep { row, kind: :pressed(press) })) == is_wrong

  // To start at another step isn't a mistake, since it leaves no break in the cloth.
  claim mistakes.has(:misstep(Misstep { row, kind: :skipped })) == (row > 0)
  claim mistakes.has(:misstep(Misstep { row, kind: :doubled })) == (row > 0)
}

// The ways in which her feet can miss a step. This must stay apart from `can_press_instead`, which
// it checks.
spec fn can_come_out_as(steps: [Press], due: Press, press: Press) -> Bool {
  if every step in steps { step is :one(_) } { return press is :one(_) }
  if steps.has(press) { return true }
  match (due, press) {
    (:one(_), :one(_)) => true
    (:one(kept), :two(pair)) | (:two(pair), :one(kept)) => kept == pair.low or kept == pair.high
    (:two(meant), :two(pair)) => meant.low == pair.low
      or meant.low == pair.high
      or meant.high == pair.low
      or meant.high == pair.high
  }
}

// She's never asked about a thread, a frame or a pedal that her loom hasn't got, or told to mend a
// loom that's right.
pub proof fn lists_only_real_mistakes(catalog: Catalog, mistake: Mistake) {
  spec (pattern, mistakes) = (catalog.pattern, catalog.mistakes)

  require mistakes.has(mistake)

  spec (frames, pedals) = (pattern.frames, pattern.pedals)

  claim mistake.loom(pattern) != Loom.intended(pattern) by {
    if mistake is :wrong_in_each_repeat(place, frame) {
      prove mistake.loom(pattern).threads[place].path == :through(frame)
    }
  }

  claim match mistake {
    :wrong_frame(thread, frame) | :wrong_in_each_repeat(thread, frame) =>
      thread < pattern.width() and frame < frames
    :no_heddle(thread) | :broken_heddle(thread) | :snapped(thread) => thread < pattern.width()
    :crossed(left) | :swapped(left) => left + 1 < pattern.width()
    :slack_frame(frame) => frame < frames
    :lost_tie(pedal, frame) | :extra_tie(pedal, frame) => pedal < pedals and frame < frames
    :moved_tie(pedal, from, to) => pedal < pedals and from < frames and to < frames
    :habit(step, press) => step < pattern.steps.size and press.highest() < pedals
    :misstep(Misstep { row, kind }) => row < pattern.length()
      and if kind is :pressed(press) { press.highest() < pedals }
  }
}

// The number of the thread, frame, pedal or row that a mistake is listed under.
spec fn number_of(mistake: Mistake) -> Int {
  match mistake {
    :no_heddle(thread) | :broken_heddle(thread) | :snapped(thread) => thread
    :crossed(thread) | :swapped(thread) => thread
    :wrong_frame(thread, _) | :wrong_in_each_repeat(thread, _) => thread
    :slack_frame(frame) => frame
    :lost_tie(pedal, _) | :extra_tie(pedal, _) | :moved_tie(pedal, _, _) => pedal
    :habit(step, _) => step
    :misstep(misstep) => misstep.row
  }
}

spec fn is_of_the_feet(mistake: Mistake) -> Bool { mistake is :habit(_, _) | :misstep(_) }

// A wide warp has many more threads than the cloth has `rows`.
fn numbered(number: Size, rows: Int) -> List<Mistake> {
  claim every mistake: Mistake {
    result.has(mistake)
      == (number_of(mistake) == number and (number < rows or not is_of_the_feet(mistake)))
  }

  var found = at_thread(number)
  if number < rows { found += at_row(number) }
  if number < max_frames { found.push(:slack_frame(number)) }
  if number < max_pedals { found += at_pedal(number) }
  found
}

fn at_thread(thread: Size) -> List<Mistake> {
  var found: List<Mistake> = [:crossed(thread), :swapped(thread)]
  found += List.filled_by(max_frames, frame => Mistake.wrong_frame(thread, frame))
  found += List.filled_by(max_frames, frame => Mistake.wrong_in_each_repeat(thread, frame))
  found + [:no_heddle(thread), :broken_heddle(thread), :snapped(thread)]
}

fn at_pedal(pedal: Pedal) -> List<Mistake> {
  var found = List.filled_by(max_frames, frame => Mistake.lost_tie(pedal, frame))
  found += List.filled_by(max_frames, frame => Mistake.extra_tie(pedal, frame))
  for from in 0..max_frames {
    found += List.filled_by(max_frames, to => Mistake.moved_tie(pedal, from, to))
  }

  found
}

fn at_row(row: Size) -> List<Mistake> {
  claim every mistake: Mistake {
    result.has(mistake) == (is_of_the_feet(mistake) and number_of(mistake) == row)
  }

  presses = every_press()
  var found = presses.map(press => Mistake.habit(row, press))
  found += presses.map(press => Mistake.misstep(Misstep { row, kind: :pressed(press) }))
  found.push(:misstep(Misstep { row, kind: :skipped }))
  found.push(:misstep(Misstep { row, kind: :doubled }))
  found
}

// The single pedals come first, and then the pairs.
fn every_press() -> List<Press> {
  claim every press: Press { result.has(press) }

  var found = List.filled_by(max_pedals, pedal => Press.one(pedal))
  for low in 0..max_pedals {
    for high in low + 1..max_pedals { found.push(:two(Pair { low, high })) }
  }

  found
}
