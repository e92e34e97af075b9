// Lists every mistake that can be made with a pattern.
import ./loom { Stumble }
import ./mistake { Mistake }
import ./pattern { Frame, Pattern, Pedal, max_frames, max_pedals }

pub type Catalog { pub readonly pattern: Pattern, pub readonly mistakes: List<Mistake> }
  claim every mistake: Mistake { @mistakes.has(mistake) == mistake.is_possible(@pattern) }

pub fn Catalog.new(pattern: Pattern) -> Catalog {
  claim result.pattern == pattern

  var found = List<Mistake>()
  for number in 0..max(pattern.width(), max(pattern.length(), max_pedals)) {
    invariant every mistake: Mistake {
      found.has(mistake) == (mistake.is_possible(pattern) and number_of(mistake) < number)
    }

    found += numbered(number).filter(mistake => mistake.is_possible(pattern))
  }

  Catalog { pattern, mistakes: found }
}

// The number of the thread, frame, pedal or row that a mistake is listed under.
spec fn number_of(mistake: Mistake) -> Int {
  match mistake {
    :no_heddle(thread) | :broken_heddle(thread) | :snapped(thread) => thread
    :crossed(thread) | :swapped(thread) => thread
    :wrong_frame(thread, _) | :wrong_in_each_repeat(thread, _) => thread
    :slack_frame(frame) => frame
    :loose_tie(pedal, _) | :extra_tie(pedal, _) | :moved_tie(pedal, _, _) => pedal
    :wrong_step(step, _) => step
    :stumble(stumble) => stumble.row
  }
}

fn numbered(number: Size) -> List<Mistake> {
  claim every mistake: Mistake { result.has(mistake) == (number_of(mistake) == number) }

  var found = at_thread(number) + at_row(number)
  if number < max_frames { found.push(:slack_frame(number)) }
  if number < max_pedals { found += at_pedal(number) }
  found
}

fn at_thread(thread: Size) -> List<Mistake> {
  var found: List<Mistake> = [:crossed(thread), :swapped(thread)]
  found += List.filled_by(max_frames, frame => Mistake.wrong_frame(thread, frame))
  found += List.filled_by(max_frames, frame => Mistake.wrong_in_each_repeat(thread, frame))
  found + [:no_heddle(thread), :broken_heddle(thread), :snapped(thread)]
}

fn at_pedal(pedal: Pedal) -> List<Mistake> {
  var found = List.filled_by(max_frames, frame => Mistake.loose_tie(pedal, frame))
  found += List.filled_by(max_frames, frame => Mistake.extra_tie(pedal, frame))
  for from in 0..max_frames {
    found += List.filled_by(max_frames, to => Mistake.moved_tie(pedal, from, to))
  }

  found
}

fn at_row(row: Size) -> List<Mistake> {
  var found = List.filled_by(max_pedals, pedal => Mistake.wrong_step(row, pedal))
  found += List.filled_by(max_pedals, pedal => {
    Mistake.stumble(Stumble { row, misstep: :pressed(pedal) })
  })

  found.push(:stumble(Stumble { row, misstep: :skipped }))
  found.push(:stumble(Stumble { row, misstep: :doubled }))
  found
}
