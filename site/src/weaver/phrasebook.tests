// What the page's sentences mean to a weaver. This is written by hand, apart from the page's own
// words, so a sentence that's reworded has to be given its meaning here again.
import ../rules/yarn { Yarn }

// A hole in braces is a number, unless it's a `side`, an `end`, a `color` or an `other_color`.
pub table Phrase | english: Str {
  // The way to a thread, a pedal or a frame.
  first_at_edge | `Take the first thread at the {side} edge.`
  count_from_edge | `Count {count} threads in from the {side} edge.`
  in_stripe | `In`
  only_stripe | `the {color} stripe`
  nth_stripe | `the {nth} {color} stripe from the {side}`
  first_in_stripe | `, take the first thread on its {side} side.`
  count_in_stripe | `, count {count} threads from its {side} side.`
  count_the_gap | `Count the empty place as a thread.`
  take_neighbor | `You need that thread and its {side} neighbor.`
  beside_stripe | `At the {side} side of`
  take_changed | `, take the {color} thread and the {other_color} one that have changed places.`
  find_pedal | `Pedal {pedal} is the {nth} from the {side}.`
  find_frame | `Frame {frame} is the {nth} from the {end}.`

  // The steps of a fix.
  rethread | `Draw the thread out, and pass it through a heddle on frame {frame}. If none is free there, tie one from string.`
  replace_heddle | `Cut away the broken heddle, and tie a new one round the thread on frame {frame}.`
  knot_on | `Knot on a length of {color} yarn, and pass it through its heddle on frame {frame}.`
  pin_one | `Bring it back through its own place in the reed, and pin it to the cloth.`
  pin_both | `Bring each back through its own place in the reed, and pin both to the cloth.`
  out_of_reed | `Draw both out of the reed, but leave them in their heddles.`
  straighten | `Pass each through the reed straight in front of its heddle, and pin both to the cloth.`
  rethread_both | `Draw both out. Pass the left one through a heddle on frame {left}, and the right one through a heddle on frame {right}.`
  repeat_rightward | `Do the same every {count} threads to the right, as far as the edge.`
  tighten | `Tighten the cords that it hangs by, until it is level with the others.`
  add_cord | `Tie a cord from pedal {pedal} to frame {frame}, as long as the others.`
  remove_cord | `Take off the cord that joins pedal {pedal} to frame {frame}.`
  change_habit | `Press it at step {step} of the {count} in every round. Nothing on the loom has to change.`
  unweave | `Take the weft out, back to and including the row that the arrows mark.`
  start_again | `Start again at step {step}, with pedal {pedal}.`

  // The titles of fixes.
  move_thread | `Move thread {thread} to frame {frame}`
  move_threads | `Move {count} threads to frame {frame}`
  new_heddle | `Give thread {thread} a new heddle`
  join | `Join thread {thread}`
  uncross | `Uncross threads {left} and {right}`
  swap_heddles | `Swap the heddles of threads {left} and {right}`
  rehang | `Hang frame {frame} again`
  tie | `Tie pedal {pedal} to frame {frame}`
  untie | `Untie pedal {pedal} from frame {frame}`
  move_tie | `Move pedal {pedal}’s tie from frame {from} to frame {to}`
  press | `Press pedal {pedal} at step {step}`
  reweave | `Weave again from row {row}`
}

// One phrase, with what stood in its holes. The front of the loom counts as its left.
pub data Said {
  phrase: Phrase,
  numbers: Map<Text, Int> = Map(),
  yarns: List<Yarn> = [],
  is_left: Bool = false,
}

pub fn Said.number(self, hole: Str) -> Int { @numbers[hole] }

// The page counts from 1, and the loom's lists from 0.
pub fn Said.index(self, hole: Str) -> Int { @numbers[hole] - 1 }

// Reads a whole text, taking the longest phrase that fits at each point.
pub fn read(text: Str) -> List<Said> {
  var found = List<Said>(), rest = text
  while not rest.is_empty() {
    readings = Phrase.all.filter_map(phrase => read_start(rest, phrase))
    (said, size) = readings.max_by(reading => reading.1) else panic("she can't read: {rest}")
    found.push(said)
    rest = rest[size..].trim_start()
  }

  found
}

// Also gives the number of bytes that the phrase takes up.
fn read_start(text: Str, phrase: Phrase) -> (Said, Int)? {
  var said = Said { phrase }, rest = text, wording = phrase.english
  loop {
    (words, after) = wording.cut('{')
    rest = try rest.strip_prefix(words)
    (hole, more) = (after else return (said, text.size - rest.size)).cut('}')
    rest = rest[try said.fill(hole, rest)..]
    wording = more else panic("a hole isn't closed")
  }
}

const digits = ascii_set("0123456789")

// Fills a hole from the start of the text, and gives the number of bytes that it took.
fn Said.fill(edit self, hole: Str, text: Str) -> Int? {
  if hole is "side" | "end" {
    (word, is_left) = try directions(hole).first_where(entry => text.starts_with(entry.0))
    @is_left = is_left
    return word.size
  }

  if hole is "color" | "other_color" {
    yarn = try Yarn.all.first_where(yarn => text.starts_with(yarn.name))
    @yarns.push(yarn)
    return yarn.name.size
  }

  size = text.bytes.skip(0, digits)
  @numbers[hole] = try text[..size].to_int()
  if hole != "nth" { return size }
  size + (try ["st", "nd", "rd", "th"].first_where(ending => text[size..].starts_with(ending))).size
}

fn directions(hole: Str) -> List<(Text, Bool)> {
  if hole == "side" { [("left", true), ("right", false)] } else { [("front", true), ("back", false)] }
}
