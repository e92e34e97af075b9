// A weaver who knows only the page's words and the loom in front of her, flaw and all. She does
// just what she's told, and a test fails if that can't be done, as when a cord to take off isn't
// there. She calls none of the code that she checks.
import ../rules/check { Sight }
import ../rules/helpers { picture }
import ../rules/loom { Loom, Thread }
import ../rules/pattern { Pair, Pattern }
import ../rules/yarn { Yarn }
import ./phrasebook { Language, Said }

// Some threads of one color that lie side by side. A snapped thread's ends still show its color.
data Run { yarn: Yarn, start: Int, end: Int }

pub data Weaver {
  language: Language,
  loom: Loom,
  frames: Int,
  pedals: Int,

  // What the words have led her to so far.
  stripes: List<Run> = [],
  threads: List<Int> = [],
  found_pedals: List<Int> = [],
  frame: Int? = none,
  does_count_gaps: Bool = false,

  // Work that she has begun, and has still to finish.
  has_loose_threads: Bool = false,
  unwoven_from: Int? = none,
}

pub fn Weaver.at(loom: Loom, pattern: Pattern, language: Language) -> Weaver {
  Weaver { language, loom, frames: pattern.frames, pedals: pattern.pedals }
}

// Follows the instructions, and gives the loom as she leaves it. `marked_rows` have the arrows.
pub fn Weaver.follow(edit self, instructions: [Text], marked_rows: [Size]) -> Loom {
  for said in @language.read(instructions.join(" ")) {
    if not @find_way(said) { @work(said, marked_rows) }
  }

  expect not @has_loose_threads and @unwoven_from is none
  @loom
}

// Makes a check, and gives what she sees. Its directions have to lead to what its question names.
pub fn Weaver.look(edit self, question: Str, directions: Str) -> Sight {
  [asked] = @language.read(question) else panic("that isn't one question: {question}")
  var way = @language.read(directions)
  told = way.pop() else panic("there are no directions")
  for said in way { expect @find_way(said) }

  match (asked.phrase, told.phrase) {
    (:ask_thread, :look_at_thread) if @thread() == asked.index("thread") =>
      :thread(@loom.threads[@thread()])
    (:ask_cords, :look_at_cords) if @found_pedals == [asked.index("pedal")] =>
      :tied_to(@loom.ties[asked.index("pedal")])
    (:ask_hanging, :look_at_hanging) if @frame == asked.index("frame") =>
      :hung(@loom.is_hung[asked.index("frame")])
    (:ask_habit, :look_at_habit) if @loom.steps[asked.index("step")] is :one(_) =>
      :presses(@loom.steps[asked.index("step")])
    (:ask_habits, :look_at_habit) => :presses(@loom.steps[asked.index("step")])
    else => panic("“{directions}” doesn't answer “{question}”")
  }
}

// Finds the thread and the row for a second look, given the row of her flaw.
pub fn Weaver.find_place(edit self, directions: Str, flaw_row: Int) -> (Int, Int) {
  phrases = @language.read(directions)
  for said in phrases[1..] { expect @find_way(said) }
  told = phrases[0]
  expect @thread() == told.index("thread")
  rows = match told.phrase {
    :look_level => 0
    :look_row_before | :look_before => -(told.numbers.get("count") else 1)
    :look_row_after | :look_after => told.numbers.get("count") else 1
    else => panic("“{directions}” doesn't say where to look")
  }

  (@thread(), flaw_row + rows)
}

// It's false if the phrase isn't about the way to something.
fn Weaver.find_way(edit self, said: Said) -> Bool {
  match said.phrase {
    :first_at_edge | :count_from_edge => {
      runs = @runs()
      @stripes = [runs[if said.is_left { 0 } else { runs.size - 1 }]]
      @count_threads(said)
    }
    :in_stripe => {}
    :beside_stripe => expect not said.is_left
    :only_stripe => @stripes = @runs().filter(run => run.yarn == said.yarns[0])
    :nth_stripe => {
      alike = @runs().filter(run => run.yarn == said.yarns[0])
      @stripes = [alike[counted(said.number("nth"), said.is_left, alike.size)]]
    }
    :first_in_stripe | :count_in_stripe => @count_threads(said)
    :count_the_gap => @does_count_gaps = true
    :take_neighbor => @threads = [@thread(), @thread() + if said.is_left { -1 } else { 1 }].sorted()
    :take_changed => @take_changed_pair(said.yarns[0], said.yarns[1])
    :find_pedal => {
      @found_pedals.push(shortest_count(said.number("nth"), said.is_left, @pedals))
      expect @found_pedals.last() == said.index("pedal")
    }
    :find_frame => {
      @frame = shortest_count(said.number("nth"), said.is_left, @frames)
      expect @frame == said.index("frame")
    }
    else => return false
  }

  true
}

fn Weaver.runs(self) -> List<Run> {
  var runs = List<Run>()
  for at, thread in @loom.threads {
    if runs.last()?.yarn != thread.yarn { runs.push(Run { yarn: thread.yarn, start: at, end: at }) }
    runs[runs.size - 1].end += 1
  }

  runs
}

fn counted(number: Int, is_from_left: Bool, total: Int) -> Int {
  expect 1 <= number <= total
  if is_from_left { number - 1 } else { total - number }
}

fn shortest_count(number: Int, is_from_left: Bool, total: Int) -> Int {
  expect number <= total + 1 - number
  counted(number, is_from_left, total)
}

fn Weaver.count_threads(edit self, said: Said) {
  [stripe] = @stripes else panic("the words fit {@stripes.size} stripes")
  number = said.numbers.get("count") else 1
  @threads = [stripe.start + shortest_count(number, said.is_left, stripe.end - stripe.start)]
}

// The thread that has strayed from the stripe looks like a stripe itself, and may be the one that
// she counted to. So she looks just past the stripe's right side, and then just inside it.
fn Weaver.take_changed_pair(edit self, stray: Yarn, other: Yarn) {
  stripe = @stripes[0]
  left = [stripe.end, stripe.end - 2].first_where(at => @loom.threads.get(at)?.lean == :from_right)
    else panic("no threads have changed places there")
  expect @loom.threads[left].yarn == other and @loom.threads[left + 1].yarn == stray
  @threads = [left, left + 1]
}

fn Weaver.thread(self) -> Int {
  [thread] = @threads else panic("she's holding {@threads.size} threads")
  thread
}

fn Weaver.pair(self) -> (Int, Int) {
  [left, right] = @threads else panic("she's holding {@threads.size} threads")
  (left, right)
}

fn Weaver.work(edit self, said: Said, marked_rows: [Size]) {
  match said.phrase {
    :rethread => {
      @rethread(@thread(), said.index("frame"))
      @has_loose_threads = true
    }
    :rethread_both => {
      @rethread(@pair().0, said.index("left"))
      @rethread(@pair().1, said.index("right"))
      @has_loose_threads = true
    }
    :repeat_rightward | :repeat_with_each => {
      :through(frame) = @loom.threads[@thread()].path else panic("she has rethreaded nothing")
      gap = said.numbers.get("count") else 1
      for thread in @thread() + gap..@loom.threads.size by gap { @rethread(thread, frame) }
    }
    :replace_heddle => {
      expect @loom.threads[@thread()].path == :broken_heddle(said.index("frame"))
      @loom.threads[@thread()].path = :through(said.index("frame"))
    }
    :knot_on => {
      expect @does_count_gaps
      expect @loom.threads[@thread()] == Thread { yarn: said.yarns[0], path: :snapped }
      @loom.threads[@thread()].path = :through(said.index("frame"))
      @has_loose_threads = true
    }
    :out_of_reed => @has_loose_threads = true
    :straighten => {
      (left, right) = @pair()
      (first, second) = (@loom.threads[left], @loom.threads[right])
      expect first.lean == :from_right and second.lean == :from_left
      @loom.threads[right] = Thread { ..first, lean: :straight }
      @loom.threads[left] = Thread { ..second, lean: :straight }
      @pin(2)
    }
    :pin_one => @pin(1)
    :pin_both => @pin(2)
    :tighten => {
      frame = @frame else panic("she wasn't led to a frame")
      expect not @loom.is_hung[frame]
      @loom.is_hung[frame] = true
    }
    :add_cord | :remove_cord => {
      (pedal, frame) = (said.index("pedal"), said.index("frame"))
      expect @found_pedals == [pedal] and @loom.ties[pedal][frame] == (said.phrase == :remove_cord)
      @loom.ties[pedal][frame] = said.phrase == :add_cord
    }
    :change_habit | :press_alone | :press_both => {
      step = said.index("step")
      expect said.number("count") == @loom.steps.size

      // If she has two feet down, she has to be told to lift one.
      expect said.phrase != :change_habit or @loom.steps[step] is :one(_)
      @loom.steps[step] = match @found_pedals {
        [pedal] if said.phrase != :press_both => :one(pedal)
        [low, high] if said.phrase == :press_both => :two(Pair { low, high })
        else => panic("she was led to {@found_pedals.size} pedals")
      }
    }
    :unweave => {
      [row] = marked_rows else panic("the arrows mark {marked_rows.size} rows")
      expect said.index("row") == row
      steady = Loom { ..@loom, misstep: none }
      if picture(@loom, rows: row) == picture(steady, rows: row) { @loom = steady }
      @unwoven_from = row
    }
    :start_again => {
      row = @unwoven_from.take() else panic("she has taken nothing out")
      expect said.index("step") == row % @loom.steps.size
      expect @loom.steps[said.index("step")] == said.presses[0]
    }
    else => panic("{said.phrase.name} isn't an instruction")
  }
}

fn Weaver.rethread(edit self, thread: Int, frame: Int) {
  path = @loom.threads[thread].path
  expect path is :through(_) | :no_heddle and path != :through(frame)
  @loom.threads[thread].path = :through(frame)
}

fn Weaver.pin(edit self, count: Int) {
  expect @has_loose_threads and @threads.size == count
  @has_loose_threads = false
}

// Whether a fix's title names the change that she has made to the loom.
pub fn Weaver.has_done(self, title: Str, before: Loom, marked_rows: [Size]) -> Bool {
  [said] = @language.read(title) else return false
  after = @loom
  moved = List
    .filled_by(before.threads.size, at => at)
    .filter(at => before.threads[at] != after.threads[at])
  match said.phrase {
    :move_thread => moved == [said.index("thread")] and are_on(after, moved, said.index("frame"))
    :move_threads =>
      moved.size == said.number("count") and are_on(after, moved, said.index("frame"))
    :new_heddle =>
      moved == [said.index("thread")] and before.threads[moved[0]].path is :broken_heddle(_)
    :join => moved == [said.index("thread")] and before.threads[moved[0]].path == :snapped
    :uncross | :swap_heddles => moved == [said.index("left"), said.index("right")]
      and (before.threads[moved[0]].lean == :straight) == (said.phrase == :swap_heddles)
    :rehang => not before.is_hung[said.index("frame")]
    :tie => gains_cord(before, after, said, "frame")
    :untie => gains_cord(after, before, said, "frame")
    :move_tie => gains_cord(after, before, said, "from") and gains_cord(before, after, said, "to")
    :press => before.steps[said.index("step")] != said.presses[0]
      and after.steps[said.index("step")] == said.presses[0]
    :reweave => marked_rows.size == 1 and before.misstep is not none and after.misstep is none
    else => false
  }
}

fn are_on(loom: Loom, threads: [Int], frame: Int) -> Bool {
  threads.all(thread => loom.threads[thread].path == :through(frame))
}

fn gains_cord(before: Loom, after: Loom, said: Said, hole: Str) -> Bool {
  (pedal, frame) = (said.index("pedal"), said.index(hole))
  not before.ties[pedal][frame] and after.ties[pedal][frame]
}
