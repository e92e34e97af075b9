// Reads and writes the threading and the order of the pedals. She counts frames and pedals from 1,
// and a pattern from 0.
import ../rules/pattern { Frame, Press, max_steps, max_threads }
import ./problem { Problem, Sequence }

pub fn write_threading(threading: [Frame]) -> Text {
  threading.map(frame => "{frame + 1}").join(" ")
}

pub fn write_steps(steps: [Press]) -> Text {
  steps.map(press => press.pedals().map(pedal => "{pedal + 1}").join("+")).join(" ")
}

pub fn read_threading(text: Str, frames: Int) -> List<Frame> {
  words = words_in(text)
  var numbers = List<Int>()
  for word in words {
    if word.text.has('+') { fail Problem.bad_plus(:in_threading, word.text) }
    numbers += singles_in(word.text, :threading)
  }

  check_size(:threading, numbers.size, max_threads)
  threading = numbers.map(number => Frame(index_of(number, :threading, frames)))
  check_dashes(:threading, words)
  threading
}

// The pedals of one step, as she typed them.
type Step = one(Int) | two(Int, Int)

pub fn read_steps(text: Str, pedals: Int) -> List<Press> {
  words = words_in(text)
  var steps = List<Step>()
  for word in words {
    if word.text.has('+') {
      steps.push(pair_in(word.text))
    } else {
      steps += singles_in(word.text, :steps).map(number => Step.one(number))
    }
  }

  check_size(:steps, steps.size, max_steps)
  presses = steps.map(step => press_of(step, pedals))
  check_dashes(:steps, words)
  presses
}

fn press_of(step: Step, pedals: Int) -> Press {
  match step {
    :one(pedal) => :one(index_of(pedal, :steps, pedals))
    :two(first, second) =>
      Press.of(index_of(first, :steps, pedals), index_of(second, :steps, pedals))
  }
}

fn index_of(number: Int, sequence: Sequence, highest: Int) -> Int {
  if not (1 <= number <= highest) { fail Problem.out_of_range(sequence, number) }
  number - 1
}

fn check_size(sequence: Sequence, size: Int, longest: Int) {
  if size == 0 { fail Problem.empty(sequence) }
  if size > longest { fail Problem.too_long(sequence) }
}

// `gap` has the marks that part this word from the one before. The first word has none.
data Word { gap: Text, text: Text }

fn is_mark(byte: u8) -> Bool { byte.is_space() or byte is ',' | '-' }

// Spaces, commas and dashes part the words, but the spaces round a plus stay in its word.
fn words_in(text: Str) -> List<Word> {
  var words = List<Word>(), gap = ""
  for run in text.bytes.chunks_by(is_mark) {
    piece = run.utf8_lossy()
    if is_mark(run[0]) {
      if not words.is_empty() { gap = piece }
    } else if words.last() is some(last)
        and gap.is_blank()
        and (last.text.ends_with("+") or piece.starts_with("+")) {
      words[words.size - 1].text.add(gap + piece)
    } else {
      words.push(Word { gap, text: piece })
    }
  }

  words
}

fn singles_in(word: Str, sequence: Sequence) -> List<Int> {
  numbers_in(word) else fail Problem.not_a_number(sequence, word)
}

fn pair_in(word: Str) -> Step {
  var pedals = List<Int>()
  for side in word.split('+') {
    pedals.push(one_number_in(side.trim()) else fail Problem.bad_plus(:not_between_two, word))
  }

  [first, second] = pedals else fail Problem.bad_plus(:three_at_once, word)
  if first == second { fail Problem.bad_plus(:with_itself, word) }
  :two(first, second)
}

// Refuses a dash like that of "1-4", which may or may not stand for the numbers between. One in a
// chain such as "1-3-2", or beside a run such as "12-4" or a pair, only parts the numbers.
fn check_dashes(sequence: Sequence, words: [Word]) {
  for at in 1..words.size {
    (before, word) = (words[at - 1], words[at])
    if not word.follows_dash() { continue }
    is_in_chain = before.follows_dash() or words.get(at + 1)?.follows_dash() == true
    if is_in_chain { continue }
    (some(from), some(to)) = (one_number_in(before.text), one_number_in(word.text)) else continue
    if (from - to).abs() >= 2 {
      fail Problem.unclear_dash(sequence, "{from}{word.gap}{to}", from, to)
    }
  }
}

// A comma beside a dash shows that it only parts the words.
fn Word.follows_dash(self) -> Bool { @gap.has('-') and not @gap.has(',') }

fn one_number_in(word: Str) -> Int? {
  some([number]) = numbers_in(word) else return none
  number
}

// Digits can be run together, as in "1234". No frame or pedal is 0, so "10" can only mean ten.
fn numbers_in(word: [u8]) -> List<Int>? {
  var numbers = List<Int>()
  for byte in word {
    digit = Int(try byte.to_digit(10))
    if digit == 0 and numbers.last() == 1 {
      numbers[numbers.size - 1] = 10
    } else {
      numbers.push(digit)
    }
  }

  numbers
}
