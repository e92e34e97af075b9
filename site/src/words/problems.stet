// Words for what's wrong with a pattern that's being entered.
import messages
import ../patterns/draft { Draft }
import ../patterns/problem { Problem }
import ../rules/pattern { max_steps, max_threads }

table Say                            | text: Literal? {
  no_name                            | `Give the pattern a name.`
  bad_stripe(stripe: Int, most: Int) | `Stripe {stripe} needs a number of threads, from 1 to {most, number}.`
  bad_width(threads: Int, most: Int) | `The stripes have to add up to between 2 and {most, number} threads, and these make {threads, number}.`
  no_threading                       | `Type the frame of each thread, such as 1 2 3 4.`
  no_steps                           | `Type the pedal for each row, such as 1 2 3 4.`
  bad_frame(word: Text, frames: Int) | `“{word}” isn’t a frame. This loom has frames 1 to {frames}.`
  bad_pedal(word: Text, pedals: Int) | `“{word}” isn’t a pedal. This loom has pedals 1 to {pedals}.`
  long_threading(most: Int)          | `The threading can have at most {most, number} threads.`
  long_steps(most: Int)              | `The order of the pedals can have at most {most} steps.`
  frames_dash(typed: Text, from: Int, to: Int, all: Text) | `“{typed}” could mean two things. For every frame from {from} to {to}, type “{all}”. For just those two, type “{from} {to}”.`
  pedals_dash(typed: Text, from: Int, to: Int, all: Text) | `“{typed}” could mean two things. For every pedal from {from} to {to}, type “{all}”. For just those two, type “{from} {to}”.`
  plus_in_threading(typed: Text)     | `“{typed}” has a plus, but a thread is on just one frame. A plus is only for the order of the pedals.`
  lone_plus(typed: Text)             | `“{typed}” needs exactly one pedal on each side of a plus, as in “1+2”.`
  three_at_once(typed: Text)         | `“{typed}” has more than two pedals at once. A step can have one pedal, or two.`
  with_itself(typed: Text)           | `“{typed}” pairs a pedal with itself. A pair needs two different pedals.`
}

Say is translated

pub fn explain(draft: Draft, problem: Problem) -> Text {
  say(match problem {
    :no_name => :no_name
    :bad_stripe(index) => :bad_stripe(index + 1, max_threads)
    :bad_width(threads) => :bad_width(threads, max_threads)
    :empty(:threading) => :no_threading
    :empty(:steps) => :no_steps
    :not_a_number(:threading, word) => :bad_frame(word, draft.frames)
    :not_a_number(:steps, word) => :bad_pedal(word, draft.pedals)
    :out_of_range(:threading, number) => :bad_frame("{number}", draft.frames)
    :out_of_range(:steps, number) => :bad_pedal("{number}", draft.pedals)
    :too_long(:threading) => :long_threading(max_threads)
    :too_long(:steps) => :long_steps(max_steps)
    :unclear_dash(:threading, typed, from, to) => :frames_dash(typed, from, to, counting(from, to))
    :unclear_dash(:steps, typed, from, to) => :pedals_dash(typed, from, to, counting(from, to))
    :bad_plus(:in_threading, typed) => :plus_in_threading(typed)
    :bad_plus(:not_between_two, typed) => :lone_plus(typed)
    :bad_plus(:three_at_once, typed) => :three_at_once(typed)
    :bad_plus(:with_itself, typed) => :with_itself(typed)
  })
}

// Counts up or down, as in "4 3 2 1".
fn counting(from: Int, to: Int) -> Text {
  step = if from < to { 1 } else { -1 }
  List.filled_by((to - from).abs() + 1, at => "{from + at * step}").join(" ")
}
