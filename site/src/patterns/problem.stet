// What can be wrong with a pattern that's being entered.

pub type Sequence = threading | steps

pub type Problem =
  | no_name
  | bad_stripe(index: Size)
  | bad_width(threads: Int)
  | empty(Sequence)
  | not_a_number(Sequence, word: Text)
  | out_of_range(Sequence, number: Int)
  | too_long(Sequence)
  | unclear_dash(Sequence, typed: Text, from: Int, to: Int)
  | bad_plus(BadPlus, typed: Text)

pub type BadPlus = in_threading | not_between_two | three_at_once | with_itself
