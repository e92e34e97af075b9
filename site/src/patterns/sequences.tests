import ../rules/helpers { order, twill }
import ../rules/pattern { Pattern, Pedal, singly }
import ./draft { Draft, PedalCount }

fn threaded(text: Str) -> Pattern { Draft { ..Draft.of(twill()), threading: text }.pattern() }

test "numbers can be parted by spaces, commas or dashes, or run together" {
  expect threaded(" 1,2 - 3\n432 ").threading == [0, 1, 2, 3, 2, 1]
  expect Draft { ..Draft.of(twill()), pedals: 10, steps: "10 1 2109" }.pattern().steps
    == singly([9, 0, 1, 9, 8])
}

test "dashes that can only part numbers are read that way" {
  expect threaded("1-2").threading == [0, 1]
  expect threaded("1-3-2-4").threading == [0, 2, 1, 3]
  expect threaded("12-43").threading == [0, 1, 3, 2]
  expect threaded("13 24").threading == [0, 2, 1, 3]
  expect threaded("-1 4-").threading == [0, 3]
}

// What she types between one number and the next. All but a break keep them in one group.
table Joint   | typed: Str | is_dash: Bool | is_break: Bool {
  nothing     | ""         | false         | false
  space       | " "        | false         | true
  comma       | ", "       | false         | true
  dash        | "-"        | true          | false
  spaced_dash | " - "      | true          | false
  broken_dash | "-\n"      | true          | false
  long_dash   | "--"       | true          | false
}

test "it's read as the numbers that she typed, unless a dash could stand for those between two" (
  first: Pedal,
  more: List<(Joint, Pedal)>,
) {
  var text = "{first + 1}", groups: List<List<(Joint, Pedal)>> = [[(:space, first)]]
  for (joint, pedal) in more {
    text.add("{joint.typed}{pedal + 1}")
    if joint.is_break { groups.push([]) }
    groups[groups.size - 1].push((joint, pedal))
  }

  is_in_doubt = groups.any(group => {
    group.size == 2 and group[1].0.is_dash and (group[0].1 - group[1].1).abs() >= 2
  })

  draft = Draft { ..Draft.of(twill()), pedals: 10, steps: text }
  read = some(draft.pattern().steps) catch _ { none }
  expect (read is none) == (is_in_doubt or more.size >= max_steps)
  if read is some(steps) {
    expect steps == singly([first]) + more.map(pair => Press.one(pair.1))
  }
}

fn stepped(text: Str, pedals: PedalCount = 10) -> List<Press> {
  Draft { ..Draft.of(twill()), pedals, steps: text }.pattern().steps
}

test "a plus makes one step of two pedals, and a dash beside it only parts steps" {
  expect stepped("2 + 1, 3 10+4") == order("1+2 3 4+10")
  expect stepped("1+3-2+4") == order("1+3 2+4")
  expect stepped("1+2-4 1 - 3+4") == order("1+2 4 1 3+4")
  expect stepped("1 2+ 3 4 +\n1") == order("1 2+3 1+4")
  expect stepped("13 24") == order("1 3 2 4")
  expect stepped("1+2 1-4") fails Problem.unclear_dash(:steps, "1-4", 1, 4)
  expect stepped("1+2 ".repeat(120)).size == 120
  expect stepped("1+2 ".repeat(120) + "3") fails Problem.too_long(:steps)
}

test "a plus that isn't between two different pedals of her loom is refused" {
  expect stepped("3 1 + 1") fails Problem.bad_plus(:with_itself, "1 + 1")
  expect stepped("1+2+3") fails Problem.bad_plus(:three_at_once, "1+2+3")
  expect stepped("1+2 +3") fails Problem.bad_plus(:three_at_once, "1+2 +3")
  for typed in ["2+", "+2", "+", "12+3", "1+23", "110+2", "1++2", "1 + + 2", "1+2+", "1+x", "ñ+1"] {
    expect stepped("4, {typed}") fails Problem.bad_plus(:not_between_two, typed)
  }

  for typed in ["1+,2", "1+-2"] {
    expect stepped(typed) fails Problem.bad_plus(:not_between_two, "1+")
  }

  expect stepped("1+5", pedals: 4) fails Problem.out_of_range(:steps, 5)
  expect stepped("0+1") fails Problem.out_of_range(:steps, 0)
  expect threaded("3 1+2") fails Problem.bad_plus(:in_threading, "1+2")
}

table Plus | typed: Str {
  tight    | "+"
  spaced   | " + "
  before   | "  +"
  after    | "+\n"
}

test "pairs and single pedals are read as she typed them, however they're parted" (
  steps: List<(Pedal, Plus, Pedal, Joint)>,
) {
  var text = "1+2 ", meant = order("1+2")
  for (first, plus, second, joint) in steps.first_items(40) {
    // Every step is followed by a pair, so no dash can stand for a range.
    step = if first == second { "{first + 1}" } else { "{first + 1}{plus.typed}{second + 1}" }
    parting = if joint == :nothing { "," } else { joint.typed }
    text.add("{step}{parting}9+3{parting}")
    meant += [Press.of(first, second), Press.of(2, 8)]
  }

  expect stepped(text) == meant
}

test "a sequence that the loom can't follow is refused" {
  expect threaded(" ") fails Problem.empty(:threading)
  expect threaded("1 2 tres") fails Problem.not_a_number(:threading, "tres")
  expect threaded("1 5") fails Problem.out_of_range(:threading, 5)
  expect threaded("0 1") fails Problem.out_of_range(:threading, 0)
  expect threaded("1".repeat(2001)) fails Problem.too_long(:threading)
  expect Draft { ..Draft.of(twill()), pedals: 3 }.pattern() fails Problem.out_of_range(:steps, 4)
}
