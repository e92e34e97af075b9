// Sorts the rivals by the picture that each gives at a look, for her to choose from.
import ../rules/mistake { Mistake }
import ../rules/pattern { Pattern }
import ./look { Look, has_same_picture }

// The rivals that give each different picture, in their order.
pub fn choices_at(look: Look, rivals: [Mistake], pattern: Pattern) -> List<List<Mistake>> {
  require look.patch.is_within(pattern) and rivals.all(rival => rival.is_possible(pattern))
  claim every choice in result { is_one_picture(look, pattern, rivals, choice) }
  claim every rival in rivals { result.any(choice => choice.has(rival)) }

  var choices = List<List<Mistake>>()
  for rival in rivals {
    // Each choice is whole as soon as it's made, so a rival that's in one needs no other.
    invariant every earlier in choices { is_one_picture(look, pattern, rivals, earlier) }

    if choices.any(earlier => earlier.has(rival)) { continue }
    choice = with_picture_of(rival, look, rivals, pattern)
    prove choice.has(rival) and has_same_picture(look, pattern, choice[0], rival)
    prove is_one_picture(look, pattern, rivals, choice)
    choices.push(choice)
  }

  choices
}

fn with_picture_of(
  rival: Mistake,
  look: Look,
  rivals: [Mistake],
  pattern: Pattern,
) -> List<Mistake> {
  proved require look.patch.is_within(pattern) and rival.is_possible(pattern)
  proved require rivals.all(other => other.is_possible(pattern))
  claim every other: Mistake {
    result.has(other) == (rivals.has(other) and has_same_picture(look, pattern, other, rival))
  }

  shown = rival.loom(pattern)
  rivals.filter(other => look.is_alike(other.loom(pattern), shown))
}

// The choice has just the rivals that give the picture of its first.
pub spec fn is_one_picture(
  look: Look,
  pattern: Pattern,
  rivals: [Mistake],
  choice: [Mistake],
) -> Bool {
  choice.size > 0 and every other: Mistake {
    choice.has(other) == (rivals.has(other) and has_same_picture(look, pattern, other, choice[0]))
  }
}
