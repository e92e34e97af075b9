// The proofs end at a Fix. These tests go on from there, through its words, to the mended loom.
import messages
import ../rules/catalog { Catalog }
import ../rules/fix { fix_for }
import ../rules/helpers { drawn_pattern }
import ../rules/loom { Loom }
import ../rules/pattern { Pattern }
import ../rules/samples { samples }
import ../rules/symptom { lines_of }
import ../words/fixes { instructions, title_of }
import ./weaver { Weaver, is_true_title }

with Intl = messages.English {}

fn mend_every_mistake(pattern: Pattern) {
  intended = Loom.intended(pattern)
  for mistake in Catalog(pattern).mistakes {
    (flawed, fix) = (mistake.loom(pattern), fix_for(mistake, pattern))
    marked_rows = if mistake is :stumble(_) { lines_of(mistake, pattern) } else { [] }
    var weaver = Weaver.at(flawed, pattern)
    expect weaver.follow(instructions(pattern, fix), marked_rows) == intended
    expect is_true_title(title_of(pattern, fix), flawed, intended, marked_rows)
  }
}

test "doing what the words say mends every mistake in every sample" {
  set_time_limit(120s)
  for pattern in samples { mend_every_mistake(pattern) }
}

test "doing what the words say mends every mistake on a loom of any size" (seed: u64) {
  set_time_limit(120s)
  mend_every_mistake(drawn_pattern(seed))
}
