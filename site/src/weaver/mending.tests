// The proofs end at a Fix. These tests go on from there, through its words, to the mended loom.
import messages
import ../rules/catalog { Catalog }
import ../rules/fix { fix_for }
import ../rules/helpers { drawn_pattern }
import ../rules/loom { Loom }
import ../rules/pattern { Pattern }
import ../rules/samples { samples }
import ../words/fixes { instructions, title_of }
import ./phrasebook { Language }
import ./speaking { Speaking }
import ./weaver { Weaver }

with Intl = messages.English {}

fn mend_every_mistake(pattern: Pattern, language: Language) {
  intended = Loom.intended(pattern)
  for mistake in Catalog(pattern).mistakes {
    (flawed, fix) = (mistake.loom(pattern), fix_for(mistake, pattern))
    marked_rows: List<Size> = if fix is :reweave(row) { [row] } else { [] }
    var weaver = Weaver.at(flawed, pattern, language)
    expect weaver.follow(instructions(pattern, fix), marked_rows) == intended
    expect weaver.has_done(title_of(pattern, fix), flawed, marked_rows)
  }
}

test "doing what the words say mends every mistake in every sample" {
  set_time_limit(120s)
  language = each(Language.english, :spanish)
  with Intl = Speaking(language) {
    for pattern in samples { mend_every_mistake(pattern, language) }
  }
}

test "doing what the words say mends every mistake on a loom of any size" (seed: u64) {
  set_time_limit(120s)
  for language in Language.all {
    with Intl = Speaking(language) { mend_every_mistake(drawn_pattern(seed), language) }
  }
}
