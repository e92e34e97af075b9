import ./helpers { SmallPattern, picture, twill }
import ./pattern { singly, ties_of }

fn in_twill(mistake: Mistake) -> List<Mistake> { lookalikes(Catalog(twill()), mistake) }

test "crossed threads look like swapped ones, unless their colors differ" {
  expect in_twill(:crossed(1)) == [:crossed(1), :swapped(1)]
  expect in_twill(:crossed(3)) == [:crossed(3)]
}

test "a thread with no heddle looks like one with a broken heddle, but not like a snapped one" {
  expect in_twill(:broken_heddle(5)) == [:no_heddle(5), :broken_heddle(5)]
}

test "a moved tie can look like the habit of pressing another pedal" {
  expect in_twill(:moved_tie(1, 2, 0)) == [:habit(1, :one(0)), :moved_tie(1, 2, 0)]
}

test "a slack frame looks like a lost tie, if only one pedal raises it" {
  plain = Pattern { ..twill(), ties: ties_of([[0, 2], [1, 3]]), steps: singly([0, 1]) }
  expect lookalikes(Catalog(plain), :slack_frame(2)) == [:lost_tie(0, 2), :slack_frame(2)]
}

test "a mistake that leaves no flaw gets no group" {
  basket = Pattern { ..twill(), threading: [0, 0, 1, 1] }
  expect group_by_cloth(Catalog(basket), [:crossed(0), :snapped(0)], 9) == [[:snapped(0)]]
}

test "the groups keep the candidates' order, and stop at the limit" {
  candidates: List<Mistake> = [:snapped(2), :swapped(1), :crossed(1), :no_heddle(0), :snapped(1)]
  expect group_by_cloth(Catalog(twill()), candidates, 3)
    == [[:snapped(2)], [:crossed(1), :swapped(1)], [:no_heddle(0), :broken_heddle(0)]]
}

// Every mistake is woven in full here, with no shortcut.
fn groups_by_weaving(catalog: Catalog) -> List<List<Mistake>> {
  pattern = catalog.pattern
  var groups = catalog.mistakes.group_by(mistake => whole_cloth(pattern, mistake.loom(pattern)))
  intended = whole_cloth(pattern, Loom.intended(pattern))
  groups.retain((cloth, _) => cloth != intended)
  groups.values()
}

// The colors are listed too, since `picture` leaves out those of the threads that are underneath.
fn whole_cloth(pattern: Pattern, loom: Loom) -> Text {
  colors = loom.threads.map(thread => Text(thread.yarn.name))
  (picture(loom, rows: pattern.length()) + colors).join(" ")
}

test "the groups are those that weaving every mistake gives" (small: SmallPattern) {
  catalog = Catalog(small.pattern())
  expect group_by_cloth(catalog, catalog.mistakes, 10_000) == groups_by_weaving(catalog)
}
