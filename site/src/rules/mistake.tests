import ./helpers { picture, twill }

// With no mistake, the first rows are rr..gg.., .rr..gg., ..rr..gg and r..rg..g.
fn woven(mistake: Mistake) -> List<Text> { picture(mistake.loom(twill())) }

test "a thread on the wrong frame rises with that frame" {
  expect woven(:wrong_frame(1, 3)) == ["r...gg..", "..r..gg.", ".rrr..gg", "rr.rg..g"]
}

test "a thread that no heddle lifts stays under, and a snapped one leaves a gap" {
  stays_under: List<Text> = ["r...gg..", "..r..gg.", "..rr..gg", "r..rg..g"]
  expect woven(:no_heddle(1)) == stays_under
  expect woven(:broken_heddle(1)) == stays_under
  expect woven(:snapped(1)) == ["r_..gg..", "._r..gg.", "._rr..gg", "r_.rg..g"]
}

test "crossed threads take their colors with them, and swapped ones don't" {
  expect woven(:crossed(3)) == ["rr.g.g..", ".rr..gg.", "..r.r.gg", "r..gr..g"]
  expect woven(:swapped(3)) == ["rr.r.g..", ".rr..gg.", "..r.g.gg", "r..rg..g"]
}

test "a slip in the threading or a slack frame shows in every repeat" {
  expect woven(:wrong_in_each_repeat(1, 3)) == ["r...g...", "..r...g.", ".rrr.ggg", "rr.rgg.g"]
  expect woven(:slack_frame(0)) == [".r...g..", ".rr..gg.", "..rr..gg", "...r...g"]
}

test "a wrong tie or a habit changes the rows of one pedal" {
  expect woven(:lost_tie(1, 2)) == ["rr..gg..", ".r...g..", "..rr..gg", "r..rg..g"]
  expect woven(:extra_tie(1, 0)) == ["rr..gg..", "rrr.ggg.", "..rr..gg", "r..rg..g"]
  expect woven(:moved_tie(1, 2, 3)) == ["rr..gg..", ".r.r.g.g", "..rr..gg", "r..rg..g"]
  expect woven(:habit(1, :one(0))) == ["rr..gg..", "rr..gg..", "..rr..gg", "r..rg..g"]
}

// With no mistake, the first rows are ..rr..gg, r..rg..g, rr..gg.. and .rr..gg.
fn pulled(mistake: Mistake) -> List<Text> {
  picture(mistake.loom(Pattern { ..twill(), kind: :pulling }))
}

test "on a pulling loom, a lost tie leaves threads on top, and an extra one takes them under" {
  expect pulled(:lost_tie(1, 2)) == ["..rr..gg", "r.rrg.gg", "rr..gg..", ".rr..gg."]
  expect pulled(:extra_tie(1, 0)) == ["..rr..gg", "...r...g", "rr..gg..", ".rr..gg."]
}

test "on a pulling loom too, a slack frame and a thread that no heddle holds stay under" {
  expect pulled(:slack_frame(0)) == ["..rr..gg", "...r...g", ".r...g..", ".rr..gg."]
  stays_under: List<Text> = ["..rr..gg", "r..rg..g", "r...gg..", "..r..gg."]
  expect pulled(:no_heddle(1)) == stays_under
  expect pulled(:broken_heddle(1)) == stays_under
}
