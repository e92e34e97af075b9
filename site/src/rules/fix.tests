import ./helpers { picture, twill }
import ./loom { Misstep }

fn is_mended(mistake: Mistake, fix: Fix) -> Bool {
  picture(fix.made_on(mistake.loom(twill()))) == picture(Loom.intended(twill()))
}

test "a fix names the frame or the pedal that the pattern asks for" {
  expect fix_for(:wrong_frame(6, 0), twill()) == :rethread(6, 2)
  expect fix_for(:moved_tie(1, 2, 3), twill()) == :move_tie(1, 3, 2)
  expect fix_for(:habit(2, :one(0)), twill()) == :correct_step(2, :one(2))
  expect fix_for(:wrong_in_each_repeat(1, 3), twill()) == :rethread_each(1, 4, 1)
}

test "a fix at the wrong thread, or of the wrong kind, leaves the flaw" {
  expect is_mended(:wrong_frame(6, 0), :rethread(6, 2))
  expect not is_mended(:wrong_frame(6, 0), :rethread(2, 2))
  expect not is_mended(:snapped(6), :rethread(6, 2))
  expect not is_mended(:swapped(1), :uncross(1))
  expect not is_mended(:crossed(3), :swap_heddles(3))
}

test "weaving again only helps if it starts at the misstep or before it" {
  misstep = Mistake.misstep(Misstep { row: 2, kind: :skipped })
  expect is_mended(misstep, :reweave(1)) and is_mended(misstep, :reweave(2))
  expect not is_mended(misstep, :reweave(3))
}
