// A flaw starts midway if there's good cloth before it. That's either a misstep, which has a row of
// its own, or a lasting mistake, which doesn't.
import ./mistake { Mistake }

// The others are slips in setting up the loom.
pub table can_start_midway(mistake: Mistake) -> Bool {
  :broken_heddle(_) or :snapped(_)                  => true
  :slack_frame(_) or :lost_tie(_, _)                => true
  :habit(_, _) or :misstep(_)                       => true
  :wrong_frame(_, _) or :wrong_in_each_repeat(_, _) => false
  :no_heddle(_) or :crossed(_) or :swapped(_)       => false
  :extra_tie(_, _) or :moved_tie(_, _, _)           => false
}

// Once it has started midway, it spoils the cloth until it's mended. The page can't know in which
// row it started.
pub fn is_lasting(mistake: Mistake) -> Bool {
  can_start_midway(mistake) and mistake is not :misstep(_)
}
