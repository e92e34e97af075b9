// Turns the words for a sight or a mistake back into the thing that they describe.
import ../rules/check { Sight }
import ../rules/loom { Lean, Misstep, Path, Thread }
import ../rules/mistake { Mistake }
import ../rules/pattern { Cords, Pattern, Press }
import ./phrasebook { Language, Said }

pub fn sight_in(text: Str, language: Language) -> Sight {
  phrases = language.read(text)
  if phrases[0].phrase == :first_cord { return :tied_to(cords_in(phrases)) }
  [said] = phrases else panic("that's more than one sight: {text}")
  match said.phrase {
    :runs_straight => thread_in(said, :through(said.index("frame")))
    :crosses => {
      lean: Lean = if said.is_left { :from_left } else { :from_right }
      thread_in(said, :through(said.index("frame")), lean: lean)
    }
    :in_broken_heddle => thread_in(said, :broken_heddle(said.index("frame")))
    :in_no_heddle => thread_in(said, :no_heddle)
    :has_snapped => thread_in(said, :snapped)
    :no_cords | :one_cord => :tied_to(cords_in(phrases))
    :is_tight => :hung(true)
    :is_slack => :hung(false)
    :i_press => :presses(said.presses[0])
    else => panic("that isn't a sight: {text}")
  }
}

fn thread_in(said: Said, path: Path, lean: Lean = :straight) -> Sight {
  :thread(Thread { yarn: said.yarns[0], path, lean })
}

fn cords_in(phrases: [Said]) -> Cords {
  var cords: Cords = [false; 8]
  for said in phrases {
    if said.numbers.has("frame") { cords[said.index("frame")] = true }
  }

  cords
}

// The test fails if the words are wrong about what the pattern asks for.
pub fn mistake_in(text: Str, pattern: Pattern, language: Language) -> Mistake {
  [said] = language.read(text) else panic("that's more than one mistake: {text}")
  Pattern { threading, steps, .. } = pattern
  match said.phrase {
    :wrong_frame | :wrong_in_each_repeat =>
      expect said.index("meant") == threading[said.index("thread") % threading.size]
    :crossed | :swapped => expect said.index("right") == said.index("left") + 1
    :habit => expect Press.one(said.index("meant")) == steps[said.index("step")]
    :wrong_pedal => expect Press.one(said.index("meant")) == steps[said.index("row") % steps.size]
    :step_with_pair => expect said.presses[1] == steps[said.index("step")]
    :row_with_pair => expect said.presses[1] == steps[said.index("row") % steps.size]
    else => {}
  }

  match said.phrase {
    :wrong_frame => :wrong_frame(said.index("thread"), said.index("frame"))
    :no_heddle => :no_heddle(said.index("thread"))
    :broken_heddle => :broken_heddle(said.index("thread"))
    :snapped => :snapped(said.index("thread"))
    :crossed => :crossed(said.index("left"))
    :swapped => :swapped(said.index("left"))
    :wrong_in_each_repeat => :wrong_in_each_repeat(said.index("thread"), said.index("frame"))
    :slack_frame => :slack_frame(said.index("frame"))
    :lost_tie => :lost_tie(said.index("pedal"), said.index("frame"))
    :extra_tie => :extra_tie(said.index("pedal"), said.index("frame"))
    :moved_tie => :moved_tie(said.index("pedal"), said.index("meant"), said.index("frame"))
    :habit => :habit(said.index("step"), :one(said.index("pedal")))
    :wrong_pedal =>
      :misstep(Misstep { row: said.index("row"), kind: :pressed(:one(said.index("pedal"))) })
    :step_with_pair => :habit(said.index("step"), said.presses[0])
    :row_with_pair => :misstep(Misstep { row: said.index("row"), kind: :pressed(said.presses[0]) })
    :skipped => :misstep(Misstep { row: said.index("row"), kind: :skipped })
    :doubled => :misstep(Misstep { row: said.index("row"), kind: :doubled })
    else => panic("that isn't a mistake: {text}")
  }
}
