// Small patterns and plain pictures of cloth, which the rules' tests share.
import ./loom { Loom }
import ./pattern { Pattern, ties_of }
import ./yarn { Yarn }

// A twill of four red threads and then four green, in which each pedal raises two frames.
pub fn twill() -> Pattern {
  Pattern {
    name: "Twill",
    frames: 4,
    pedals: 4,
    warp: List.filled(4, Yarn.red) + List.filled(4, Yarn.green),
    threading: [0, 1, 2, 3],
    ties: ties_of([[0, 1], [1, 2], [2, 3], [3, 0]]),
    steps: [0, 1, 2, 3],
    weft: :white,
  }
}

// Draws the first rows. A thread on top is its color's initial, the weft is a dot, and the place of
// a missing thread is an underscore.
pub fn picture(loom: Loom, rows: Int = 4) -> List<Text> {
  List.filled_by(rows, row => {
    var line = ""
    for thread in 0..loom.threads.size {
      match loom.crossing(thread, row) {
        :thread_on_top(yarn) => line.add(yarn.name.first_bytes(1))
        :weft_on_top(_) => line.add(".")
        :gap => line.add("_")
      }
    }

    line
  })
}
