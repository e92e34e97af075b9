// The patterns that the page comes with. Here frames and pedals are counted from 0.
import ./pattern { Pattern, singly, ties_of }
import ./yarn { Yarn }

const twill_ties = ties_of([[0, 1], [1, 2], [2, 3], [0, 3]])

pub const samples: List<Pattern> = [
  Pattern {
    name: "Ojo de pájaro",
    frames: 4,
    pedals: 4,
    warp: mirrored(
      [(14, :red), (4, :yellow), (12, :turquoise), (4, :white), (12, :pink), (4, :yellow)],
      (13, :green),
    ),
    threading: [0, 1, 2, 3, 0, 1, 2, 3, 2, 1, 0, 3, 2, 1],
    ties: twill_ties,
    steps: singly([0, 1, 2, 3, 0, 1, 2, 3, 2, 1, 0, 3, 2, 1]),
    weft: :black,
  },
  Pattern {
    name: "Manta rayada",
    frames: 4,
    pedals: 2,
    warp: mirrored(
      [(16, :indigo), (4, :turquoise), (14, :indigo), (6, :red), (2, :yellow)],
      (20, :indigo),
    ),
    threading: [0, 1, 2, 3],
    ties: ties_of([[0, 2], [1, 3]]),
    steps: singly([0, 1]),
    weft: :white,
  },
  Pattern {
    name: "Espiga",
    frames: 4,
    pedals: 6,
    warp: mirrored([(16, :brown), (8, :orange), (16, :green), (8, :red)], (16, :brown)),
    threading: [0, 1, 2, 3, 0, 1, 2, 3, 1, 0, 3, 2, 1, 0, 3, 2],
    ties: ties_of([[0, 1], [1, 2], [2, 3], [0, 3], [0, 2], [1, 3]]),
    steps: singly([0, 1, 2, 3]),
    weft: :white,
  },
  Pattern {
    name: "Rombos",
    frames: 8,
    pedals: 8,
    warp: mirrored([(14, :yellow), (14, :orange), (14, :pink)], (29, :turquoise)),
    threading: [0, 1, 2, 3, 4, 5, 6, 7, 6, 5, 4, 3, 2, 1],
    ties: ties_of(List.filled_by(8, pedal => [0, 1, 2, 5].map(frame => (pedal + frame) % 8))),
    steps: singly([0, 1, 2, 3, 4, 5, 6, 7, 6, 5, 4, 3, 2, 1]),
    weft: :indigo,
  },
]

// A warp that has the same stripes on each side of a middle one.
fn mirrored(side: [(Int, Yarn)], middle: (Int, Yarn)) -> List<Yarn> {
  threads = side.flat_map(((count, yarn)) => List.filled(count, yarn))
  threads + List.filled(middle.0, middle.1) + threads.reversed()
}
