// The frames and the pedals under them, with a cord for each tie.
import ../rules/loom { Loom }
import ../rules/pattern { Frame, Kind, Pattern, Pedal }

const width = 304
const frame_gap = 22
const cord_gap = 5

// The pedal or the frame that's in question is marked.
pub view Pedals(pattern: Pattern, loom: Loom, pedal: Pedal? = none, frame: Frame? = none) {
  floor = frame_y(pattern, 0) + 40

  <svg class="loom-picture" viewBox="0 0 {width} {floor + 46}" aria-hidden="true">
    for each in 0..pattern.frames {
      <HungFrame y={frame_y(pattern, each)} is_hung={loom.is_hung[each]} is_marked={frame == each}/>
      <text x="10" y={frame_y(pattern, each)} class.reached={frame == each}>"{each + 1}"</text>
    }
    for each in 0..pattern.pedals {
      x = 40 + (2 * each + 1) * (width - 58) / (2 * pattern.pedals)
      <g class="pedal" class.marked={pedal == each} class.faint={pedal != each}>
        <rect class="wood" x={x - 10} y={floor} width="20" height="42" rx="5"/>
        <text class="on-wood" x={x} y={floor + 27}>"{each + 1}"</text>
        <Cords pattern={pattern} loom={loom} pedal={each} x={x} floor={floor}/>
      </g>
    }
  </svg>
}

fn frame_y(pattern: Pattern, frame: Int) -> Int { 30 + (pattern.frames - 1 - frame) * frame_gap }

// A frame has a short cord at each end that it hangs by. If that's slack, it sags.
view HungFrame(y: Int, is_hung: Bool, is_marked: Bool) {
  <g class.marked={is_marked} class.slack={not is_hung}>
    if is_hung {
      <path class="cord" d="M30 {y - 5}v-10M{width - 10} {y - 5}v-10"/>
    } else {
      <path class="cord" d="M30 {y - 5}q-9 -2 0 -5t2 -5M{width - 10} {y - 5}q9 -2 0 -5t-2 -5"/>
    }
    <rect class="wood" x="22" y={y - 5} width={width - 24} height="10" rx="4"/>
  </g>
}

// A pedal's cords fan out a little, so that one doesn't hide another.
view Cords(pattern: Pattern, loom: Loom, pedal: Pedal, x: Int, floor: Int) {
  frames = List.filled_by(pattern.frames, frame => frame).filter(frame => loom.ties[pedal][frame])

  for at, frame in frames key frame {
    knot_x = x + (2 * at - frames.size + 1) * cord_gap
    <path class="cord" d="M{x} {floor + 8}L{knot_x} {frame_y(pattern, frame)}"/>
    <path class="way" d={arrowhead(loom.kind, knot_x, frame_y(pattern, frame))}/>
    <circle class="knot" cx={knot_x} cy={frame_y(pattern, frame)} r="4"/>
  }
}

// Points from a knot in the way that its cord moves the frame.
fn arrowhead(kind: Kind, x: Int, y: Int) -> Text {
  if kind == :pulling { "M{x} {y + 14}l-4 -8h8z" } else { "M{x} {y - 14}l-4 8h8z" }
}
