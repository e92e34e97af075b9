// A few threads, seen from above as they run from the frames at the back to the reed in front.
import ../rules/bearing { Bearing, bearing_of }
import ../rules/loom { Loom, Thread }
import ../rules/pattern { Pattern }
import ./patch { Span, span_around }

const threads_shown = 13
const spacing = 20
const left_margin = 34
const frame_gap = 22

// The room between the front frame and the reed, where two threads can cross.
const crossing_room = 40

// `marked` has the threads in question, and the count under the reed leads to `counted`.
pub view Heddles(pattern: Pattern, loom: Loom, marked: [Size], counted: Size) {
  live bearing = bearing_of(pattern.warp, counted)
  live span = span_for(pattern, counted, @bearing)

  width = left_margin + @span.size() * spacing + 10
  reed = frame_y(pattern, 0) + crossing_room

  <svg class="loom-picture" viewBox="0 0 {width} {reed + 50}" aria-hidden="true">
    for frame in 0..pattern.frames {
      y = frame_y(pattern, frame)
      <rect class="wood" x="22" y={y - 5} width={width - 24} height="10" rx="4"/>
      <text x="10" y={y}>"{frame + 1}"</text>
    }
    for at in @span.start..@span.end {
      <Strand
        pattern={pattern}
        thread={loom.threads[at]}
        x={x_of(@span, at)}
        is_marked={marked.has(at)}
      />
    }
    <Reed span={@span} y={reed}/>
    for number in 1..=@bearing.count.number if @span.has(@bearing.thread_at(number)) {
      <text
        class="count"
        class.reached={number == @bearing.count.number}
        class.long={number > 99}
        x={x_of(@span, @bearing.thread_at(number))}
        y={reed + 41}
      >
        "{number}"
      </text>
    }
  </svg>
}

// Shows the start of the count too, if it's near enough.
fn span_for(pattern: Pattern, thread: Size, bearing: Bearing) -> Span {
  reach = threads_shown / 2 - 2
  middle = ((thread + bearing.thread_at(1)) / 2).clamp(thread - reach, thread + reach)
  span_around(middle, threads_shown, pattern.width())
}

fn x_of(span: Span, thread: Int) -> Int {
  left_margin + (thread - span.start) * spacing + spacing / 2
}

// The first frame is nearest to the weaver, so it's lowest in the picture.
fn frame_y(pattern: Pattern, frame: Int) -> Int { 30 + (pattern.frames - 1 - frame) * frame_gap }

// `x` is the thread's place in the reed. A crossed thread has its heddle behind its neighbor's.
view Strand(pattern: Pattern, thread: Thread, x: Int, is_marked: Bool) {
  heddle_x = match thread.lean {
    :straight => x
    :from_left => x - spacing
    :from_right => x + spacing
  }

  front = frame_y(pattern, 0) + 8
  course = if thread.path == :snapped {
    "M{x} 2v6q0 6 6 9M{x - 6} {front + 6}q6 4 6 12v40"
  } else {
    "M{heddle_x} 2V{front}C{heddle_x} {front + 16} {x} {front + 8} {x} {front + 26}v32"
  }

  <g class="strand" class.marked={is_marked}>
    if is_marked { <path class="glow" d={course}/> }
    <path class="edge" d={course} stroke={thread.yarn.shade}/>
    <path class="yarn" d={course} stroke={thread.yarn.color}/>
    match thread.path {
      :through(frame) => <circle class="eye" cx={heddle_x} cy={frame_y(pattern, frame)} r="5.5"/>
      :broken_heddle(frame) => <path
        class="eye broken"
        d="M{x - 3} {frame_y(pattern, frame) - 6}q-8 4 -3 12M{x + 3} {frame_y(pattern, frame) + 6}q5 -2 7 -13"
      />
      :no_heddle | :snapped => {}
    }
  </g>
}

view Reed(span: Span, y: Int) {
  left = x_of(span, span.start) - spacing / 2
  teeth = List.filled_by(span.size() + 1, tooth => "M{left + tooth * spacing} {y}v14")

  <path class="reed" d="{teeth.join("")}M{left} {y}h{span.size() * spacing}m0 14H{left}"/>
}
