// Words for a pattern's colors, sizes and loom, and for the way to a thread, a pedal or a frame.
import messages
import ../rules/bearing { Bearing, Stripe, bearing_of, count_to }
import ../rules/pattern { Frame, Kind, Pattern, Pedal, Press }
import ../rules/symptom { Spot }
import ../rules/yarn { Yarn }

table Say                                       | text: Literal? {
  color(yarn: Yarn)                             | `{yarn, select, white {white} yellow {yellow} orange {orange} red {red} pink {pink} purple {purple} indigo {indigo} turquoise {turquoise} green {green} brown {brown} other {black}}`
  side(is_left: Bool)                           | `{is_left, select, true {left} other {right}}`
  end(is_front: Bool)                           | `{is_front, select, true {front} other {back}}`
  only_stripe(color: Text)                      | `the {color} stripe`
  nth_stripe(number: Int, color: Text, side: Text) | `the {number, selectordinal, one {#st} two {#nd} few {#rd} other {#th}} {color} stripe from the {side}`
  from_edge(count: Int, side: Text)             | `{count, plural, one {Take the first thread at the {side} edge.} other {Count # threads in from the {side} edge.}}`
  from_stripe(count: Int, side: Text, stripe: Text) | `In {stripe}, {count, plural, one {take the first thread on} other {count # threads from}} its {side} side.`
  to_pedal(pedal: Int, number: Int, side: Text) | `Pedal {pedal} is the {number, selectordinal, one {#st} two {#nd} few {#rd} other {#th}} from the {side}.`
  to_frame(frame: Int, number: Int, end: Text)  | `Frame {frame} is the {number, selectordinal, one {#st} two {#nd} few {#rd} other {#th}} from the {end}.`
  pedal(pedal: Int)                             | `pedal {pedal}`
  pedals(low: Int, high: Int)                   | `pedals {low} and {high}`
  level(thread: Int)                            | `Look at thread {thread}, level with your flaw.`
  before(thread: Int, rows: Int)                | `Look at thread {thread}, {rows, plural, one {one row} other {# rows}} before your flaw, toward your bench.`
  after(thread: Int, rows: Int)                 | `Look at thread {thread}, {rows, plural, one {one row} other {# rows}} after your flaw, toward the reed.`
  sizes(threads: Int, frames: Int, pedals: Int) | `{threads} threads · {frames} frames · {pedals} pedals`
  kind(kind: Kind)                              | `{kind, select, pulling {Pedals pull frames down} other {Pedals raise frames}}`
}

Say is translated

pub fn color_name(yarn: Yarn) -> Text { say(:color(yarn)) }

pub fn sizes_of(pattern: Pattern) -> Text {
  say(:sizes(pattern.width(), pattern.frames, pattern.pedals))
}

pub fn kind_name(kind: Kind) -> Text { say(:kind(kind)) }

pub fn stripe_name(pattern: Pattern, stripe: Stripe) -> Text {
  color = color_name(stripe.yarn)
  count = stripe.among_its_color(pattern.warp) else return say(:only_stripe(color))
  say(:nth_stripe(count.number, color, say(:side(count.from == :left))))
}

pub fn way_to_thread(pattern: Pattern, bearing: Bearing) -> Text {
  side = say(:side(bearing.count.from == :left))
  if bearing.landmark() == 0 or bearing.landmark() == pattern.width() {
    return say(:from_edge(bearing.count.number, side))
  }

  say(:from_stripe(bearing.count.number, side, stripe_name(pattern, bearing.stripe)))
}

// Her cloth has no row numbers, so the row is counted from her flaw.
pub fn way_to_spot(pattern: Pattern, flaw: Spot, spot: Spot) -> Text {
  (thread, rows) = (spot.thread + 1, spot.row - flaw.row)
  place = say(
    if rows == 0 {
      :level(thread)
    } else if rows < 0 {
      :before(thread, -rows)
    } else {
      :after(thread, rows)
    }
  )
  "{place} {way_to_thread(pattern, bearing_of(pattern.warp, spot.thread))}"
}

pub fn press_name(press: Press) -> Text {
  say(match press {
    :one(pedal) => :pedal(pedal + 1)
    :two(pair) => :pedals(pair.low + 1, pair.high + 1)
  })
}

pub fn way_to_press(pattern: Pattern, press: Press) -> Text {
  press.pedals().map(pedal => way_to_pedal(pattern, pedal)).join(" ")
}

pub fn way_to_pedal(pattern: Pattern, pedal: Pedal) -> Text {
  count = count_to(pedal, pattern.pedals)
  say(:to_pedal(pedal + 1, count.number, say(:side(count.from == :left))))
}

// Frames are numbered from the front, so that's the "left" of their count.
pub fn way_to_frame(pattern: Pattern, frame: Frame) -> Text {
  count = count_to(frame, pattern.frames)
  say(:to_frame(frame + 1, count.number, say(:end(count.from == :left))))
}
