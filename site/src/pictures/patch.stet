// The part of the cloth that a picture shows.
import ../rules/pattern { Pattern }
import ../rules/symptom { Direction, Spot }

// The threads or the rows from `start` up to `end`.
pub data Span { start: Size, end: Size } where start < end

pub fn Span.size(self) -> Size { @end - @start }

pub fn Span.has(self, line: Int) -> Bool { @start <= line < @end }

// Up to `size` of the `total` lines, with `middle` as near to their middle as the edges allow.
pub fn span_around(middle: Size, size: Size, total: Size) -> Span {
  require middle < total and size > 0
  claim result.has(middle) and result.end <= total and result.size() == min(size, total)

  start = max(0, min(middle - size / 2, total - size))
  Span { start, end: min(start + size, total) }
}

// Cuts the lines into pages of nearly equal size, and gives the one that has `line`. Unlike a span
// around that line, it stays still while she points at others on the same page.
pub fn page_with(line: Size, most: Size, total: Size) -> Span {
  require line < total and most > 0

  size = total.ceil_div(total.ceil_div(most))
  start = line / size * size
  Span { start, end: min(start + size, total) }
}

pub data Patch { threads: Span, rows: Span }

pub fn Patch.around(spot: Spot, threads: Size, rows: Size, pattern: Pattern) -> Patch {
  Patch {
    threads: span_around(spot.thread, threads, pattern.width()),
    rows: span_around(spot.row, rows, pattern.length()),
  }
}

pub fn Patch.whole(pattern: Pattern) -> Patch {
  Patch {
    threads: Span { start: 0, end: pattern.width() },
    rows: Span { start: 0, end: pattern.length() },
  }
}

pub fn Patch.has(self, spot: Spot) -> Bool { @threads.has(spot.thread) and @rows.has(spot.row) }

pub fn Patch.is_within(self, pattern: Pattern) -> Bool {
  @threads.end <= pattern.width() and @rows.end <= pattern.length()
}

// The lines that a flaw in this direction could follow.
pub fn Patch.lines(self, direction: Direction) -> Span {
  if direction == :along { @threads } else { @rows }
}

// A crossing is a square of this many of a picture's units.
pub const cell = 10

pub fn Patch.width(self) -> Int { @threads.size() * cell }

pub fn Patch.height(self) -> Int { @rows.size() * cell }

pub fn Patch.left_of(self, thread: Size) -> Int { (thread - @threads.start) * cell }

// The cloth is seen from the weaver's bench, so the rows that were woven first are at the bottom.
pub fn Patch.top_of(self, row: Size) -> Int { (@rows.end - 1 - row) * cell }

// A path round one thread or one row.
pub fn Patch.outline(self, direction: Direction, line: Size) -> Text {
  match direction {
    :along => "M{@left_of(line)} 0h{cell}v{@height()}h-{cell}z"
    :across => "M0 {@top_of(line)}h{@width()}v{cell}H0z"
  }
}

// The crossing at a point of the picture, given as fractions of its width and its height.
pub fn Patch.spot_at(self, right: F64, down: F64) -> Spot {
  column = (right * F64(@threads.size())).floor().to_int_clamped(0, @threads.size() - 1)
  rows_down = (down * F64(@rows.size())).floor().to_int_clamped(0, @rows.size() - 1)
  Spot { thread: @threads.start + column, row: @rows.end - 1 - rows_down }
}

test "a span stops at the edges" {
  expect span_around(50, 10, 100) == Span { start: 45, end: 55 }
  expect span_around(1, 10, 100) == Span { start: 0, end: 10 }
  expect span_around(99, 10, 100) == Span { start: 90, end: 100 }
  expect span_around(2, 10, 6) == Span { start: 0, end: 6 }
}

test "pages are of nearly equal size" {
  expect page_with(143, 144, 144) == Span { start: 0, end: 144 }
  expect page_with(72, 144, 145) == Span { start: 0, end: 73 }
  expect page_with(73, 144, 145) == Span { start: 73, end: 145 }
}

test "the top of a picture is the latest row, and a point outside it is brought in" {
  patch = Patch { threads: Span { start: 10, end: 20 }, rows: Span { start: 4, end: 8 } }
  expect patch.spot_at(0.25, 0.1) == Spot { thread: 12, row: 7 }
  expect patch.spot_at(1.5, 1.0) == Spot { thread: 19, row: 4 }
}
