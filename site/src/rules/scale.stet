import ./span { Span }

// The frames that a strip of the timeline shows, from its left edge to its right. They may reach
// beyond the episode.
pub data Scale { start: Int, end: Int } where start < end

pub fn Scale.size(self) -> Int { @end - @start }

// How far along the strip a frame is, as a percentage.
pub fn Scale.left(self, frame: Int) -> F64 { @width(frame - @start) }

pub fn Scale.width(self, frames: Int) -> F64 { F64(frames * 100_000 / @size()) / 1000.0 }

// The frame under a point that's `x` along a strip `width` wide. It stops at the strip's ends.
pub fn Scale.frame_at(self, x: F64, width: F64) -> Int { @start + @frame_span(x, width) }

// How many frames some pixels of the strip cover.
pub fn Scale.frame_span(self, pixels: F64, width: F64) -> Int {
  (pixels / max(width, 1.0) * F64(@size())).round().to_int_clamped(0, @size())
}

// The parts of some spans that are in view.
pub fn Scale.visible(self, spans: [Span]) -> List<Span> {
  spans
    .filter(span => span.overlaps(@start, @end))
    .map(span => Span { ..span, start: max(span.start, @start), end: min(span.end, @end) })
}

// The round seconds of timecode at which to label the ruler of an episode that begins at `start`,
// so that there are at most a dozen.
pub fn ruler_marks(start: Int, seconds: Int) -> List<Int> {
  step = [1, 5, 10, 30, 60, 120, 300, 600].first_where(step => step * 12 >= seconds) else 1200

  // The last label needs room, and a master's are wider.
  reach = if start == 0 { seconds * 24 / 25 } else { seconds * 23 / 25 }
  first = start.ceil_div(step)
  List.filled_by((start + reach) / step - first + 1, i => (first + i) * step)
}

test "a strip maps frames to places and back" {
  scale = Scale { start: -100, end: 300 }
  expect scale.left(0) == 25.0 and scale.width(50) == 12.5
  expect [-5.0, 200.0, 900.0].map(x => scale.frame_at(x, 800.0)) == [-100, 0, 300]
  expect scale.visible([Span { start: 250, end: 400 }, Span { start: 300, end: 400 }])
    == [Span { start: 250, end: 300 }]
}

expect ruler_marks(0, 1300) == [0, 120, 240, 360, 480, 600, 720, 840, 960, 1080, 1200]
expect ruler_marks(3570, 300) == [3570, 3600, 3630, 3660, 3690, 3720, 3750, 3780, 3810, 3840]
expect ruler_marks(3598, 1300) == [3600, 3720, 3840, 3960, 4080, 4200, 4320, 4440, 4560, 4680]
