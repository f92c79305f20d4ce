import ./span { Span }

// The stretches that can't take a break, joined where they overlap, so that they can be searched.
pub type Blocked { pub readonly stretches: List<Span> }
  claim every later in 0..@stretches.size {
    every earlier in 0..later { @stretches[earlier].end <= @stretches[later].start }
  }

pub spec fn Blocked.has(self, frame: Int) -> Bool { splits_any(@stretches, frame) }

spec fn splits_any(spans: [Span], frame: Int) -> Bool {
  any span in spans { span.start < frame < span.end }
}

pub fn Blocked.new(spans: [Span]) -> Blocked {
  claim every frame: Int { result.has(frame) == splits_any(spans, frame) }

  sorted = spans.sorted_by(span => span.start)
  var stretches = List<Span>()
  for at, span in sorted {
    invariant every frame: Int {
      splits_any(stretches, frame) == splits_any(sorted[..at], frame)
    }

    invariant every done in stretches {
      every i in at..sorted.size { done.start <= sorted[i].start }
    }

    if stretches.last() is some(last) and span.start < last.end {
      stretches[stretches.size - 1] = Span { start: last.start, end: max(last.end, span.end) }
    } else {
      stretches.push(Span { start: span.start, end: span.end })
    }
  }

  Blocked { stretches }
}

// The stretch that a break at this frame would split.
pub fn Blocked.around(self, frame: Int) -> Span? {
  claim (result is none) == not @has(frame)
  claim if result is some(span) { @stretches.has(span) and span.start < frame < span.end }

  stretch = try @stretches.get(@stretches.partition_point(span => span.end <= frame))
  if stretch.start < frame { stretch } else { none }
}

// Whether any stretch overlaps this one.
pub fn Blocked.overlaps(self, start: Int, end: Int) -> Bool {
  stretch = @stretches.get(@stretches.partition_point(span => span.end <= start)) else return false
  stretch.overlaps(start, end)
}

// The first frame from this one on that can take a break.
pub fn Blocked.next_clear(self, frame: Int) -> Int {
  claim result >= frame and not @has(result)
  claim every skipped in frame..result { @has(skipped) }

  @around(frame)?.end else frame
}

// The closest frame that can take a break, on either side.
pub fn Blocked.nearest_clear(self, frame: Int) -> Int {
  claim not @has(result)

  stretch = @around(frame) else return frame
  if frame - stretch.start < stretch.end - frame { stretch.start } else { stretch.end }
}

test "spans are joined where they overlap, but a break fits where two only touch" {
  blocked = Blocked([(20, 30), (0, 10), (2, 4), (9, 20)].map(((start, end)) => Span { start, end }))
  expect blocked.stretches == [Span { start: 0, end: 20 }, Span { start: 20, end: 30 }]
  expect [0, 5, 20, 21, 31].map(frame => blocked.next_clear(frame)) == [0, 20, 20, 30, 31]
  expect [24, 25, 40].map(frame => blocked.nearest_clear(frame)) == [20, 30, 40]
}
