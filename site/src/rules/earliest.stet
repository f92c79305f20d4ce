// Decides whether a row of marks can be spaced out as asked. The marks are an episode's start, its
// breaks and its end.
//
// Every limit has the form "if that mark is so late, this one must be at least so late". So the
// marks start as early as they may, and are pushed later until no limit pushes any. If one is
// pushed past its window, there's no way at all.
import ./blocked { Blocked }

// The frames that one mark may be at, including both ends.
pub data Window { first: Int, last: Int }

// Limits on the distance between two marks. None of `pins` may lie strictly between them, which is
// how a pin makes sure that some break is put on it. The second can't be at a `heavier_only` frame,
// which is how a break that stays is kept out of the lighter plans.
pub data Link {
  from: Size,
  to: Size,
  shortest: Int,
  longest: Int,
  pins: List<Int> = [],
  heavier_only: List<Int> = [],
}

// No mark may be inside a `blocked` stretch. Two that are linked can't share a `room_for_one`
// stretch, which is how two breaks are kept from having the same cue point.
pub data Ground { blocked: Blocked, room_for_one: Blocked }

pub fn Ground.new(blocked: Blocked) -> Ground { Ground { blocked, room_for_one: Blocked([]) } }

spec fn Link.holds(self, marks: [Int], room_for_one: Blocked) -> Bool {
  @shortest <= marks[@to] - marks[@from] <= @longest
    and not @heavier_only.has(marks[@to])
    and (every pin in @pins { pin <= marks[@from] or pin >= marks[@to] })
    and not any span in room_for_one.stretches {
      span.start <= marks[@from] and span.start < marks[@to] < span.end
    }
}

spec fn is_solution(marks: [Int], windows: [Window], links: [Link], ground: Ground) -> Bool {
  marks.size == windows.size
    and (every i, window in windows { window.first <= marks[i] <= window.last })
    and (every mark in marks { not ground.blocked.has(mark) })
    and every link in links { link.holds(marks, ground.room_for_one) }
}

// No solution has any mark earlier than these.
spec fn is_floor(marks: [Int], windows: [Window], links: [Link], ground: Ground) -> Bool {
  every other: List<Int> {
    if is_solution(other, windows, links, ground) {
      every i, mark in marks { mark <= other[i] }
    }
  }
}

pub fn earliest(windows: [Window], links: [Link], ground: Ground) -> List<Int>? {
  require links.all(link => link.from < windows.size and link.to < windows.size)
  claim if result is some(marks) { is_solution(marks, windows, links, ground) }

  // It never gives up on a row that could be spaced out.
  claim if result is none {
    every other: List<Int> { not is_solution(other, windows, links, ground) }
  }

  var marks = windows.map(window => ground.blocked.next_clear(window.first))
  loop {
    invariant is_floor(marks, windows, links, ground)
    invariant every i, window in windows {
      window.first <= marks[i] and not ground.blocked.has(marks[i])
    }

    for i, window in windows {
      if marks[i] > window.last { return none }
    }

    (pushed, frame) = first_push(links, marks, ground.room_for_one) else return marks
    marks[pushed] = ground.blocked.next_clear(frame)
  }
}

// Finds a link that doesn't hold. Returns which of its marks has to be later, and how late.
fn first_push(links: [Link], marks: [Int], room_for_one: Blocked) -> (Size, Int)? {
  for link in links {
    (start, end) = (marks[link.from], marks[link.to])
    if end < start + link.shortest { return (link.to, start + link.shortest) }
    if start < end - link.longest { return (link.from, end - link.longest) }
    if link.pins.first_where(pin => start < pin < end) is some(pin) { return (link.from, pin) }
    if link.heavier_only.has(end) { return (link.to, end + 1) }
    if room_for_one.around(end) is some(span) and span.start <= start { return (link.to, span.end) }
  }

  none
}
