// What a viewer sees: the episode, with ads at its breaks. Episode time counts only the episode's
// frames, and viewing time counts the ads' too.

// One act of the episode, from `start` up to `end`, and the viewing time at which it begins.
pub data Act { start: Int, end: Int, viewing_start: Int }

pub fn Act.viewing_end(self) -> Int { @viewing_start + @end - @start }

// Divides an episode at its breaks, with `ads` frames of advertising between each act and the next.
pub fn running_order(length: Int, breaks: [Int], ads: Int) -> List<Act> {
  proved require length > 0
  proved require breaks.all(frame => 0 < frame < length)
  proved require every i in 1..breaks.size { breaks[i - 1] < breaks[i] }

  // Every frame of the episode plays exactly once, in order.
  claim frames_played(result) == range_list(0, length)
  claim result.size == breaks.size + 1
  claim result[0].start == 0 and result[breaks.size].end == length
  claim every i, frame in breaks { result[i].end == frame and result[i + 1].start == frame }

  // The viewer's clock starts with the episode, and only the ads come between two acts.
  claim result[0].viewing_start == 0
  claim every i in 1..result.size { result[i].viewing_start == result[i - 1].viewing_end() + ads }
  claim every i, act in result { act.viewing_start == act.start + i * ads }

  var acts = List<Act>(), start = 0, viewing_start = 0
  for end in breaks {
    acts.push(Act { start, end, viewing_start })
    viewing_start += end - start + ads
    start = end
  }

  acts.push(Act { start, end: length, viewing_start })
  acts
}

pub spec fn frames_played(acts: [Act]) -> [Int] {
  acts.flat_map(act => range_list(act.start, act.end))
}

// What's on the screen. During the ads, `next` is the frame that the episode will go on from.
pub type Showing = episode(frame: Int) | ads(next: Int, frames_left: Int)

// What's showing at a viewing time, or none once the episode is over.
pub fn showing_at(acts: [Act], viewing: Int) -> Showing? {
  claim (result is none) == every act in acts { viewing >= act.viewing_start + act.end - act.start }
  claim if result is some(:episode(frame)) { is_seen_at(acts, frame, viewing) }

  // Ads show only while the viewer is waiting for an act to begin.
  claim if result is some(:ads(next, frames_left)) {
    frames_left > 0 and any act in acts {
      act.start == next and act.viewing_start == viewing + frames_left
    }
  }

  act = try acts.first_where(act => viewing < act.viewing_end())
  if viewing < act.viewing_start { return :ads(act.start, act.viewing_start - viewing) }
  :episode(act.start + viewing - act.viewing_start)
}

// The viewing time at which one of the episode's frames is seen.
pub fn viewing_time(acts: [Act], frame: Int) -> Int? {
  claim (result is none) == every act in acts { not (act.start <= frame < act.end) }
  claim if result is some(viewing) { is_seen_at(acts, frame, viewing) }

  act = try acts.first_where(act => act.start <= frame < act.end)
  act.viewing_start + frame - act.start
}

spec fn is_seen_at(acts: [Act], frame: Int, viewing: Int) -> Bool {
  any act in acts {
    act.start <= frame < act.end and viewing - act.viewing_start == frame - act.start
  }
}

test "viewing time runs ahead by the ads so far" {
  acts = running_order(100, [30, 70], 5)
  expect acts.map(act => (act.viewing_start, act.viewing_end())) == [(0, 30), (35, 75), (80, 110)]
  expect [29, 30, 70].map(frame => viewing_time(acts, frame) else -1) == [29, 35, 80]
  expect showing_at(acts, 30) == :ads(30, 5) and showing_at(acts, 34) == :ads(30, 1)
  expect showing_at(acts, 110) is none
}

test "watching it through shows each frame once, and all the ads" (sizes: List<u8>, ads: u8) {
  var breaks = List<Int>(), length = 1
  for size in sizes {
    breaks.push(length)
    length += Int(size) % 9 + 1
  }

  acts = running_order(length, breaks, ads)
  var seen = List<Int>(), viewing = 0
  while showing_at(acts, viewing) is some(showing) {
    if showing is :episode(frame) {
      expect viewing_time(acts, frame) == viewing
      seen.push(frame)
    }

    viewing += 1
  }

  expect seen == List.filled_by(length, frame => Int(frame))
  expect viewing == length + breaks.size * ads
}
