// Writes whole episodes as an EDL and lists, from any start, and checks what's made of them.
import ./blocked { Blocked }
import ./choosing { Outcome }
import ./episode { Origins, Sources }
import ./plan { Plan }
import ./project { Project }
import ./scoring
import ./slow_clock { first_frame_of, timecode_of }
import ./timebase { Timebase }

const length = 1200

// It leaves room in the day for the leader and the tail.
type Master = Timebase where 10 <= it.start < 86_000

table Track  | name_in_edl: Str | is_picture: Bool {
  video      | "V"              | true
  both       | "B"              | true
  with_sound | "AA/V"           | true
  sound      | "A2"             | false
}

type Transition = cut | dissolve(u8) | wipe(u8)
type Tenths = Int where -20 <= it <= 130

// Events are on a grid of ten frames, so that their ends often meet.
data Edit { track: Track, transition: Transition, is_black: Bool, from: Tenths, to: Tenths }

type Edits = List<Edit> where it.size <= 10

fn Edit.record_in(self) -> Int { min(@from, @to) * 10 }

fn Edit.record_out(self) -> Int { max(@from, @to) * 10 }

fn Edit.mix_frames(self) -> Int {
  match @transition {
    :cut => 0
    :dissolve(size) | :wipe(size) => Int(size) % 30 * 5
  }
}

// The master's timecode of one of the episode's frames, by the slow clock.
fn named(frame: Int, master: Timebase) -> Text {
  timecode_of(first_frame_of(master.start, master.rate) + frame, master.rate)
}

fn write(edits: [Edit], master: Timebase) -> Text {
  var text = "TITLE: Pilot\n"
  for i, each in edits {
    transition = match each.transition {
      :cut => "C"
      :dissolve(_) => "D {each.mix_frames().zero_pad(3)}"
      :wipe(_) => "W001 {each.mix_frames().zero_pad(3)}"
    }

    reel = if each.is_black { "BL" } else { "V{i}" }
    record = "{named(each.record_in(), master)} {named(each.record_out(), master)}"
    text.add("{i} {reel} {each.track.name_in_edl} {transition} 05:00:00:59 05:00:01;00 {record}\n")
    text.add("* FROM CLIP NAME: Take {i}\n")
  }

  text
}

fn sources(edits: [Edit], master: Timebase) -> Sources {
  rate = master.rate
  Sources {
    rate,
    length: timecode_of(length, rate),
    start: named(0, master),
    shots: write(edits, master),
  }
}

// Drop-frame has no start at most whole minutes.
fn is_possible(master: Timebase) -> Bool { named(0, master).ends_with("00") }

fn is_mixing(edits: [Edit], frame: Int) -> Bool {
  edits.any(each => each.track.is_picture and 0 < frame - each.record_in() < each.mix_frames())
}

test "frame by frame, an EDL has the cuts and dissolves that its events give" (
  master: Master,
  edits: Edits,
) {
  if not is_possible(master) { return }
  shots = sources(edits, master).read_shots()
  picture = edits.filter(each => each.track.is_picture)
  mixes = picture.filter(each => each.mix_frames() > 0)
  var cuts = List<Int>()
  for frame in 1..length {
    is_edge = picture.any(each => each.record_in() == frame or each.record_out() == frame)
    if (is_edge and not mixes.any(each => each.record_in() == frame))
        or mixes.any(each => each.is_black and each.record_in() + each.mix_frames() == frame) {
      cuts.push(frame)
    }

    expect shots.dissolves.any(span => span.is_split_at(frame)) == is_mixing(edits, frame)
  }

  expect shots.cuts == cuts and shots.mistakes == []

  // An event is cut short if it has the episode's last frame and the next one too.
  lost = picture.filter(each => each.record_in() <= length - 1 and length <= each.record_out() - 1)
  expect shots.lost_until == lost.map(each => each.record_out()).max()
}

// A subtitle and a music cue go with the EDL, one by the clock and one in timecode.
fn arranged(edits: [Edit], master: Timebase) -> Outcome? {
  project = Project {
    sources: Sources {
      ..sources(edits, master),
      dialogue: "{master.start + 13}.010 --> {master.start + 19}.990\nHello",
      music: "{named(500, master)} {named(700, master)} Waltz",
      origins: Origins { dialogue: :master, music: :master },
    },
    plans: [1, 3].map(breaks => Plan {
      name: "",
      breaks,
      ad_seconds: 9,
      shortest_act: 5,
      longest_act: 30,
    }),
  }

  episode = try project.sources.read()
  project.arrange(episode, scoring.pauses(episode, Blocked(project.brief(episode).unbreakable)))
}

test "an episode gets its breaks on the same frames at any start, and none is in a dissolve" (
  master: Master,
  edits: Edits,
) {
  if not is_possible(master) { return }
  outcome = arranged(edits, master)
  expect outcome == arranged(edits, Timebase { rate: master.rate, start: 3600 })

  // From zero there's no room for leader.
  if edits.all(each => each.record_in() >= 0) {
    expect outcome == arranged(edits, Timebase { rate: master.rate })
  }

  if outcome is some(:placed(placement)) {
    expect not placement.breaks.any(each => is_mixing(edits, each.frame))
  }
}
