import ../../example { plain, with_scene_and_pin }
import ../reading_times { read_list_time }
import ../slow_clock { first_frame_of, timecode_of }

test "at another frame rate, a scene still covers all of its time" {
  changed = edited(example(), Sources { ..example().sources, rate: :thirty })
  expect changed.scenes == [Span { start: 2401, end: 2642, label: "Scene 2" }]
  expect changed.pins.map(pin => pin.frame) == [600, 1200, 2100] and changed.breaks == []
  expect edited(example(), Sources { ..example().sources, title: "New" }).breaks.size == 3
}

test "at another frame rate, a pin goes to the nearest frame" {
  pinned = Project { ..example(), pins: [at(502, 2), at(1003, 0)] }
  changed = edited(pinned, Sources { ..pinned.sources, rate: :thirty })
  expect changed.pins == [at(602, 2), at(1204, 0)]
}

test "a timecode that the new rate lacks gives way outward for a scene, and onward for a pin" {
  (start, end, rate, expected) = each(
    ("00:01:00:27", "00:02:00:27", Rate.pal, "00:01:00:24 00:02:01:00 00:05:01:00"),
    ("00:01:00:00", "00:02:00:01", Rate.ntsc_drop, "00:00:59;29 00:02:00;02 00:05:00;27"),
  )
  frames = [start, end, "00:05:00:27"].filter_map(
    time => read_list_time(time, Timebase { rate: :thirty }, :down)
  )
  project = Project {
    ..example(),
    sources: Sources { rate: :thirty, length: "10:00" },
    scenes: [Span { start: frames[0], end: frames[1] }],
    pins: [at(frames[2], 0)],
  }

  changed = edited(project, Sources { ..project.sources, rate }, keep: :timecodes)
  moved = [changed.scenes[0].start, changed.scenes[0].end, changed.pins[0].frame]
  expect moved.map(frame => rate.timecode(frame)).join(" ") == expected
}

test "between any two rates, kept timecodes agree with the slow model around a minute's edge" {
  (from, to) = (Rate.all[each(0..Rate.all.size)], Rate.all[each(0..Rate.all.size)])
  second = each(540, 600)
  for frame in first_frame_of(second, from) - 8..first_frame_of(second, from) + 3 {
    project = Project {
      ..example(),
      sources: Sources { rate: from },
      scenes: [Span { start: frame, end: frame + 1 }],
      pins: [at(frame, 0)],
    }

    near = List.filled_by(40, i => first_frame_of(second, to) - 20 + i)
    changed = edited(project, Sources { rate: to }, keep: :timecodes)
    (start, end) = (digits(frame, from), digits(frame + 1, from))
    expect changed.scenes[0].start == near.last_where(other => digits(other, to) <= start)
    expect changed.scenes[0].end == near.first_where(other => digits(other, to) >= end)
    expect changed.pins[0].frame == near.first_where(other => digits(other, to) >= start)
  }
}

fn digits(frame: Int, rate: Rate) -> Text { timecode_of(frame, rate).replace(";", ":") }

test "a scene that's left past the end of a shorter episode does no harm" {
  shorter =
    edited(example(), Sources { ..example().sources, length: each("76", "00:01:20:01", "85") })
  expect breaks_of(shorter) == example().pins
}

test "at a new start, kept timecodes are the master's, and kept clock times are the same frames" {
  (project, earlier) = (with_scene_and_pin("01:00:00:00"), with_scene_and_pin("00:59:58:00"))
  expect edited(project, earlier.sources) == earlier
  scenes = [Span { start: 3050, end: 4550, label: "Vigil" }]
  expect edited(project, earlier.sources, keep: :timecodes)
    == Project { ..earlier, scenes, pins: [at(7550, 0)] }
}

test "a new start may reach a scene or a pin, but not pass it" {
  project = with_scene_and_pin("01:00:00:00")
  on_scene = plain(start: "01:02:00:00").sources
  past_scene = plain(start: each("01:02:01:00", "01:04:00:00")).sources
  expect edited(project, on_scene, keep: :timecodes).scenes[0].start == 0
  expect project.with_sources(past_scene, :timecodes) fails Misfit.early_scene(_)

  pinned = project.without_scene(0)
  (on_pin, past_pin) = (plain(start: "01:05:00:00").sources, plain(start: "01:05:01:00").sources)
  expect edited(pinned, on_pin, keep: :timecodes).pins == [at(0, 0)]
  expect pinned.with_sources(past_pin, :timecodes) fails Misfit.early_pin(_)
}

test "a timecode that's kept in drop-frame is the master's" {
  sources = Sources { rate: :thirty, length: "10:00", start: "00:59:30:00" }
  project = Project { ..with_scene_and_pin(""), sources, pins: [at(9910, 0)] }
  changed = edited(project, Sources { ..sources, rate: :ntsc_drop }, keep: :timecodes)
  expect changed.pins == [at(9900, 0)] and changed.sources.master().timecode(9900) == "01:05:00;10"
}
