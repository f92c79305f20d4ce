import ./slow_clock { first_frame_of, timecode_of }

test "in drop-frame, the labels that are skipped are the master's" {
  master = Timebase { rate: :ntsc_drop, start: 3570 }
  expect [0, 899, 900, 9891, 9892].map(frame => master.timecode(frame))
    == ["00:59:30;00", "00:59:59;29", "01:00:00;00", "01:04:59;29", "01:05:00;02"]
}

test "a frame's timecode agrees with counting on from the start" (master: Timebase, frame: u16) {
  expect master.timecode(frame)
    == timecode_of(first_frame_of(master.start, master.rate) + frame, master.rate)
}
