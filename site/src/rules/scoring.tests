import ./episode { Sources }

fn example() -> Episode {
  Sources {
    rate: :pal,
    length: "100",
    shots: "5\n12\n23\n40\n50\n53",
    dialogue: "10 20\n11 12\n24 30\n60 70\n70.5 80",
    music: "21 22\n35 50",
  }.read() else panic("it can be read")
}

fn points(second: Int) -> List<Int> {
  found = score(example(), second * 25)
  [found.for_cut(), found.for_before, found.for_after, found.music.points]
}

test "a pause earns points for a cut, for quiet on each side and for the music" {
  expect points(23) == [30, 12, 5, 25]
  expect points(40) == [30, 25, 20, 0]
  expect points(50) == [30, 25, 20, 25] and points(53) == [30, 25, 20, 25]
  expect points(58) == [0, 25, 10, 15]
  expect points(15) == [0, 0, 0, 15]
}

test "the pauses are the clear cuts, and points in any long silence that has no cut" {
  episode = example()
  found = pauses(episode, Blocked(episode.lines))
  expect found.map(pause => (pause.frame / 25, pause.points))
    == [(5, 85), (23, 72), (40, 75), (50, 100), (53, 100), (85, 55), (95, 60)]
}

test "the seconds of quiet and of afterglow are the same at another rate" {
  sources = Sources { rate: :thirty, length: "100", dialogue: "10 20\n25 30", music: "5 20" }
  episode = sources.read() else panic("it can be read")
  found = score(episode, 23 * 30)
  expect [found.for_before, found.for_after, found.music.points] == [12, 10, 25]
  expect score(episode, 23 * 30 + 1).music is :silent
}
