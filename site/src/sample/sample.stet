// An invented episode, so that the page has something to show. It's written out as the same lists
// that an editor would paste.
import random
import ../rules/episode { Sources }
import ../rules/plan { Plan }
import ../rules/project { Project }
import ../rules/span { Span }
import ../rules/timecode { Rate }

// Each line has a scene's name, seconds, kind and music, then two lines to open it and two to
// close.
const scenes_text: Str = embed "scenes.txt"
const small_talk: Str = embed "small_talk.txt"

const rate = Rate.film

pub const plans: List<Plan> = [
  Plan { name: "Plus", breaks: 2, ad_seconds: 30, shortest_act: 600, longest_act: 1200 },
  Plan { name: "Standard", breaks: 4, ad_seconds: 60, shortest_act: 300, longest_act: 780 },
  Plan { name: "Free", breaks: 7, ad_seconds: 90, shortest_act: 180, longest_act: 480 },
]

// The lists as they're being written. `now` is the frame at which the next scene starts.
type Writer {
  dice: random.Rng,
  now: Int = 0,
  shots: Text = "",
  dialogue: Text = "",
  music: Text = "",
  lines_spoken: Int = 0,
}

pub fn project() -> Project {
  var writer = Writer { dice: random.new(9) }, protected = List<Span>()
  for row in scenes_text.lines() {
    cells = row.split('|').list()
    seconds = cells[1].to_int() else panic("each scene has a length")
    scene = Span {
      start: writer.now,
      end: writer.now + rate.frames_in(seconds) + writer.between(0, 23),
      label: cells[0],
    }

    if cells[2] == "protect" { protected.push(scene) }
    writer.add_scene(scene, cells[3], cells[4..])
  }

  sources = Sources {
    title: "Skerry Light, episode 1",
    rate,
    length: rate.timecode(writer.now),
    shots: writer.shots,
    dialogue: writer.dialogue,
    music: writer.music,
  }

  Project { sources, plans, scenes: protected }
}

fn Writer.between(edit self, low: Int, high: Int) -> Int { low + @dice.below(high - low + 1) }

fn Writer.add_scene(edit self, scene: Span, cue: Str, key_lines: [Str]) {
  @add_shots(scene)
  if not key_lines.is_empty() { @add_dialogue(scene, key_lines) }
  if not cue.is_empty() {
    start = if key_lines.is_empty() { scene.start } else { scene.end - scene.size() * 2 / 5 }
    @music.add("{rate.timecode(start)}  {rate.timecode(scene.end - @between(0, 30))}  {cue}\n")
  }

  @now = scene.end
}

fn Writer.add_shots(edit self, scene: Span) {
  @shots.add("{rate.timecode(scene.start)}  {scene.label}\n")
  var cut = scene.start + @between(90, 200)
  while cut < scene.end - 60 {
    @shots.add("{rate.timecode(cut)}\n")
    cut += @between(60, 260)
  }
}

fn Writer.add_dialogue(edit self, scene: Span, key_lines: [Str]) {
  filler = small_talk.lines()
  var at = scene.start + @between(50, 130)
  for words in key_lines[..2] { at = @say(words, at) + @between(8, 24) }

  closing = scene.end - @between(70, 160) - key_lines[2..].sum(words => frames_to_say(words) + 12)
  while at < closing - 100 {
    at = @say(filler[@lines_spoken % filler.size], at)
    at += if @between(0, 9) == 0 { @between(60, 130) } else { @between(4, 30) }
  }

  at = closing
  for words in key_lines[2..] { at = @say(words, at) + 12 }
}

fn frames_to_say(words: Str) -> Int { 32 + words.char_count() * 3 / 2 }

// Returns the frame at which the line ends.
fn Writer.say(edit self, words: Str, start: Int) -> Int {
  end = start + frames_to_say(words)
  @lines_spoken += 1
  @dialogue.add("{@lines_spoken}\n{subtitle_time(start)} --> {subtitle_time(end)}\n{words}\n\n")
  end
}

fn subtitle_time(frame: Int) -> Text {
  "{rate.timecode(frame).cut_last(':').0},{(rate.milliseconds(frame) % 1000).zero_pad(3)}"
}
