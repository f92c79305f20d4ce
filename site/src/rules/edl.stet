// Reads a CMX 3600 edit decision list. As in any other list, a line that can't be read is always
// reported, since a dissolve that was skipped could have a break put through it.
import ./notation { parse_full_timecode }
import ./pasted { Mistake, Reading, Unreadable, is_marked }
import ./reading_times { read_list_time }
import ./timebase { Timebase }
import ./timecode { Rate }
import ./tokens { is_blank, is_whole_number, lines_of, starts_with_digit, words_of }

// One event, in the episode's frames, which may be outside it. A dissolve or a wipe runs from
// `record_in` to `dissolve_end`, and for a cut those are the same.
pub data Event {
  is_picture: Bool,
  is_black: Bool,
  record_in: Int,
  record_out: Int,
  dissolve_end: Int,
}

pub fn Event.is_dissolve(self) -> Bool { @record_in < @dissolve_end }

// A dissolve may be given more frames than its event has.
pub fn Event.end(self) -> Int { max(@record_out, @dissolve_end) }

const timecode_marks = ascii_set(":;.")

pub fn is_edl(text: Str) -> Bool {
  text.contains("TITLE:")
    and (lines_of(text).first_where(line => not is_blank(line))?.starts_with("TITLE:") else false)
}

// Finds the picture events.
pub fn read_events(text: Str, master: Timebase) -> Reading<Event> {
  // Whatever is around it, an event is read or marked.
  claim every i, line in lines_of(text) {
    not is_event(line) or is_marked(i, result.mistakes) or is_kept(line, result.found, master)
  }

  claim every i, line in lines_of(text) {
    if stated_dissolve(line, master) is some((start, end)) {
      is_marked(i, result.mistakes)
        or any event in result.found { event.record_in == start and event.dissolve_end == end }
    }
  }

  var found = List<Event>(), mistakes = List<Mistake>()
  lines = lines_of(text)

  // Any later one is about the sources.
  frame_code_mode = lines.find_where(line => line.starts_with("FCM:"))
  for index, line in lines {
    if is_event(line) {
      event = read_event(line, master) catch e {
        mistakes.push(Mistake { line: index + 1, message: e.message })
        continue
      }

      if event.is_picture { found.push(event) }
    } else if frame_code_mode == index and disagreement(line, master.rate) is some(message) {
      mistakes.push(Mistake { line: index + 1, message })
    }
  }

  Reading { found, mistakes }
}

spec fn is_kept(line: Str, events: [Event], master: Timebase) -> Bool {
  read_event(line, master) returns event and (events.has(event) or not event.is_picture)
}

// The frames that a line gives to a dissolve or a wipe of the picture. Only the claims use this.
pub fn stated_dissolve(line: Str, master: Timebase) -> (Int, Int)? {
  words = words_of(line)
  if not is_event(line) or words.size != 9 { return none }
  (track, transition, frames, record_in) = (words[2], words[3], words[4], words[7])
  if track != "B" and not track.has('V') { return none }
  if transition != "D" and not transition.starts_with("W") { return none }
  start = try read_list_time(record_in, master, :down)
  (start, try start.checked_add(try frames.parse_digits(10)))
}

fn is_event(line: Str) -> Bool { starts_with_digit(line) or count_timecodes(line) >= 4 }

// They're counted even if they've run into other words, or into each other.
fn count_timecodes(line: Str) -> Int {
  var count = 0, marks = 0
  for i in 1..line.size - 1 {
    if timecode_marks.has(line[i]) and line[i - 1].is_digit() and line[i + 1].is_digit() {
      marks += 1
      if marks % 3 == 0 { count += 1 }
    } else if not line[i].is_digit() {
      marks = 0
    }
  }

  count
}

fn disagreement(mode: Str, rate: Rate) -> Text? {
  words = mode.upper_ascii()
  says_drop = words.contains("DROP") and not words.contains("NON")
  if says_drop == (rate.dropped > 0) { return none }
  "This EDL {if says_drop { "is" } else { "isn't" }} in drop-frame, but the rate is {rate.label}."
}

// The other tracks' events are checked too, since a picture event that has lost a word looks like
// one of theirs.
fn read_event(line: Str, master: Timebase) -> Event {
  claim if succeeds and stated_dissolve(line, master) is some((start, end)) {
    result.is_picture and result.record_in == start and result.dissolve_end == end
  }

  words = words_of(line)
  if words.size < 8 or not is_whole_number(words[0]) {
    fail Unreadable {
      message: "An event needs a number, a reel, a track, a transition and four timecodes.",
    }
  }

  (reel, track, times) = (words[1], words[2], words[words.size - 4..])
  if not times.all(time => is_timecode_at_any_rate(time)) {
    fail Unreadable { message: "An event has to end with its four timecodes." }
  }

  (record_in, record_out) = (read_record_time(times[2], master), read_record_time(times[3], master))
  if record_out < record_in {
    fail Unreadable { message: "The record out is before the record in." }
  }

  dissolve_end = transition_end(words[3..words.size - 4], record_in) else fail Unreadable {
    message: "After the track comes C, or else D or a wipe such as W001 and the frames that it lasts.",
  }

  is_picture = track == "B" or track == "b" or track.has('V') or track.has('v')
  Event { is_picture, is_black: reel == "BL", record_in, record_out, dissolve_end }
}

fn transition_end(words: [Text], record_in: Int) -> Int? {
  if words.size == 1 and words[0] == "C" { return record_in }
  [kind, frames] = words else return none
  if kind != "D" and not is_whole_number(kind.strip_prefix("W") else "") { return none }
  record_in.checked_add(try frames.parse_digits(10))
}

fn is_timecode_at_any_rate(word: Str) -> Bool {
  parts =
    word.replace(";", ":").replace(".", ":").split(':').list().map(part => is_whole_number(part))
  parts == [true, true, true, true]
}

fn read_record_time(word: Str, master: Timebase) -> Int {
  if parse_full_timecode(word, master.rate) is not none
      and read_list_time(word, master, :down) is some(frame) {
    return frame
  }

  fail Unreadable { message: "“{word.first_bytes(40)}” isn't a timecode at {master.rate.label}." }
}
