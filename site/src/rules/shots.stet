// What the shot list says about the picture, whether it's a list of times or an EDL.
import ./edl { Event }
import ./pasted { Mistake, is_marked }
import ./span { Span }
import ./timebase { Timebase }
import ./tokens { lines_of }

// Only an EDL has dissolves, picture events that are `left_out` for being outside the episode, or a
// `refusal` that's no one line's fault. If the episode's end cuts its picture short, `lost_until`
// is where that would have ended.
pub data Shots {
  cuts: List<Int>,
  mistakes: List<Mistake>,
  dissolves: List<Span> = [],
  left_out: Size = 0,
  lost_until: Int? = none,
  refusal: Text? = none,
}

pub fn from_edl(text: Str, master: Timebase, length: Int) -> Shots {
  require length > 0

  // Each line that gives a dissolve or a wipe is marked, or all of it that's in the episode is
  // found.
  claim every i, line in lines_of(text) {
    if edl.stated_dissolve(line, master) is some((start, end)) {
      is_marked(i, result.mistakes) or is_covered(start, end, result.dissolves, length)
    }
  }

  reading = edl.read_events(text, master)
  events = reading.found
  Shots {
    cuts: cuts_of(events, length),
    mistakes: reading.mistakes,
    dissolves: dissolves_of(events, length),
    left_out: events.count(event => is_left_out(event, length)),
    lost_until: events
      .filter(event => event.record_in < length < event.record_out)
      .map(event => event.record_out)
      .max(),
    refusal: refusal(events, master, length),
  }
}

pub spec fn is_covered(start: Int, end: Int, spans: [Span], length: Int) -> Bool {
  max(start, 0) >= min(end, length)
    or any span in spans { span.start == max(start, 0) and span.end == min(end, length) }
}

fn cuts_of(events: [Event], length: Int) -> List<Int> {
  claim every frame: Int {
    is_cut =
      (is_edge(events, frame) and not starts_dissolve(events, frame)) or ends_fade(events, frame)
    result.has(frame) == (0 < frame < length and is_cut)
  }

  claim every i in 1..result.size { result[i - 1] < result[i] }

  dissolving = events.filter(event => event.is_dissolve())
  starts = Set.of(dissolving.map(event => event.record_in))
  edges = events.map(event => event.record_in) + events.map(event => event.record_out)
  fade_ends = dissolving.filter(event => event.is_black).map(event => event.dissolve_end)
  prove every frame: Int { fade_ends.has(frame) == ends_fade(events, frame) }
  prove every frame: Int { starts.has(frame) == starts_dissolve(events, frame) }
  prove every frame: Int { edges.has(frame) == is_edge(events, frame) }
  var cuts =
    (edges.filter(edge => not starts.has(edge)) + fade_ends).filter(cut => 0 < cut < length)
  cuts.sort()
  cuts.dedup()
  cuts
}

spec fn is_edge(events: [Event], frame: Int) -> Bool {
  any event in events { frame == event.record_in or frame == event.record_out }
}

spec fn starts_dissolve(events: [Event], frame: Int) -> Bool {
  any event in events { frame == event.record_in < event.dissolve_end }
}

spec fn ends_fade(events: [Event], frame: Int) -> Bool {
  any event in events {
    event.is_black and event.record_in < event.dissolve_end == frame
  }
}

// They come back in order, with none repeated.
fn dissolves_of(events: [Event], length: Int) -> List<Span> {
  claim every event in events {
    is_covered(event.record_in, event.dissolve_end, result, length)
  }

  var dissolves = List<Span>(), seen = Set<(Int, Int)>()
  for event in events {
    invariant every range in seen {
      any span in dissolves { (span.start, span.end) == range }
    }

    (start, end) = (max(event.record_in, 0), min(event.dissolve_end, length))
    if start < end and not seen.has((start, end)) {
      _ = seen.add((start, end))
      dissolves.push(Span { start, end, label: "Dissolve" })
    }
  }

  dissolves.sorted_by(span => span.start)
}

// An event of no length at the first frame, such as a fade from black begins with, isn't leader.
fn is_left_out(event: Event, length: Int) -> Bool {
  event.record_in >= length or (event.record_in < 0 and event.end() <= 0)
}

fn refusal(events: [Event], master: Timebase, length: Int) -> Text? {
  if events.any(event => max(event.record_in, 0) < min(event.end(), length)) { return none }
  first = events.map(event => event.record_in).min() else return "The EDL has no picture events."
  "The EDL has no picture inside the episode. Its picture starts at {master.timecode(first)}."
}
