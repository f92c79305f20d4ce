// What's found in a draft of an episode's sources, and what keeps it from being saved.
import ./edl { is_edl }
import ./episode { ListKind, Sources }
import ./pasted { Mistake, Reading }
import ./shots { Shots }
import ./span { Span }
import ./wording

// What was found in one list, and what's wrong with its lines or with the whole of it.
pub data Tally { found: Text, mistakes: List<Mistake>, refusal: Text? = none }

pub fn Tally.is_wrong(self) -> Bool { not @mistakes.is_empty() or @refusal is not none }

// A `warning` holds nothing up.
pub data Tallies { shots: Tally, dialogue: Tally, music: Tally, warning: Text? }

pub fn Tallies.new(draft: Sources) -> Tallies {
  shots = draft.read_shots()
  Tallies {
    shots: shots_tally(shots, is_edl(draft.shots)),
    dialogue: spans_tally(draft.read_dialogue(), :dialogue),
    music: spans_tally(draft.read_music(), :music),
    warning: cut_short_warning(shots, draft),
  }
}

pub fn Tallies.of(self, kind: ListKind) -> read Tally {
  match kind {
    :shots => @shots
    :dialogue => @dialogue
    :music => @music
  }
}

// The first thing that has to be mended: the length, then the start, and then each list in turn.
pub fn obstacle_to_saving(draft: Sources, tallies: Tallies) -> Text? {
  if draft.read_length() is none { return wording.length_advice }
  if draft.start_fault() is some(fault) { return wording.start_advice(fault, draft.rate) }
  kind = try ListKind.all.first_where(each => tallies.of(each).is_wrong())
  tally = tallies.of(kind)
  if tally.mistakes.is_empty() { tally.refusal } else { wording.mending_advice(kind) }
}

fn shots_tally(shots: Shots, are_from_edl: Bool) -> Tally {
  found = if are_from_edl {
    wording.found_in_edl(shots)
  } else {
    wording.found(shots.cuts.size, :shots)
  }

  Tally { found, mistakes: shots.mistakes, refusal: shots.refusal }
}

fn spans_tally(reading: Reading<Span>, kind: ListKind) -> Tally {
  Tally { found: wording.found(reading.found.size, kind), mistakes: reading.mistakes }
}

fn cut_short_warning(shots: Shots, draft: Sources) -> Text? {
  wording.cut_short_warning(try shots.lost_until, try draft.read_length(), draft.master())
}
