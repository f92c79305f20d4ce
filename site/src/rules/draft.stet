// An episode's sources as the dialog edits them. The lists are kept by their kind, so that one
// field can be tied to any of them.
import ./episode { ListKind, Origin, Origins, Sources }
import ./timecode { Rate }

pub data PastedList { text: Text, origin: Origin }

pub data Draft {
  title: Text,
  rate: Rate,
  length: Text,
  start: Text,
  lists: Map<ListKind, PastedList>,
}

pub fn Draft.new(sources: Sources) -> Draft {
  Sources { title, rate, length, start, shots, dialogue, music, origins } = sources
  var lists = Map<ListKind, PastedList>()
  lists[:shots] = PastedList { text: shots, origin: origins.shots }
  lists[:dialogue] = PastedList { text: dialogue, origin: origins.dialogue }
  lists[:music] = PastedList { text: music, origin: origins.music }
  Draft { title, rate, length, start, lists }
}

pub fn Draft.sources(self) -> Sources {
  (shots, dialogue, music) = (@lists[:shots], @lists[:dialogue], @lists[:music])
  Sources {
    title: @title,
    rate: @rate,
    length: @length,
    start: @start,
    shots: shots.text,
    dialogue: dialogue.text,
    music: music.text,
    origins: Origins { shots: shots.origin, dialogue: dialogue.origin, music: music.origin },
  }
}

// Opening the dialog and saving it changes nothing.
pub proof fn drafts_lose_nothing(sources: Sources) { claim Draft(sources).sources() == sources }
