// The project that's open, and all that follows from it.
import ../rules/blocked { Blocked }
import ../rules/choosing { Outcome }
import ../rules/episode { Episode }
import ../rules/placement { Placement }
import ../rules/project { Project }
import ../rules/scoring
import ../sample/sample

var stored = sample.project()

// These are apart so that moving a break doesn't read the lists or score the pauses again.
live sources = @stored.sources
live unbreakable = @stored.brief(@episode).unbreakable

pub live episode: Episode = @sources.read() else panic("only sources that can be read are stored")
pub live rate = @episode.rate
pub live blocked = Blocked(@unbreakable)
pub live pauses = scoring.pauses(@episode, @blocked)

live outcome: Outcome = @stored.arrange(@episode, @pauses)

pub live placement: Placement? = if @outcome is :placed(placed) { placed } else { none }

// It has the breaks as they're shown, so that the next change starts from them.
pub live project = Project { ..@stored, breaks: @placement?.breaks else @stored.breaks }
