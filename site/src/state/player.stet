// Plays the seconds on either side of the cursor, as a viewer on the chosen plan would get them.
import ../rules/playback { Showing }
import ./cursor
import ./desk

const seconds_each_side = 5

// Nobody wants to sit through the ads, so they're run through in this long.
const seconds_of_ads = 2

pub var is_playing = false
pub var showing: Showing? = none

// The frames on the two monitors. Each waits at the cursor while the other is playing.
pub live frame_before = min(@frame else cursor.frame, cursor.frame - 1)
pub live frame_after = max(@frame else cursor.frame, cursor.frame)

pub live frame: Int? = match @showing {
  some(:episode(frame)) => frame
  some(:ads(next, _)) => next
  none => none
}

pub type Stage = before | ads | after

pub live stage: Stage? = @showing.map(now => match now {
  :episode(frame) => if frame < cursor.frame { Stage.before } else { Stage.after }
  :ads(_, _) => Stage.ads
})

live ad_frames = desk.rate.frames_in(seconds_of_ads)

// What a viewer's countdown would say.
pub live ad_seconds_left = match @showing {
  some(:ads(_, frames_left)) => (cursor.plan.ad_seconds * frames_left).ceil_div(@ad_frames)
  else => cursor.plan.ad_seconds
}

pub fn toggle() {
  if @is_playing { stop() } else { @is_playing = true }
}

fn stop() {
  @is_playing = false
  @showing = none
}

task stop_on_change {
  restart on cursor.frame, cursor.plan_index, desk.saved

  stop()
}

task play {
  run while @is_playing

  acts = cursor.acts_with(@ad_frames)
  reach = desk.rate.frames_in(seconds_each_side)
  first =
    playback.viewing_time(acts, max(cursor.frame - reach, 0)) else panic("it's in the episode")
  last = playback.viewing_time(acts, min(cursor.frame + reach, desk.episode.length) - 1)
    else panic("it's in the episode")
  started = await Window.next_frame()
  var viewing = first
  while viewing <= last {
    @showing = playback.showing_at(acts, viewing)
    milliseconds = await Window.next_frame() - started
    viewing = first + desk.rate.frame_at((milliseconds * 1000.0).to_int_clamped(0, 1 << 40), :down)
  }

  stop()
}
