// Plays the seconds on either side of the cursor, as a viewer on the chosen plan would get them.
import ../rules/playback { Showing }
import ../rules/span { Span }
import ./cursor
import ./desk

const seconds_each_side = 5

// Nobody wants to sit through the ads, so they're run through in this long.
const seconds_of_ads = 2

pub var is_playing = false
pub var showing: Showing? = none

// Where a video has said that it's got to, since the page was last drawn.
var held_at: Int? = none

// The frames on the two monitors. Each waits at the cursor while the other is playing.
pub live frame_before = min(@frame else cursor.frame, cursor.frame - 1)
pub live frame_after = max(@frame else cursor.frame, cursor.frame)

pub live frame: Int? = match @showing {
  some(:episode(frame)) => frame
  some(:ads(next, _)) => next
  none => none
}

pub type Stage = before | ads | after

pub live stage: Stage? = @showing.map(now => match now {
  :episode(frame) => if frame < cursor.frame { Stage.before } else { Stage.after }
  :ads(_, _) => Stage.ads
})

live first_frame = max(cursor.frame - desk.rate.frames_in(seconds_each_side), 0)
live end_frame = min(cursor.frame + desk.rate.frames_in(seconds_each_side), desk.episode.length)

// The frames that one monitor is playing straight through, as far as the cursor or the next ads.
live run: Span? = match @showing {
  some(:episode(frame)) => {
    edges = [@first_frame, cursor.frame, @end_frame] + cursor.acts.map(act => act.start)
    Span {
      start: try edges.filter(edge => edge <= frame).max(),
      end: try edges.filter(edge => edge > frame).min(),
    }
  }
  else => none
}

pub live run_before = if @stage is some(:before) { @run } else { none }
pub live run_after = if @stage is some(:after) { @run } else { none }

// A video sets the pace for as long as it calls this each time that the page is drawn.
pub fn hold_at(frame: Int) { @held_at = frame }

live ad_frames = desk.rate.frames_in(seconds_of_ads)

// What a viewer's countdown would say.
pub live ad_seconds_left = match @showing {
  some(:ads(_, frames_left)) => (cursor.plan.ad_seconds * frames_left).ceil_div(@ad_frames)
  else => cursor.plan.ad_seconds
}

pub fn toggle() {
  if @is_playing { stop() } else { @is_playing = true }
}

fn stop() {
  @is_playing = false
  @showing = none
}

task stop_on_change {
  restart on cursor.frame, cursor.plan_index, desk.saved

  stop()
}

task play {
  run while @is_playing

  acts = cursor.acts_with(@ad_frames)
  last = playback.viewing_time(acts, @end_frame - 1) else panic("it's in the episode")
  var started = await Window.next_frame()
  var origin = playback.viewing_time(acts, @first_frame) else panic("it's in the episode")
  var viewing = origin
  @held_at = none
  while viewing <= last {
    @showing = playback.showing_at(acts, viewing)
    now = await Window.next_frame()
    if @held_at.take() is some(frame) {
      origin = playback.viewing_time(acts, frame) else panic("it's in the episode")
      started = now
    }

    viewing =
      origin + desk.rate.frame_at(((now - started) * 1000.0).to_int_clamped(0, 1 << 40), :down)
  }

  stop()
}
