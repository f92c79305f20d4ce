// The episode's own video, which the editor may choose to have in the monitors. It's played from
// her disk, and isn't saved or sent anywhere.
import browser
import icons { Icon }
import uploads
import ../state/desk
import ../state/edits { refuse }

// How far a rolling video may drift from the preview's clock before it's put back, in seconds.
const greatest_drift = 0.3

var address: ObjectUrl? = none
var name = ""

pub live is_loaded = @address is not none

fn load(file: File) {
  unload()
  @address = URL.create_object_url(file)
  @name = Files.name(file)
}

fn unload() {
  if @address is some(address) { URL.revoke_object_url(address) }
  @address = none
}

// Another episode's picture would be misleading, whether that's opened here, by Undo or in another
// tab.
task unload_with_episode {
  restart on desk.saved.opening, desk.saved.sources.title, desk.episode.length

  unload()
}

pub view FootageChooser() {
  <div class="footage-chooser">
    if @is_loaded {
      <p class="hint">"Showing {@name}, which stays on this device."</p>
      <button class="ghost small" on.click={unload()}>"Remove the video"</button>
    } else {
      <p class="hint">"The drawings stand in for the picture."</p>
      <uploads.FileButton
        class="ghost small"
        accept="video/*"
        multiple={false}
        on.files={for file in value { load(file) }}
      >
        <Icon name={icons.film}/>
        "Use your video"
      </uploads.FileButton>
    }
  </div>
}

// Shows one frame, or plays on from it with its sound.
pub view Footage(frame: Int, is_rolling: Bool) {
  var video: HTMLVideoElement? = none

  fn attach(element: HTMLVideoElement) {
    element.src = @address else return
    @video = element
  }

  fn give_up() {
    if @is_loaded { refuse("This browser can't play {@name}.") }
    unload()
  }

  task seek {
    restart on @video, frame, is_rolling

    element = @video else return

    // Aiming at the middle of the frame keeps rounding from showing the one before.
    seconds = desk.rate.middle_of(frame)
    if not is_rolling { element.pause() }
    has_drifted = not element.seeking and (element.current_time - seconds).abs() > greatest_drift
    if not is_rolling or has_drifted { element.current_time = seconds }
  }

  task roll {
    run while is_rolling

    // This fails if it's paused before it has begun, which is no harm.
    element = @video else return
    await element.play() catch _ {}
  }

  <video playsinline preload="auto" on.mount={attach(element)} on.error={give_up()}></video>
}
