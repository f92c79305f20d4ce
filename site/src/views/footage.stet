// The episode's own video, which the editor may choose to have in the monitors. It's played from
// her disk, and isn't saved or sent anywhere.
import browser
import icons { Icon }
import uploads
import ../rules/span { Span }
import ../state/desk
import ../state/edits { refuse }
import ../state/player

var address: ObjectUrl? = none
var name = ""

pub live is_loaded = @address is not none

fn load(file: File) {
  unload()
  @address = URL.create_object_url(file)
  @name = Files.name(file)
}

fn unload() {
  if @address is some(address) { URL.revoke_object_url(address) }
  @address = none
}

// Another episode's picture would be misleading, whether that's opened here, by Undo or in another
// tab.
task unload_with_episode {
  restart on desk.saved.opening, desk.saved.sources.title, desk.episode.length

  unload()
}

pub view FootageChooser() {
  <div class="footage-chooser">
    if @is_loaded {
      <p class="hint">"Showing {@name}, which stays on this device."</p>
      <button class="ghost small" on.click={unload()}>"Remove the video"</button>
    } else {
      <p class="hint">"The drawings stand in for the picture."</p>
      <uploads.FileButton
        class="ghost small"
        accept="video/*"
        multiple={false}
        on.files={for file in value { load(file) }}
      >
        <Icon name={icons.film}/>
        "Use your video"
      </uploads.FileButton>
    }
  </div>
}

// Shows one frame, or plays a run of them with their sound. A video can't be made to stop on a
// given frame, so it's covered by a canvas, which is only ever given the frames up to the last one
// wanted.
pub view Footage(frame: Int, run: Span?) {
  var video: HTMLVideoElement? = none
  var canvas: HTMLCanvasElement? = none
  var has_stopped = false
  live last = if run is some(frames) { frames.end - 1 } else { frame }

  fn attach(element: HTMLVideoElement) {
    element.src = @address else return
    @video = element
    loop {
      _ = await element.video_frame()
      show_frame()
    }
  }

  fn give_up() {
    if @is_loaded { refuse("This browser can't play {@name}.") }
    unload()
  }

  fn show_frame() {
    (some(element), some(screen)) = (@video, @canvas) else return

    // There's no frame partway through a seek, or in a file that only has sound.
    picture = VideoFrame(element) catch _ { return }
    seconds = picture.timestamp / 1_000_000.0
    if seconds > desk.rate.middle_of(@last - 1) and not element.seeking { element.pause() }
    if seconds <= desk.rate.middle_of(@last) { paint(screen, picture) }
    picture.close()
  }

  action start(element: HTMLVideoElement) {
    restart if running

    // This fails if it's paused before it has begun, which is no harm.
    await element.play() catch _ { @has_stopped = true }
  }

  task rest {
    run while run is none
    restart on @video, frame

    element = @video else return
    element.pause()
    seek(element, frame)
  }

  // The preview's clock follows the video, since a seek to catch up can take longer than the lag.
  task roll {
    restart on @video, run

    (some(element), some(frames)) = (@video, run) else return
    if position(element) != frames.start { seek(element, frames.start) }
    var is_ready = false
    while not is_ready {
      is_ready = not element.seeking and element.ready_state >= element.have_current_data
      player.hold_at(frames.start)
      _ = await Window.next_frame()
    }

    // A video that's too short to reach these frames would start again from its beginning.
    if element.ended { return }
    @has_stopped = false
    start(element)
    while not @has_stopped and position(element) <= frames.end {
      player.hold_at(position(element).clamp(frames.start, frames.end - 1))
      _ = await Window.next_frame()
    }

    element.pause()
  }

  <video
    playsinline
    preload="auto"
    on.mount={await attach(element)}
    on.seeked={show_frame()}
    on.pause={@has_stopped = true}
    on.error={give_up()}
  ></video>
  <canvas on.mount={@canvas = element}></canvas>
}

// Aiming just short of the frame's middle keeps rounding from showing the one on either side.
fn seek(video: HTMLVideoElement, frame: Int) {
  video.current_time = desk.rate.middle_of(frame) - 0.002
}

fn position(video: HTMLVideoElement) -> Int {
  desk.rate.frame_at((video.current_time * 1_000_000.0).to_int_clamped(0, 1 << 40), :down)
}

// The canvas has no more pixels than the screen gives it, which keeps a large picture quick to
// copy.
fn paint(canvas: HTMLCanvasElement, picture: VideoFrame) {
  width =
    (F64(canvas.client_width) * window.device_pixel_ratio).to_int_clamped(1, picture.display_width)
  height = (width * picture.display_height).ceil_div(picture.display_width)
  if (canvas.width, canvas.height) != (width, height) {
    canvas.width = width
    canvas.height = height
  }

  pen = canvas.get_context("2d", alpha: false) else return
  pen.draw_image(picture, 0, 0, width, height)
}
