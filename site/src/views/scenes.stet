// The list of protected scenes, and the form that adds one.
import icons { Icon }
import ../rules/reading_times { BadTime, read_typed_time }
import ../rules/span { Span }
import ../rules/wording
import ../state/desk
import ../state/edits { refuse }
import ./controls { Field, IconButton }

pub view Scenes() {
  <section class="panel" aria-label="Protected scenes" tabindex="-1">
    <header><h2>"Protected scenes"</h2></header>
    if desk.project.scenes.is_empty() {
      <p class="hint">"Nothing is protected. A break may fall in any pause between two lines."</p>
    }
    for index, scene in desk.project.scenes key index { <SceneEntry index={index} scene={scene}/> }
    <NewScene/>
  </section>
}

view SceneEntry(index: Size, scene: Span) {
  live start = desk.master.timecode(scene.start)
  live end = desk.master.timecode(scene.end)

  fn save(changed: Span) { desk.commit(desk.project.with_scene_changed(index, changed)) }

  fn rename(name: Str) {
    if name.is_blank() { return refuse("A scene needs a name.") }
    save(Span { ..scene, label: name.trim() })
  }

  fn set_start(from: Str) {
    typed = scene_between(scene_start(from), scene.end) catch fault { return refuse(reason(fault)) }
    save(Span { ..scene, start: typed.start })
  }

  fn set_end(to: Str) {
    typed = scene_between(scene.start, scene_end(to)) catch fault { return refuse(reason(fault)) }
    save(Span { ..scene, end: typed.end })
  }

  <div class="entry scene" role="group" aria-label={scene.label}>
    <header>
      <input
        class="name"
        aria-label="Name of {scene.label}"
        value={scene.label}
        on.change={rename(value)}
      />
      <span class="hint">{desk.rate.duration(scene.size())}</span>
      <IconButton
        label="Stop protecting {scene.label}"
        icon={icons.trash_2}
        on.click={desk.commit(desk.project.without_scene(index))}
      />
    </header>
    <Field label="Start" of={scene.label} text={@start} on.enter={set_start(value)}/>
    <Field label="End" of={scene.label} text={@end} on.enter={set_end(value)}/>
  </div>
}

view NewScene() {
  var name = ""
  var from = ""
  var to = ""
  var problem = ""

  fn protect() {
    scene = scene_between(scene_start(@from), scene_end(@to)) catch fault {
      @problem = reason(fault)
      return
    }

    desk.commit(desk.project.with_scene(Span { ..scene, label: @name.trim() }))
    (@name, @from, @to, @problem) = ("", "", "", "")
  }

  <form class="entry new-scene" on.submit={protect()}>
    <label>"Scene" <input autocomplete="off" placeholder="Its name" value={edit @name}/></label>
    <label>"From" <input autocomplete="off" placeholder={hint(750)} value={edit @from}/></label>
    <label>"To" <input autocomplete="off" placeholder={hint(845)} value={edit @to}/></label>
    <p class="danger" role="status">{@problem}</p>
    <button class="small"><Icon name={icons.shield}/>"Protect"</button>
  </form>
}

fn hint(seconds_in: Int) -> Text { desk.master.label(desk.master.example(seconds_in)) }

// A scene's times are rounded outward, so that all of it is protected.
fn scene_start(text: Str) -> Int { read_typed_time(text, desk.master, :down) }

fn scene_end(text: Str) -> Int { read_typed_time(text, desk.master, :up) }

fn scene_between(start: Int, end: Int) -> Span {
  if end <= start { fail BadTime.backward }
  if start >= desk.episode.length { fail BadTime.after_end }
  Span { start, end: min(end, desk.episode.length) }
}

fn reason(fault: BadTime) -> Text { wording.bad_time_reason(fault, "both times", desk.master) }
