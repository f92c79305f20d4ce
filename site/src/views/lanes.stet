// The pieces that the timeline and the close-up are both made of.
import ../rules/scale { Scale }
import ../rules/span { Span }
import ../state/cursor
import ../state/gesture

// A name, and beside it a track, which takes any other attributes. `on.press` begins a gesture.
pub view Lane(name: Str, detail: Str = "", on.press: PointerEvent, children: view(), ...div) {
  <div class="lane">
    <div class="lane-name">
      <span>{name}</span>
      if not detail.is_empty() { <small>{detail}</small> }
    </div>
    <div
      class="track"
      on.pointerdown={on.press(event)}
      on.pointermove={gesture.drag(event)}
      on.pointerup={gesture.release(event)}
      on.pointercancel={gesture.cancel()}
      ...
    >
      children()
    </div>
  </div>
}

pub view CursorLine(scale: Scale) {
  <div
    class="cursor"
    class.on-break={cursor.selected is not none}
    class.refused={gesture.refusal is not none}
    style.left="{scale.left(cursor.frame)}%"
  ></div>
}

// A labeled box for each span that's in view.
pub view Clips(spans: List<Span>, scale: Scale) {
  for i, span in scale.visible(spans) key i {
    <div
      class="clip"
      title={span.label}
      style.left="{scale.left(span.start)}%"
      style.width="{scale.width(span.size())}%"
    >
      <span>{span.label}</span>
    </div>
  }
}

// One path, for the lanes that have too many shapes to give each an element. It's measured in
// frames across, and from 0 to 100 down.
pub view Plot(path: Str, label: Str, scale: Scale) {
  <svg
    viewBox="{scale.start} 0 {scale.size()} 100"
    preserveAspectRatio="none"
    role="img"
    aria-label={label}
  >
    <path d={path}/>
  </svg>
}

pub fn bars(spans: [Span]) -> Text {
  spans.map(span => "M{span.start} 0H{span.end}V100H{span.start}Z").join("")
}

// Upright lines that stand on the bottom of a Plot, given each one's frame and height.
pub fn stems(heights: [(Int, Int)]) -> Text {
  heights.map(((frame, height)) => "M{frame} 100V{100 - height}").join("")
}
