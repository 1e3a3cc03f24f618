// One edge on the bench. It has a stud for each step, and a ribbon hides its shape unless the lamp
// is lit.
import ../play/session
import ../play/words
import ../rules/edge { Edge, Overlap }
import ../sound/player
import ../sound/score { Lane }
import ./outline { Point, nearest_step, profile, step_position }

const width = 640.0
const height = 72.0

// This is how far down the strip a level edge lies, and how far a bump stands out for each unit.
const level = 14.0
const rise = 6.0

// The strip is drawn with its piece below it. For the open edge, the style sheet flips that over.
// It's given the edge's `shape` only while the lamp is lit.
pub view Strip(lane: Lane, steps: Int, shape: Edge?) {
  <Fingerboard lane={lane} steps={steps}>
    <svg class="cloth {lane.name}" viewBox="0 0 {width} {height}" preserveAspectRatio="none">
      if shape is some(heights) {
        line = profile(heights, Point { x: 0.0, y: level }, Point { x: width, y: level }, rise)
        <path class="slab" d="M 0 {level} {line} V {height} H 0 Z"/>
        <path class="rim" d="M 0 {level} {line}"/>
      } else {
        <path class="slab" d="M 0 {level} H {width} V {height} H 0 Z"/>
        <rect class="ribbon" x="56" y={level} width={width - 112.0} height="54" rx="6"/>
        <rect class="hem" x="62" y={level + 5.0} width={width - 124.0} height="44" rx="4"/>
      }
    </svg>
    for step in 0..steps {
      <span
        class="stud {lane.name}"
        class.lit={shape is not none}
        class.sounding={is_sounding(lane, step)}
        style.left="{step_position(step, steps) * 100.0}%"
      >
        if shape is some(heights) { {words.height(heights[step])} } else { "{step + 1}" }
      </span>
    }
  </Fingerboard>
}

// The wanted edge has no strip, so it lights the steps that it answers.
fn is_sounding(lane: Lane, step: Int) -> Bool {
  player.sounding == :step(lane, step)
    or player.sounding == :step(:together, step)
    or (lane == :open and player.sounding == :step(:wanted, step))
}

// Marks the gaps and collisions between two edges. While they're first pressed together, each mark
// waits until its step has been heard.
pub view Seam(contacts: [Overlap], steps_heard: Int) {
  <Fingerboard lane={:together} steps={contacts.size}>
    for step, overlap in contacts[..steps_heard] key step {
      <svg
        class="mark {kind_of(overlap)}"
        viewBox="-12 -12 24 24"
        style.left="{step_position(step, contacts.size) * 100.0}%"
      >
        <path d={mark_of(overlap)}/>
      </svg>
    }
  </Fingerboard>
}

fn kind_of(overlap: Overlap) -> Literal {
  if overlap == 0 { "smooth" } else if overlap < 0 { "gap" } else { "collision" }
}

fn mark_of(overlap: Overlap) -> Text {
  if overlap == 0 { return "M -7 0 H 7" }
  if overlap < 0 { return "M -8 0 Q 0 -11 8 0 Q 0 11 -8 0 Z" }
  "M -8 3 L -5 -5 L -1.5 5 L 1.5 -5 L 5 5 L 8 -3"
}

// Sounds each step that a finger or a pressed mouse runs over. The number keys do the same, so
// this is hidden from screen readers. play/landmarks.stet finds it by the class `strip`.
view Fingerboard(lane: Lane, steps: Int, children: view()) {
  var touched: Int? = none

  fn touch(event: PointerEvent) {
    step = nearest_step(event.x / event.width, steps)
    if @touched != step { session.touch_step(step, on_lane: lane) }
    @touched = step
  }

  <div
    class="strip"
    data-lane={lane.name}
    aria-hidden="true"
    on.pointerdown={if event.button == 0 { touch(event) }}
    on.pointermove={if @touched is not none { touch(event) }}
    on.pointerup={@touched = none}
    on.pointercancel={@touched = none}
  >
    children()
  </div>
}
