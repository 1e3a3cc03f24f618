// Four examples that teach the ear what to listen for.
import icons { Icon }
import ../rules/edge { Edge }
import ../sound/player
import ../sound/preferences
import ../sound/score { Pace, Score, press, rest, trace }
import ./outline { Point, profile, step_position }

table Example | title: Str                       | caption: Str {
  edge        | "Bumps rise, hollows fall"       | "This edge climbs a bump and then drops into a hollow. A straight edge stays on one note."
  answer      | "A partner sings it upside down" | "It has a hollow for each bump, so its melody falls just where the other one rises."
  misfit      | "A wrong edge is rough"          | "Try two edges together. A collision buzzes, and a gap flutters."
  fit         | "The right edge is smooth"       | "With no roughness from end to end, the two pieces join."
}

const right_edge: Edge = [2, 4, 0, -4, -1]
const wrong_edge: Edge = [4, 4, 3, -4, -4]
const open_edge: Edge = [1, 4, 0, -4, -2]

fn held_edge(example: Example) -> Edge {
  if example == :misfit { wrong_edge } else { right_edge }
}

fn score_of(example: Example, pace: Pace) -> Score {
  held = held_edge(example)
  match example {
    :edge => trace(held, :held, pace)
    :answer =>
      trace(held, :held, pace) + [rest(pace.step_ms)] + trace(open_edge.reversed(), :open, pace)
    :misfit | :fit => press(held, open_edge, pace)
  }
}

fn play_example(example: Example) { player.play(score_of(example, preferences.chosen.pace)) }

pub view Lesson() {
  var playing: Example? = none

  fn play(example: Example) {
    @playing = example
    play_example(example)
  }

  <ol class="lesson">
    for example in Example.all {
      <li class="panel">
        <Diagram example={example} is_playing={@playing == example}/>
        <h3>{example.title}</h3>
        <p>{example.caption}</p>
        <button type="button" aria-label="Hear it: {example.title}" on.click={play(example)}>
          <Icon name={icons.ear}/>"Hear it"
        </button>
      </li>
    }
  </ol>
}

const width = 260.0
const rise = 5.0

view Diagram(example: Example, is_playing: Bool) {
  held = held_edge(example)
  (open_level, held_level) = if example == :answer { (33.0, 57.0) } else { (45.0, 45.0) }

  <svg viewBox="0 0 {width} 90" aria-hidden="true">
    if example != :edge {
      line =
        profile(open_edge, Point { x: width, y: open_level }, Point { x: 0.0, y: open_level }, rise)
      <path class="open" d="M {width} {open_level} {line} V 0 H {width} Z"/>
    }
    held_line =
      profile(held, Point { x: 0.0, y: held_level }, Point { x: width, y: held_level }, rise)
    <path class="held" d="M 0 {held_level} {held_line} V 90 H 0 Z"/>
    if is_playing and player.sounding is some(:step(lane, step)) and step < held.size {
      level = if lane == :open { open_level } else { held_level }
      <circle
        cx={step_position(step, held.size) * width}
        cy={level - F64(held[step]) * rise}
        r="6"
      />
    }
  </svg>
}
