// Four examples that teach the ear what to listen for.
import icons { Icon }
import ../rules/edge { Edge, Height }
import ../sound/player
import ../sound/preferences
import ../sound/score { Pace, Score, press, rest, trace }
import ./outline { Point, profile, step_position }

table Example | title: Str                       | caption: Str {
  edge        | "Bumps rise, hollows fall"       | "This edge climbs a bump and then drops into a hollow. A straight edge stays on one note."
  answer      | "A partner sings it upside down" | "It has a hollow for each bump, so its melody falls just where the other one rises."
  misfit      | "A wrong edge is rough"          | "Try two edges together. A collision buzzes, and a gap flutters."
  fit         | "The right edge is smooth"       | "With no roughness from end to end, the two pieces join."
}

const right_edge: Edge = [2, 4, 0, -4, -1]
const wrong_edge: Edge = [4, 4, 3, -4, -4]
const open_edge: Edge = [1, 4, 0, -4, -2]

fn held_edge(example: Example) -> Edge {
  if example == :misfit { wrong_edge } else { right_edge }
}

fn score_of(example: Example, pace: Pace) -> Score {
  held = held_edge(example)
  match example {
    :edge => trace(held, :held, pace)
    :answer =>
      trace(open_edge.reversed(), :open, pace) + [rest(pace.step_ms)] + trace(held, :held, pace)
    :misfit | :fit => press(held, open_edge, pace)
  }
}

fn play_example(example: Example) { player.play(score_of(example, preferences.chosen.pace)) }

pub view Lesson() {
  var playing: Example? = none

  fn play(example: Example) {
    @playing = example
    play_example(example)
  }

  <ol class="lesson">
    for example in Example.all {
      <li class="panel">
        <Diagram example={example} is_playing={@playing == example}/>
        <h3>{example.title}</h3>
        <p>{example.caption}</p>
        <button type="button" aria-label="Hear it: {example.title}" on.click={play(example)}>
          <Icon name={icons.ear}/>"Hear it"
        </button>
      </li>
    }
  </ol>
}

const width = 260.0
const middle = 45.0

view Diagram(example: Example, is_playing: Bool) {
  held = held_edge(example)
  (open_level, held_level, rise) = if example == :answer {
    (24.0, 66.0, 3.5)
  } else {
    (middle, middle, 5.0)
  }

  <svg viewBox="0 0 {width} 90" aria-hidden="true">
    // Edges that fit have the same outline, so this example draws their melodies instead.
    if example == :answer {
      <path class="mirror" d="M 0 {middle} H {width}"/>
      <path class="melody call" d={line_of(open_edge.reversed(), open_level, rise)}/>
      <path class="melody answer" d={line_of(held, held_level, rise)}/>
    } else {
      if example != :edge {
        line = profile(open_edge, Point { x: width, y: middle }, Point { x: 0.0, y: middle }, rise)
        <path class="open" d="M {width} {middle} {line} V 0 H {width} Z"/>
      }
      <path class="held" d="{line_of(held, middle, rise)} V 90 H 0 Z"/>
    }
    if is_playing and player.sounding is some(:step(lane, step)) and step < held.size {
      (level, height) = if lane == :open {
        (open_level, open_edge.reversed()[step])
      } else {
        (held_level, held[step])
      }
      <circle cx={step_position(step, held.size) * width} cy={level - F64(height) * rise} r="6"/>
    }
  </svg>
}

// A path from left to right, which rises as the melody does.
fn line_of(heights: [Height], level: F64, rise: F64) -> Text {
  "M 0 {level} {profile(heights, Point { x: 0.0, y: level }, Point { x: width, y: level }, rise)}"
}
