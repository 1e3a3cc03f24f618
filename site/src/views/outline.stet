// The SVG paths of edges and pieces.
import ../rules/edge { Height }
import ../rules/game { Game }
import ../rules/grid { Cell, EdgeId, Grid, Side }

pub const cell_size = 100.0

// On the board, this is how far a bump stands out for each unit of its height.
const board_rise = 3.0

// An edge's steps keep this share of its length clear of each corner.
const shoulder = 0.12

pub data Point { x: F64, y: F64 }

fn Point.svg(self) -> Text { "{@x.to_fixed(1)} {@y.to_fixed(1)}" }

// How far along an edge one of its steps is, from 0 to 1.
pub fn step_position(step: Int, steps: Int) -> F64 {
  shoulder + (1.0 - 2.0 * shoulder) * F64(step + 1) / F64(steps + 1)
}

// The step that's nearest to a position along an edge.
pub fn nearest_step(position: F64, steps: Int) -> Int {
  spaces = (position - shoulder) / (1.0 - 2.0 * shoulder) * F64(steps + 1)
  (spaces.round() - 1.0).to_int_clamped(0, steps - 1)
}

// Carries a path on from one corner to the next. Bumps are on the left of the direction of travel,
// which is the outside of a piece that's drawn clockwise.
pub fn profile(heights: [Height], from: Point, to: Point, rise: F64) -> Text {
  steps = heights.size
  handle = 0.65 * (step_position(1, steps) - step_position(0, steps))
  var path = "L {beside(from, to, shoulder, 0.0).svg()}", last_out = 0.0
  for step in 0..=steps {
    out = if step < steps { F64(heights[step]) * rise } else { 0.0 }
    position = step_position(step, steps)
    leaving = beside(from, to, step_position(step - 1, steps) + handle, last_out)
    arriving = beside(from, to, position - handle, out)
    path.add(" C {leaving.svg()} {arriving.svg()} {beside(from, to, position, out).svg()}")
    last_out = out
  }

  "{path} L {to.svg()}"
}

// The point that's `position` of the way along a line, and `out` to its left.
fn beside(from: Point, to: Point, position: F64, out: F64) -> Point {
  (dx, dy) = (to.x - from.x, to.y - from.y)
  scale = out / (dx * dx + dy * dy).sqrt()
  Point { x: from.x + dx * position + dy * scale, y: from.y + dy * position - dx * scale }
}

pub fn top_left(grid: Grid, cell: Cell) -> Point {
  Point { x: F64(grid.column_of(cell)) * cell_size, y: F64(grid.row_of(cell)) * cell_size }
}

// The corners at which an edge starts and ends.
fn ends_of(grid: Grid, edge: EdgeId) -> (Point, Point) {
  Point { x, y } = top_left(grid, edge.cell)
  (right, bottom) = (x + cell_size, y + cell_size)
  corners = [
    Point { x, y },
    Point { x: right, y },
    Point { x: right, y: bottom },
    Point { x, y: bottom },
  ]
  (corners[Int(edge.side)], corners[(Int(edge.side) + 1) % 4])
}

// The line of the ribbon that covers an open edge.
pub fn ribbon_along(grid: Grid, edge: EdgeId) -> Text {
  (from, to) = ends_of(grid, edge)
  "M {beside(from, to, 0.15, 0.0).svg()} L {beside(from, to, 0.85, 0.0).svg()}"
}

// A placed piece. Unless the lamp is lit, its open edges are drawn straight, to keep their secret.
pub fn piece_outline(game: Game, cell: Cell) -> Text {
  open_edges = game.open_edges()
  var path = "M {top_left(game.grid(), cell).svg()}"
  for side in Side.all {
    edge = EdgeId { cell, side }
    (from, to) = ends_of(game.grid(), edge)
    if game.lamp == :lit or not open_edges.has(edge) {
      path.add(" {profile(game.puzzle.edge(edge), from, to, board_rise)}")
    } else {
      path.add(" L {to.svg()}")
    }
  }

  "{path} Z"
}
