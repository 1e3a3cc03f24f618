// The picture on the puzzle: birds on wires at dawn, like notes on a staff.
import random
import ../rules/grid { Cell, Grid }
import ../rules/puzzle { Puzzle }
import ./bird_art { BirdArt }
import ./outline { Point, cell_size, top_left }

// A row's wire is this far down its cells at each end, and sags by this much in the middle.
const wire_drop = 66.0
const wire_sag = 8.0

pub fn width_of(grid: Grid) -> F64 { F64(grid.columns) * cell_size }
pub fn height_of(grid: Grid) -> F64 { F64(grid.rows) * cell_size }

// `singer` is the piece whose phrase is playing.
pub view Picture(puzzle: Puzzle, singer: Cell?) {
  grid = puzzle.recipe.grid

  <Dawn width={width_of(grid)} height={height_of(grid)} seed={puzzle.recipe.number}/>
  for row in 0..grid.rows {
    <path
      class="wire"
      d="M 0 {F64(row) * cell_size + wire_drop} q {width_of(grid) / 2.0} {2.0 * wire_sag} {width_of(grid)} 0"
    />
  }
  for cell, piece in puzzle.pieces key cell {
    feet = perch(grid, cell)
    facing = if 2 * grid.column_of(cell) < grid.columns { 1 } else { -1 }
    <g transform="translate({feet.x} {feet.y}) scale({facing} 1)">
      <g class="bird" class.singing={singer == cell}>
        <BirdArt bird={piece.bird}/>
        <path class="song" d="M 27 -42 q 4 3 3 8 M 30 -47 q 8 6 5 15"/>
      </g>
    </g>
  }
}

fn perch(grid: Grid, cell: Cell) -> Point {
  corner = top_left(grid, cell)
  x = corner.x + cell_size / 2.0
  across = x / width_of(grid)
  Point { x, y: corner.y + wire_drop + 4.0 * wire_sag * across * (1.0 - across) }
}

view Dawn(width: F64, height: F64, seed: Int) {
  sun_x = width * (0.3 + F64(seed % 5) * 0.1)

  <defs>
    <linearGradient id="sky" x1="0" y1="0" x2="0" y2="1">
      <stop offset="0" stop-color="#4a5aa8"/>
      <stop offset="0.4" stop-color="#9a7fc0"/>
      <stop offset="0.7" stop-color="#f3a2a0"/>
      <stop offset="1" stop-color="#ffe0a0"/>
    </linearGradient>
  </defs>
  <rect width={width} height={height} fill="url(#sky)"/>
  for index, star in stars(width, height, seed) key index {
    <circle cx={star.x} cy={star.y} r={0.6 + F64(index % 3) * 0.3} fill="#fff" opacity="0.75"/>
  }
  for ring in 1..=4 {
    <circle
      cx={sun_x}
      cy={height - 18.0}
      r={F64(ring * ring + 2) * height * 0.035}
      fill="#fff3c4"
      opacity="0.14"
    />
  }
  <circle cx={sun_x} cy={height - 18.0} r={height * 0.08} fill="#fff8dc"/>
  <path d={hills(width, height, 24.0, seed)} fill="#b5789f"/>
  <path d={hills(width, height, 12.0, seed + 1000)} fill="#65508c"/>
}

fn stars(width: F64, height: F64, seed: Int) -> List<Point> {
  var rng = random.new(seed)
  List.filled_by(36, _ => Point {
    x: rng.float() * width,
    y: rng.float() * rng.float() * height * 0.5,
  })
}

fn hills(width: F64, height: F64, rise: F64, seed: Int) -> Text {
  var rng = random.new(seed)
  var path = "M 0 {height} V {height - rise}"
  for hill in 1..=5 {
    (x, y) = (width * F64(hill) / 5.0, height - rise * (0.4 + rng.float()))
    path.add(" S {x - width / 10.0} {y} {x} {y}")
  }

  "{path} V {height} Z"
}
