// Cuts a puzzle from a recipe. Each seam is drawn at random, and drawn again for as long as it
// would make a false partner that differs too little.
//
// A link has to give the same pieces for good. So this draws only by `below`, `float` and `sample`,
// whose results the generator promises to keep from one release of Stet to the next.
import random { Rng }
import ./birds { Bird }
import ./edge { Edge, Height, answer_to, misfit, tallest }
import ./grid { EdgeId, Side }
import ./puzzle { Piece, Puzzle }
import ./recipe { Difficulty, Recipe }

// A melody that leaps further than this is hard to remember.
const widest_leap = 5
const draws_per_seam = 5000

// Edges that are drawn at random are seldom alike, so the harder puzzles copy some of theirs.
table lookalike_chance(difficulty: Difficulty) -> F64 {
  :gentle   => 0.0
  :keen     => 0.5
  :virtuoso => 0.8
}

pub fn make(recipe: Recipe) -> Puzzle {
  claim result.recipe == recipe

  cut_puzzle(recipe, recipe.number)
}

// A puzzle that's only for looking at. Numbers start at 1, so no link gives these pieces.
pub fn showpiece() -> Puzzle {
  cut_puzzle(Recipe { grid: :twelve, difficulty: :gentle, number: 7 }, 0)
}

fn cut_puzzle(recipe: Recipe, seed: Int) -> Puzzle {
  var rng = random.stream(seed, Int(recipe.grid) * 100 + Int(recipe.difficulty))
  var pieces = blank_pieces(recipe, edit rng)
  var cut = List<Edge>()
  for id in recipe.grid.edges() {
    partner = recipe.grid.partner(id) else continue
    if partner.cell < id.cell { continue }
    seam = new_seam(recipe.difficulty, cut, edit rng)
    pieces[id.cell].edges[Int(id.side)] = seam
    pieces[partner.cell].edges[Int(partner.side)] = answer_to(seam)
    cut.extend([seam, answer_to(seam)])
  }

  Puzzle.checked(recipe, pieces) else panic("the maker cut an unfair puzzle")
}

fn blank_pieces(recipe: Recipe, edit rng: Rng) -> List<Piece> {
  straight = straight_edge(recipe.difficulty)
  rng.sample(Bird.all, recipe.grid.size()).map(bird => Piece {
    bird,
    edges: [straight, straight, straight, straight],
    first_side: Side.all[rng.below(4)],
  })
}

fn straight_edge(difficulty: Difficulty) -> Edge { List.filled(difficulty.steps, 0) }

// `cut` has both edges of each seam so far.
fn new_seam(difficulty: Difficulty, cut: [Edge], edit rng: Rng) -> Edge {
  is_lookalike = rng.float() < lookalike_chance(difficulty)
  for _ in 0..draws_per_seam {
    chosen = if cut.is_empty() { none } else { cut[rng.below(cut.size)] }
    seam = match chosen {
      some(original) if is_lookalike => nudged(original, difficulty.margin, edit rng)
      else => random_edge(difficulty.steps, edit rng)
    }

    if has_bump_and_hollow(seam) and is_distinct(seam, cut, difficulty) { return seam }
  }

  panic("the maker found no room for another seam")
}

fn random_edge(steps: Int, edit rng: Rng) -> Edge {
  var edge = Edge(), height = 0
  for _ in 0..steps {
    (low, high) = (max(height - widest_leap, -tallest), min(height + widest_leap, tallest))
    height = low + rng.below(high - low + 1)
    edge.push(height)
  }

  edge
}

// A copy of an edge that's been changed by about `amount`.
fn nudged(original: [Height], amount: Int, edit rng: Rng) -> Edge {
  var edge: Edge = original
  for _ in 0..amount + rng.below(3) {
    step = rng.below(edge.size)
    edge[step] = (edge[step] + rng.below(2) * 2 - 1).clamp(-tallest, tallest)
  }

  edge
}

fn has_bump_and_hollow(edge: [Height]) -> Bool {
  edge.any(height => height > 0) and edge.any(height => height < 0)
}

// A seam also has to differ from its own answer, or the two would sound alike.
fn is_distinct(seam: [Height], cut: [Edge], difficulty: Difficulty) -> Bool {
  misfit(seam, straight_edge(difficulty)) >= difficulty.margin
    and misfit(seam, seam) >= difficulty.margin
    and cut.all(other => misfit(seam, other) >= difficulty.margin)
}
