// A puzzle that's being solved. The top left piece starts on the board, and the player builds out
// from it by trying the piece in their hand against an open edge.
import json { Json }
import ./birds { Bird }
import ./edge { Overlap, fits, overlaps }
import ./grid { Cell, EdgeId, Grid, Side }
import ./puzzle { Puzzle }

must only panic explicitly

pub type Turns = Int where 0 <= it < 4

// A piece that isn't on the board yet. It stays turned as it was left.
pub data Loose is Json { key cell: Cell, turns: Turns = 0, is_nearby: Bool = false }

// An open edge of the board, and the edge of a loose piece that's held up to it.
pub data Pair is Json { open: EdgeId, held: EdgeId }

pub type Direction = forward | back

// The lamp shows the edges' shapes. A game remembers that it was lit, so that scores compare
// fairly.
pub type Lamp = never_lit | lit | put_out
pub Lamp is Json

pub type Game {
  pub readonly puzzle: Puzzle,
  pub readonly loose: List<Loose>,
  // This is a position in `loose`. It means nothing once the puzzle is complete, and nor does
  // `open`.
  hand: Size = 0,
  open: EdgeId,
  pub readonly joins: List<Pair> = [],
  pub readonly misses: List<Pair> = [],
  pub readonly hinted: List<Cell> = [],
  pub readonly lamp: Lamp = :never_lit,
}
  // No piece is lost or doubled: each is the first one, or loose, or was placed by one join.
  claim 1 + @loose.size + @joins.size == @puzzle.pieces.size
  claim every piece in @loose { 0 < piece.cell < @puzzle.pieces.size }
  // allow(slow-guard): A puzzle has at most 16 pieces.
  claim every later in 0..@loose.size {
    every earlier in 0..later { @loose[earlier].cell != @loose[later].cell }
  }
  // allow(slow-guard): A puzzle has at most 16 pieces.
  claim every join in @joins { join.held.cell != 0 and not is_loose(@loose, join.held.cell) }
  // allow(slow-guard): A puzzle has at most 16 pieces.
  claim every later in 0..@joins.size {
    every earlier in 0..later { @joins[earlier].held.cell != @joins[later].held.cell }
  }
  // Every join is an exact fit, and puts its piece in the right place, the right way up.
  claim every join in @joins {
    join.open.cell < @puzzle.recipe.grid.size()
      and @puzzle.recipe.grid.partner(join.open) == join.held
      and fits(@puzzle.edge(join.held), @puzzle.edge(join.open))
  }
  // The player is never stuck: until the end, there's an open edge whose partner is loose.
  claim @loose.is_empty() or (@hand < @loose.size and is_open(@puzzle.recipe.grid, @loose, @open))

pub Game is Json

pub fn Game.new(take puzzle: Puzzle) -> Game {
  claim result.puzzle == puzzle and result.joins.is_empty() and result.tries() == 0

  var loose = List.filled_by(puzzle.pieces.size - 1, index => Loose { cell: index + 1 })

  // The birds were dealt at random, so this order gives nothing away.
  loose.sort_by(piece => Int(puzzle.pieces[piece.cell].bird))
  Game { puzzle, loose, open: EdgeId { cell: 0, side: :right } }
}

fn is_loose(loose: [Loose], cell: Int) -> Bool { loose.any(piece => piece.cell == cell) }

fn is_open(grid: Grid, loose: [Loose], edge: EdgeId) -> Bool {
  if edge.cell >= grid.size() or is_loose(loose, edge.cell) { return false }
  partner = grid.partner(edge) else return false
  is_loose(loose, partner.cell)
}

// The first empty place has a piece on its left, unless it begins a row, and then it has one above.
fn first_open_edge(grid: Grid, loose: [Loose]) -> EdgeId? {
  proved require not is_loose(loose, 0)

  empty = try loose.min_by(piece => piece.cell)
  if grid.column_of(empty.cell) > 0 { return EdgeId { cell: empty.cell - 1, side: :right } }
  EdgeId { cell: empty.cell - grid.columns, side: :bottom }
}

pub fn Game.grid(self) -> Grid { @puzzle.recipe.grid }
pub fn Game.is_complete(self) -> Bool { @loose.is_empty() }
pub fn Game.is_placed(self, cell: Cell) -> Bool { not is_loose(@loose, cell) }
pub fn Game.held(self) -> Loose? { @loose.get(@hand) }

pub fn Game.bird(self, cell: Cell) -> Bird {
  require cell < @puzzle.pieces.size

  @puzzle.pieces[cell].bird
}

// The pieces on the board, in the order that they got there.
pub fn Game.placed(self) -> List<Cell> {
  var cells: List<Cell> = [0]
  for join in @joins { cells.push(join.held.cell) }
  cells
}

// Trying the same pair again is only listening, so it isn't counted.
pub fn Game.tries(self) -> Int { @joins.size + @misses.size }

pub fn Game.open_edges(self) -> List<EdgeId> {
  @grid().edges().filter(edge => is_open(@grid(), @loose, edge))
}

// The two edges that face each other now.
pub fn Game.pair(self) -> Pair? {
  claim (result is none) == @is_complete()

  piece = try @held()
  first_side = @puzzle.pieces[piece.cell].first_side
  side = Side.all[(Int(first_side) + piece.turns) % 4]
  Pair { open: @open, held: EdgeId { cell: piece.cell, side } }
}

// Whether the edges that face each other have been tried before.
pub fn Game.has_missed(self) -> Bool { @misses.any(miss => miss == @pair()) }

pub fn Game.pair_fits(self, pair: Pair) -> Bool {
  require pair.held.cell < @puzzle.pieces.size and pair.open.cell < @puzzle.pieces.size

  fits(@puzzle.edge(pair.held), @puzzle.edge(pair.open))
}

// What happens at each step of the held edge when a pair is pressed together.
pub fn Game.contacts(self, pair: Pair) -> List<Overlap> {
  require pair.held.cell < @puzzle.pieces.size and pair.open.cell < @puzzle.pieces.size

  overlaps(@puzzle.edge(pair.held), @puzzle.edge(pair.open))
}

// Joins the facing edges if they fit. It goes by their shapes, and never looks up the solution.
pub fn Game.try_together(edit self) {
  claim @puzzle == old @puzzle
  claim match old @pair() {
    none => identical(self, old self)
    some(pair) if old @pair_fits(pair) => @joins == old @joins + [pair] and @misses == old @misses
    some(pair) => identical(self, Game { ..old self, misses: @misses }) and @misses.has(pair)
  }

  pair = @pair() else return
  if not @pair_fits(pair) {
    if not @misses.has(pair) { @misses.push(pair) }
    return
  }

  grid = @grid()
  @joins.push(pair)
  _ = @loose.remove(@hand)
  if @hand == @loose.size { @hand = 0 }
  if first_open_edge(grid, @loose) is some(edge) { @open = edge }
}

// Brings the next edge of the held piece round to face the open one.
pub fn Game.turn(edit self, direction: Direction) {
  claim if old @pair() is some(before) and @pair() is some(after) {
    after.open == before.open
      and after.held.cell == before.held.cell
      and Int(after.held.side)
        == (Int(before.held.side) + (if direction == :forward { 1 } else { 3 })) % 4
  }

  if @is_complete() { return }
  @loose[@hand].turns = step_round(@loose[@hand].turns, direction, 4)
}

pub fn Game.pick_up(edit self, cell: Cell) {
  @hand = @loose.find_where(piece => piece.cell == cell) else return
}

pub fn Game.pick_up_next(edit self, direction: Direction) {
  if @is_complete() { return }
  @hand = step_round(@hand, direction, @loose.size)
}

// Keeps the held piece nearby, or puts it back in the box if it's there already.
pub fn Game.keep_or_put_back(edit self) {
  if @is_complete() { return }
  @loose[@hand].is_nearby = not @loose[@hand].is_nearby
}

pub fn Game.pick_up_next_nearby(edit self) {
  for distance in 1..@loose.size {
    index = (@hand + distance) % @loose.size
    if @loose[index].is_nearby {
      @hand = index
      return
    }
  }
}

pub fn Game.choose_open_edge(edit self, edge: EdgeId) {
  if is_open(@grid(), @loose, edge) { @open = edge }
}

pub fn Game.choose_next_open_edge(edit self, direction: Direction) {
  edges = @open_edges()
  index = edges.find(@open) else return
  @choose_open_edge(edges[step_round(index, direction, edges.size)])
}

// Picks up the piece that belongs at the open edge, and leaves the player to find its right edge.
pub fn Game.take_hint(edit self) {
  claim if @pair() is some(pair) { @grid().partner(pair.open)?.cell == pair.held.cell }

  if @is_complete() { return }
  partner = @grid().partner(@open) else panic("an open edge has no partner")
  @pick_up(partner.cell)
  if not @hinted.has(partner.cell) { @hinted.push(partner.cell) }
}

pub fn Game.switch_lamp(edit self) {
  if @is_complete() { return }
  @lamp = if @lamp == :lit { :put_out } else { :lit }
}

// The next of `count` positions round a circle.
fn step_round(position: Size, direction: Direction, count: Size) -> Int {
  match direction {
    :forward => if position + 1 < count { position + 1 } else { 0 }
    :back => if position > 0 { position - 1 } else { count - 1 }
  }
}
