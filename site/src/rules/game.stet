// A puzzle that's being solved. The top left piece starts on the board, and the player builds out
// from it by trying the piece in their hand against an open edge.
import json { Json }
import ./birds { Bird }
import ./edge { Overlap, fits, overlaps }
import ./grid { Cell, EdgeId, Grid, Side }
import ./placement { Placement, placement_of }
import ./puzzle { Puzzle }

must only panic explicitly

pub type Turns = Int where 0 <= it < 4

// A piece that isn't on the board yet. It stays turned as it was left.
pub data Loose is Json { key cell: Cell, turns: Turns = 0, is_nearby: Bool = false }

// Where an edge comes among those of the loose pieces, which go in order with four edges each.
pub type Rank = Size

// An open edge of the board, and the edge of a loose piece that's held up to it.
pub data Pair is Json { open: EdgeId, held: EdgeId }

pub type Direction = forward | back

// The lamp shows the edges' shapes. A game remembers that it was lit, so that scores compare
// fairly.
pub type Lamp = never_lit | lit | put_out
pub Lamp is Json

pub type Game {
  pub readonly puzzle: Puzzle,
  pub readonly loose: List<Loose>,
  // This is a position in `loose`. It means nothing once the puzzle is complete, and nor does
  // `open`.
  hand: Size = 0,
  open: EdgeId,
  pub readonly joins: List<Pair> = [],
  pub readonly misses: List<Pair> = [],
  pub readonly hinted: List<Cell> = [],
  pub readonly lamp: Lamp = :never_lit,
  // What the player has ruled out. That's only their opinion, so it needn't be right.
  pub readonly marks: List<Placement> = [],
}
  // No piece is lost or doubled: each is the first one, or loose, or was placed by one join.
  claim 1 + @loose.size + @joins.size == @puzzle.pieces.size
  claim every piece in @loose { 0 < piece.cell < @puzzle.pieces.size }
  // allow(slow-guard): A puzzle has at most 16 pieces.
  claim every later in 0..@loose.size {
    every earlier in 0..later { @loose[earlier].cell != @loose[later].cell }
  }
  // allow(slow-guard): A puzzle has at most 16 pieces.
  claim every join in @joins { join.held.cell != 0 and not is_loose(@loose, join.held.cell) }
  // allow(slow-guard): A puzzle has at most 16 pieces.
  claim every later in 0..@joins.size {
    every earlier in 0..later { @joins[earlier].held.cell != @joins[later].held.cell }
  }
  // allow(slow-guard): A puzzle has at most 16 pieces.
  claim every cell in 1..@puzzle.pieces.size {
    is_loose(@loose, cell) or @joins.any(join => join.held.cell == cell)
  }
  // The picture grows from its corner: a piece only joins one that's on the board already.
  // allow(slow-guard): A puzzle has at most 16 pieces.
  claim every join in @joins {
    arrival(@joins, join.open.cell) < arrival(@joins, join.held.cell)
  }
  // Every join is an exact fit, and puts its piece in the right place, the right way up.
  claim every join in @joins {
    join.open.cell < @puzzle.recipe.grid.size()
      and @puzzle.recipe.grid.partner(join.open) == join.held
      and fits(@puzzle.edge(join.held), @puzzle.edge(join.open))
  }
  // The player is never stuck: until the end, there's an open edge whose partner is loose.
  claim @loose.is_empty() or (@hand < @loose.size and is_open(@puzzle.recipe.grid, @loose, @open))
  // Each miss and each hint is counted once, and is about pieces that were there to be tried.
  // allow(slow-guard): A puzzle has at most 16 pieces.
  claim every miss in @misses { could_have_missed(@puzzle, @joins, miss) }
  // allow(slow-guard): There are under 1,500 pairs to miss.
  claim every later in 0..@misses.size {
    every earlier in 0..later { @misses[earlier] != @misses[later] }
  }
  claim every cell in @hinted { 0 < cell < @puzzle.pieces.size }
  // allow(slow-guard): A puzzle has at most 16 pieces.
  claim every later in 0..@hinted.size {
    every earlier in 0..later { @hinted[earlier] != @hinted[later] }
  }
  // No move changes the puzzle, or takes back a join, a miss, a hint or the lighting of the lamp.
  claim every method {
    @puzzle == old @puzzle
      and (old @joins).is_prefix_of(@joins)
      and (old @misses).is_prefix_of(@misses)
      and (old @hinted).is_prefix_of(@hinted)
      and (@lamp != :never_lit or old @lamp == :never_lit)
  }

pub Game is Json

pub fn Game.new(take puzzle: Puzzle) -> Game {
  claim result.puzzle == puzzle and result.joins.is_empty() and result.tries() == 0
  claim result.hinted.is_empty() and result.lamp == :never_lit and result.marks.is_empty()

  var loose = List.filled_by(puzzle.pieces.size - 1, index => Loose { cell: index + 1 })

  // The birds were dealt at random, so this order gives nothing away.
  loose.sort_by(piece => Int(puzzle.pieces[piece.cell].bird))
  Game { puzzle, loose, open: EdgeId { cell: 0, side: :right } }
}

fn is_loose(loose: [Loose], cell: Int) -> Bool { loose.any(piece => piece.cell == cell) }

fn is_open(grid: Grid, loose: [Loose], edge: EdgeId) -> Bool {
  if edge.cell >= grid.size() or is_loose(loose, edge.cell) { return false }
  partner = grid.partner(edge) else return false
  is_loose(loose, partner.cell)
}

// How many joins had been made when a piece was first on the board. A loose one comes after all.
fn arrival(joins: [Pair], cell: Int) -> Int {
  if cell == 0 {
    0
  } else {
    1 + (joins.find_where(join => join.held.cell == cell) else joins.size)
  }
}

// The edges aren't partners, and there was a time when the one was open and the other was loose.
fn could_have_missed(puzzle: Puzzle, joins: [Pair], pair: Pair) -> Bool {
  grid = puzzle.recipe.grid
  if pair.open.cell >= grid.size() or pair.held.cell >= grid.size() { return false }
  partner = grid.partner(pair.open) else return false
  opened = arrival(joins, pair.open.cell)
  pair.held != partner
    and opened < arrival(joins, partner.cell)
    and opened < arrival(joins, pair.held.cell)
}

// The first empty place has a piece on its left, unless it begins a row, and then it has one above.
fn first_open_edge(grid: Grid, loose: [Loose]) -> EdgeId? {
  proved require not is_loose(loose, 0)

  empty = try loose.min_by(piece => piece.cell)
  if grid.column_of(empty.cell) > 0 { return EdgeId { cell: empty.cell - 1, side: :right } }
  EdgeId { cell: empty.cell - grid.columns, side: :bottom }
}

pub fn Game.grid(self) -> Grid { @puzzle.recipe.grid }
pub fn Game.is_complete(self) -> Bool { @loose.is_empty() }
pub fn Game.is_placed(self, cell: Cell) -> Bool { not is_loose(@loose, cell) }
pub fn Game.held(self) -> Loose? { @loose.get(@hand) }

pub fn Game.bird(self, cell: Cell) -> Bird {
  require cell < @puzzle.pieces.size

  @puzzle.pieces[cell].bird
}

// The pieces on the board, in the order that they got there.
pub fn Game.placed(self) -> List<Cell> {
  claim result.size == @puzzle.pieces.size - @loose.size
  claim every cell in 0..@puzzle.pieces.size { result.has(cell) == not is_loose(@loose, cell) }

  var cells: List<Cell> = [0]
  for join in @joins { cells.push(join.held.cell) }
  cells
}

// Listening is free, so there may be a lot of work in a game that hasn't had a try yet.
pub fn Game.is_under_way(self) -> Bool { not @is_complete() and self != Game(@puzzle) }

// Trying the same pair again is only listening, so it isn't counted.
pub fn Game.tries(self) -> Int { @joins.size + @misses.size }

pub fn Game.open_edges(self) -> List<EdgeId> {
  claim every edge: EdgeId {
    result.has(edge)
      == (edge.cell < @puzzle.pieces.size
        and @is_placed(edge.cell)
        and @grid().partner(edge) is some(partner)
        and not @is_placed(partner.cell))
  }

  @grid().edges().filter(edge => is_open(@grid(), @loose, edge))
}

// The two edges that face each other now.
pub fn Game.pair(self) -> Pair? {
  claim (result is none) == @is_complete()
  claim if result is some(pair) {
    pair.open == @open and @open_edges().has(pair.open) and pair.held.cell == @held()?.cell
  }

  @pair_with(try @held_rank())
}

pub fn Game.held_rank(self) -> Rank? { 4 * @hand + (try @held()).turns }

// The two edges that would face each other with that one in hand.
pub fn Game.pair_with(self, rank: Rank) -> Pair {
  require rank < 4 * @loose.size

  cell = @loose[rank / 4].cell
  side = Side.all[(Int(@puzzle.pieces[cell].first_side) + rank % 4) % 4]
  Pair { open: @open, held: EdgeId { cell, side } }
}

// Whether these very two edges have been tried before, which is what the page calls "tried". The
// search goes by `placement_has_missed`, which is a wider rule.
pub fn Game.pair_has_missed(self) -> Bool { @misses.any(miss => miss == @pair()) }

// How the piece in hand would lie in the empty place.
fn Game.placement(self) -> Placement? { placement_of(@grid(), try @pair()) }

pub fn Game.is_ruled_out(self) -> Bool { @marks.any(mark => mark == @placement()) }

pub fn Game.pair_fits(self, pair: Pair) -> Bool {
  require pair.held.cell < @puzzle.pieces.size and pair.open.cell < @puzzle.pieces.size

  fits(@puzzle.edge(pair.held), @puzzle.edge(pair.open))
}

// What happens at each step of the held edge when a pair is pressed together.
pub fn Game.contacts(self, pair: Pair) -> List<Overlap> {
  require pair.held.cell < @puzzle.pieces.size and pair.open.cell < @puzzle.pieces.size

  overlaps(@puzzle.edge(pair.held), @puzzle.edge(pair.open))
}

// Joins the facing edges if they fit. It goes by their shapes, and never looks up the solution.
pub fn Game.try_together(edit self) {
  claim @puzzle == old @puzzle
  claim match old @pair() {
    none => identical(self, old self)
    some(pair) if old @pair_fits(pair) => @joins == old @joins + [pair] and @misses == old @misses
    some(pair) if (old @misses).has(pair) => identical(self, old self)
    some(pair) =>
      identical(self, Game { ..old self, misses: @misses }) and @misses == old @misses + [pair]
  }

  claim @hinted == old @hinted and @lamp == old @lamp and @marks == old @marks

  // It goes by shape, and yet never refuses the right edge or takes a wrong one.
  claim if old @pair() is some(pair) {
    @joins.has(pair) == (@grid().partner(pair.open) == pair.held)
  }

  // The other pieces stay as they were left.
  claim every piece in old @loose { @loose.has(piece) or piece == old @held() }

  pair = @pair() else return
  if not @pair_fits(pair) {
    if not @misses.has(pair) { @misses.push(pair) }
    return
  }

  grid = @grid()
  @joins.push(pair)
  _ = @loose.remove(@hand)
  if @hand == @loose.size { @hand = 0 }
  if first_open_edge(grid, @loose) is some(edge) { @open = edge }
}

// Brings the next edge of the held piece round to face the open one.
pub fn Game.turn(edit self, direction: Direction) {
  claim if old @pair() is some(before) and @pair() is some(after) {
    after.open == before.open
      and after.held.cell == before.held.cell
      and Int(after.held.side)
        == (Int(before.held.side) + (if direction == :forward { 1 } else { 3 })) % 4
  }

  claim identical(self, Game { ..old self, loose: @loose })
  claim if old @held() is some(piece) {
    @loose == (old @loose).with_item_at(@hand, Loose { ..piece, turns: @loose[@hand].turns })
  }

  if @is_complete() { return }
  @loose[@hand].turns = step_round(@loose[@hand].turns, direction, 4)
}

pub fn Game.pick_up(edit self, cell: Cell) {
  @hand = @loose.find_where(piece => piece.cell == cell) else return
}

// Picks up a piece and turns it to that edge.
pub fn Game.pick_up_edge(edit self, rank: Rank) {
  require rank < 4 * @loose.size
  claim @held_rank() == rank
  claim identical(self, Game { ..old self, hand: @hand, loose: @loose })
  claim @loose == (old @loose).with_item_at(@hand, Loose { ..(old @loose)[@hand], turns: rank % 4 })

  @hand = rank / 4
  @loose[@hand].turns = rank % 4
}

pub fn Game.pick_up_next(edit self, direction: Direction) {
  // Either arrow goes round all of the loose pieces.
  claim identical(self, Game { ..old self, hand: @hand })
  claim if not @is_complete() {
    @hand == (old @hand + (if direction == :forward { 1 } else { @loose.size - 1 })) % @loose.size
  }

  if @is_complete() { return }
  @hand = step_round(@hand, direction, @loose.size)
}

// Keeps the held piece nearby, or puts it back in the box if it's there already.
pub fn Game.keep_or_put_back(edit self) {
  claim identical(self, Game { ..old self, loose: @loose })
  claim if old @held() is some(piece) {
    @loose == (old @loose).with_item_at(@hand, Loose { ..piece, is_nearby: not piece.is_nearby })
  }

  if @is_complete() { return }
  @loose[@hand].is_nearby = not @loose[@hand].is_nearby
}

pub fn Game.pick_up_next_nearby(edit self) {
  claim identical(self, Game { ..old self, hand: @hand })
  claim if any index, piece in @loose { piece.is_nearby and index != old @hand } {
    @hand != old @hand and @loose[@hand].is_nearby
  } else {
    @hand == old @hand
  }

  for distance in 1..@loose.size {
    invariant every passed, piece in @loose {
      if @hand < passed < @hand + distance or passed + @loose.size < @hand + distance {
        not piece.is_nearby
      }
    }

    index = (@hand + distance) % @loose.size
    if @loose[index].is_nearby {
      @hand = index
      return
    }
  }
}

pub fn Game.choose_open_edge(edit self, edge: EdgeId) {
  claim identical(self, Game { ..old self, open: @open })
  claim @open == if @open_edges().has(edge) { edge } else { old @open }

  if is_open(@grid(), @loose, edge) { @open = edge }
}

pub fn Game.choose_next_open_edge(edit self, direction: Direction) {
  edges = @open_edges()
  index = edges.find(@open) else return
  @choose_open_edge(edges[step_round(index, direction, edges.size)])
}

// Marks the way that the piece in hand would lie, even if that isn't a candidate, or is marked
// already. X goes through `search.rule_out`, which marks only a candidate.
pub fn Game.mark(edit self) {
  claim identical(self, Game { ..old self, marks: @marks })

  if @placement() is some(placement) { @marks.push(placement) }
}

pub fn Game.clear_marks(edit self) {
  claim identical(self, Game { ..old self, marks: @marks })
  claim if @pair() is some(pair) and @grid().partner(pair.open) is some(gap) {
    @marks == (old @marks).filter(mark => mark.place != gap.cell)
  }

  place = @placement()?.place else return
  @marks.retain(mark => mark.place != place)
}

// Picks up the piece that belongs at the open edge, and leaves the player to find its right edge.
pub fn Game.take_hint(edit self) {
  claim if @pair() is some(pair) { @grid().partner(pair.open)?.cell == pair.held.cell }
  claim identical(self, Game { ..old self, hand: @hand, hinted: @hinted, marks: @marks })
  claim match @held() {
    some(piece) if not (old @hinted).has(piece.cell) => @hinted == old @hinted + [piece.cell]
    else => @hinted == old @hinted
  }

  // It clears that piece's marks at this place, and no others.
  claim if @placement() is some(hinted) {
    @marks == (old @marks).filter(mark => mark.place != hinted.place or mark.piece != hinted.piece)
  }

  if @is_complete() { return }
  partner = @grid().partner(@open) else panic("an open edge has no partner")
  @pick_up(partner.cell)
  if not @hinted.has(partner.cell) { @hinted.push(partner.cell) }
  @marks.retain(mark => mark.place != partner.cell or mark.piece != partner.cell)
}

pub fn Game.switch_lamp(edit self) {
  claim identical(self, Game { ..old self, lamp: @lamp })
  claim if not @is_complete() {
    (@lamp == :lit) != (old @lamp == :lit) and @lamp != :never_lit
  }

  if @is_complete() { return }
  @lamp = if @lamp == :lit { :put_out } else { :lit }
}

pub fn Game.has_same_board(self, other: Game) -> Bool {
  @puzzle == other.puzzle and @joins == other.joins
}

// The bench is the piece in hand, how each piece is turned, what's nearby, the open edge and the
// marks. It leaves out all that the score counts.
pub fn Game.has_same_bench(self, other: Game) -> Bool {
  @hand == other.hand and @loose == other.loose and @open == other.open and @marks == other.marks
}

pub fn Game.put_bench_back(edit self, earlier: Game) {
  require @has_same_board(earlier)
  claim self == Game { ..earlier, misses: old @misses, hinted: old @hinted, lamp: old @lamp }

  @hand = earlier.hand
  @loose = earlier.loose
  @open = earlier.open
  @marks = earlier.marks
}

// No game is a dead end. A hint and at most three turns always lead to a join.
pub fn can_always_go_on(edit game: Game) -> Bool {
  claim result
  claim never panics

  joins = game.joins.size
  game.take_hint()
  hinted = game.pair() else return game.is_complete()
  right = game.grid().partner(hinted.open) else return false
  turns = (Int(right.side) + 4 - Int(hinted.held.side)) % 4
  for done in 0..turns {
    invariant game.pair() is some(pair)
      and pair.open == hinted.open
      and pair.held.cell == right.cell
      and Int(pair.held.side) == (Int(hinted.held.side) + done) % 4

    game.turn(:forward)
  }

  game.try_together()
  game.joins.size == joins + 1
}

// The next of `count` positions round a circle.
fn step_round(position: Size, direction: Direction, count: Size) -> Int {
  match direction {
    :forward => if position + 1 < count { position + 1 } else { 0 }
    :back => if position > 0 { position - 1 } else { count - 1 }
  }
}
