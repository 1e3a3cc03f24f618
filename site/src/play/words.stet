// What the page says. These sentences carry everything that it draws, and are kept short where a
// melody is about to follow.
import ../rules/edge { Height, Overlap, misfit }
import ../rules/game { Game, Loose, Pair }
import ../rules/grid { Cell, EdgeId, Side }

table beside(side: Side) -> Str {
  :top    => "Above"
  :right  => "Right of"
  :bottom => "Below"
  :left   => "Left of"
}

pub fn open_edge(game: Game, edge: EdgeId) -> Text {
  "{beside(edge.side)} {game.bird(edge.cell).title}"
}

pub fn place(game: Game, cell: Cell) -> Text {
  "row {game.grid().row_of(cell) + 1}, column {game.grid().column_of(cell) + 1}"
}

// The empty place that an open edge faces.
pub fn place_beyond(game: Game, edge: EdgeId) -> Text {
  partner = game.grid().partner(edge) else panic("an open edge has no partner")
  place(game, partner.cell)
}

pub fn loose_piece(game: Game, piece: Loose) -> Text {
  "{game.bird(piece.cell).title}, edge {piece.turns + 1}"
}

pub fn in_hand(game: Game) -> Text {
  piece = game.held() else return "Nothing"
  var words = loose_piece(game, piece)
  if piece.is_nearby { words.add(", nearby") }
  if game.has_missed() { words.add(", tried") }
  words
}

// This has a true minus sign, since a screen reader may pass over a hyphen.
pub fn height(height: Height) -> Text {
  if height < 0 { "−{-height}" } else { "{height}" }
}

pub fn shape(heights: [Height]) -> Text { "Heights {heights.map(height).join(", ")}." }

pub fn miss(game: Game, pair: Pair) -> Text {
  contacts = game.contacts(pair)
  is_close = misfit(game.puzzle.edge(pair.held), game.puzzle.edge(pair.open)) <= contacts.size
  var words = if is_close { "No fit, but close." } else { "No fit." }
  if steps_where(contacts, overlap => overlap > 0) is some(steps) {
    words.add(" Collides at {steps}.")
  }

  if steps_where(contacts, overlap => overlap < 0) is some(steps) { words.add(" Gaps at {steps}.") }
  words
}

fn steps_where(contacts: [Overlap], is_wanted: fn(Overlap) -> Bool) -> Text? {
  var numbers = List<Text>()
  for step, overlap in contacts {
    if is_wanted(overlap) { numbers.push("{step + 1}") }
  }

  if numbers.is_empty() { return none }
  "{if numbers.size == 1 { "step" } else { "steps" }} {listed(numbers)}"
}

pub fn contact(overlap: Overlap) -> Text {
  if overlap == 0 { return "smooth" }
  "{if overlap > 0 { "collision" } else { "gap" }} of {overlap.abs()}"
}

// Describes the join that has just put `cell` on the board.
pub fn join(game: Game, cell: Cell) -> Text {
  bird = game.bird(cell)
  joined = "Joined! {bird.title} lands in {place(game, cell)}. It's {bird.looks}."
  next = game.pair() else return "{joined} The puzzle is complete, in {tally(game)}."
  "{joined} {game.loose.size} to go. {facing(game, next)}"
}

pub fn greeting(game: Game) -> Text {
  pair = game.pair() else return "The puzzle is complete. Press M to hear its tune."
  "{facing(game, pair)} Hear them with F and J. Change pieces with Left and Right, and turn with Up. "
    + "When one is the other upside down, press T."
}

fn facing(game: Game, pair: Pair) -> Text {
  "Open edge: {open_edge(game, pair.open)}. In hand: {in_hand(game)}."
}

pub fn tally(game: Game) -> Text {
  var parts: List<Text> = [game.tries().with_noun("try", "tries")]
  if not game.hinted.is_empty() { parts.push(game.hinted.size.with_noun("hint", "hints")) }
  if game.lamp == :never_lit { listed(parts) } else { "{listed(parts)}, with the lamp" }
}

pub fn whereabouts(game: Game) -> Text {
  pair = game.pair() else return "The puzzle is complete, in {tally(game)}."
  nearby: List<Text> =
    game.loose.filter(piece => piece.is_nearby).map(piece => game.bird(piece.cell).title)
  kept = if nearby.is_empty() { "Nothing is nearby" } else { "Nearby: {listed(nearby)}" }
  "{facing(game, pair)} {kept}. {game.loose.size} to go, after {tally(game)}."
}

pub fn board(game: Game) -> Text {
  var words = "Birds on {game.grid().rows} wires, as the sun comes up over the hills."
  for row in 0..game.grid().rows {
    first = row * game.grid().columns
    names = List.filled_by(game.grid().columns, column => name_at(game, first + column))
    words.add(" Row {row + 1}: {names.join(", ")}.")
  }

  words
}

fn name_at(game: Game, cell: Cell) -> Text {
  if game.is_placed(cell) { game.bird(cell).title } else { "empty" }
}

fn listed(items: [Text]) -> Text {
  last = items.last() else return ""
  if items.size == 1 { last } else { "{items[..items.size - 1].join(", ")} and {last}" }
}
