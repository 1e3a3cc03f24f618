// What the page says, in its messages and in its voice. These sentences carry everything that it
// draws, and are kept short where a melody is about to follow. Labels and the help are in views/.
import ../rules/edge { Height, Overlap, misfit }
import ../rules/game { Game, Loose, Pair }
import ../rules/grid { Cell, EdgeId, Side }
import ../rules/search
import ./lanes { heights_along }

table beside(side: Side) -> Str {
  :top    => "Above"
  :right  => "Right of"
  :bottom => "Below"
  :left   => "Left of"
}

pub fn open_edge(game: Game, edge: EdgeId) -> Text {
  "{beside(edge.side)} {game.bird(edge.cell).title}"
}

pub fn place(game: Game, cell: Cell) -> Text {
  "row {game.grid().row_of(cell) + 1}, column {game.grid().column_of(cell) + 1}"
}

// The empty place that an open edge faces.
pub fn place_beyond(game: Game, edge: EdgeId) -> Text {
  partner = game.grid().partner(edge) else panic("an open edge has no partner")
  place(game, partner.cell)
}

pub fn gone_to(game: Game, edge: EdgeId) -> Text {
  "{open_edge(game, edge)}, {place_beyond(game, edge)}."
}

pub fn loose_piece(game: Game, piece: Loose) -> Text {
  "{game.bird(piece.cell).title}, edge {piece.turns + 1}"
}

fn in_hand(game: Game) -> Text {
  piece = game.held() else return "Nothing"
  var words = loose_piece(game, piece)
  if piece.is_nearby { words.add(", nearby") }
  if game.pair_has_missed() { words.add(", tried") }
  if game.is_ruled_out() { words.add(", ruled out") }
  words
}

pub fn picked_up(game: Game) -> Text { "{in_hand(game)}." }

pub fn kept_or_put_back(game: Game) -> Text {
  piece = game.held() else return ""
  name = game.bird(piece.cell).title
  if piece.is_nearby { "{name} is kept nearby." } else { "{name} is back in the box." }
}

pub const nothing_nearby = "Nothing is nearby. Press K to keep the piece in your hand."

pub fn hint(game: Game, cell: Cell) -> Text {
  "{game.bird(cell).title} belongs here. Turn it until it answers."
}

pub fn taken_back(arrival: Str) -> Text { "Taken back. {arrival}" }

pub const nothing_to_take_back = "Nothing to take back."

// This has a true minus sign, since a screen reader may pass over a hyphen.
pub fn height(height: Height) -> Text {
  if height < 0 { "−{-height}" } else { "{height}" }
}

pub fn shape(heights: [Height]) -> Text { "Heights {heights.map(height).join(", ")}." }

pub fn both_shapes(game: Game, pair: Pair) -> Text {
  (open, held) = (heights_along(game, pair, :open), heights_along(game, pair, :held))
  "Open edge: {shape(open)} In hand: {shape(held)}"
}

pub fn lamp(game: Game, pair: Pair) -> Text {
  if game.lamp == :lit { "The lamp is lit. {both_shapes(game, pair)}" } else { "The lamp is out." }
}

// The code counts steps from 0, and the player from 1.
pub fn step_name(step: Int) -> Text { "Step {step + 1}." }
pub fn height_at(step: Int, level: Height) -> Text { "Step {step + 1}, height {height(level)}." }
pub fn contact_at(step: Int, overlap: Overlap) -> Text { "Step {step + 1}, {contact(overlap)}." }
pub fn no_such_step(steps: Int) -> Text { "These edges have {steps} steps." }

// How far two edges run into each other at a step, counted from 1 along the held one.
spec fn overlap_at(held: [Height], open: [Height], step: Int) -> Int {
  if 1 <= step <= min(held.size, open.size) { held[step - 1] + open[open.size - step] } else { 0 }
}

// Such as "2", "2 and 5" or "1, 2 and 5".
spec fn spelled(numbers: [Int]) -> [u8] {
  names = numbers.map(number => signed_decimal(number))
  last = names.last() else return []
  if names.size == 1 { last } else { names[..names.size - 1].join(", ") + " and " + last }
}

// Such as " Gaps at steps 2 and 5.", or nothing if there are no such steps.
spec fn naming(fault: [u8], steps: [Int]) -> [u8] {
  if steps.is_empty() { return [] }
  " " + fault + (if steps.size == 1 { " at step " } else { " at steps " }) + spelled(steps) + "."
}

// The answer to a key that cut a miss short.
pub fn after_a_miss(answer: Str) -> Text { "No fit. {answer}" }

pub fn miss(game: Game, pair: Pair) -> Text {
  require pair.held.cell < game.puzzle.pieces.size and pair.open.cell < game.puzzle.pieces.size

  // It names just the steps that collide and those that gap.
  spec held = game.puzzle.edge(pair.held)
  spec open = game.puzzle.edge(pair.open)
  spec steps = range_list(1, held.size + 1)
  claim result
    == (if misfit(held, open) <= held.size { "No fit, but close." } else { "No fit." })
      + naming("Collides", steps.filter(step => overlap_at(held, open, step) > 0))
      + naming("Gaps", steps.filter(step => overlap_at(held, open, step) < 0))

  contacts = game.contacts(pair)
  is_close = misfit(game.puzzle.edge(pair.held), game.puzzle.edge(pair.open)) <= contacts.size
  collisions = steps_where(contacts, overlap => overlap > 0)
  gaps = steps_where(contacts, overlap => overlap < 0)
  prove collisions == steps.filter(step => overlap_at(held, open, step) > 0)
  prove gaps == steps.filter(step => overlap_at(held, open, step) < 0)
  opening = if is_close { "No fit, but close." } else { "No fit." }
  "{opening}{fault_at("Collides", collisions)}{fault_at("Gaps", gaps)}"
}

fn steps_where(contacts: [Overlap], is_wanted: fn(Overlap) -> Bool) -> List<Int> {
  claim result == range_list(1, contacts.size + 1).filter(step => is_wanted(contacts[step - 1]))

  var steps = List<Int>()
  for step in 1..contacts.size + 1 {
    if is_wanted(contacts[step - 1]) { steps.push(step) }
  }

  steps
}

fn fault_at(fault: Str, steps: [Int]) -> Text {
  claim result == naming(fault, steps)

  if steps.is_empty() { return "" }
  " {fault} at {if steps.size == 1 { "step" } else { "steps" }} {listed(steps.map(step => "{step}"))}."
}

pub fn contact(overlap: Overlap) -> Text {
  claim (result == "smooth") == (overlap == 0)
  claim if overlap > 0 { result == "collision of {overlap}" }
  claim if overlap < 0 { result == "gap of {-overlap}" }

  if overlap == 0 { return "smooth" }
  "{if overlap > 0 { "collision" } else { "gap" }} of {overlap.abs()}"
}

// Describes the join that has just put `cell` on the board.
pub fn join(game: Game, cell: Cell) -> Text {
  bird = game.bird(cell)
  joined = "Joined! {bird.title} lands in {place(game, cell)}. It's {bird.looks}."
  next = game.pair() else return "{joined} The puzzle is complete, in {tally(game)}."
  "{joined} {game.loose.size} to go. {facing(game, next)}"
}

pub fn tune_so_far(game: Game) -> Text {
  if game.joins.is_empty() { return "There's no tune yet. Each join adds a phrase." }
  "Your tune, {game.joins.size} of {game.grid().size() - 1} phrases."
}

pub fn greeting(game: Game) -> Text {
  pair = game.pair()
    else return "The puzzle is complete. To hear its tune, press M or the Play your tune button."
  "{facing(game, pair)} Hear them with F and J. Change pieces with Left and Right, and turn with Up. "
    + "When one is the other upside down, press T. Or hear the wanted edge with A, and search for it "
    + "with S. X rules an edge out, and Shift X clears your marks."
}

fn facing(game: Game, pair: Pair) -> Text {
  "Open edge: {open_edge(game, pair.open)}. In hand: {in_hand(game)}."
}

pub fn tally(game: Game) -> Text {
  var parts: List<Text> = [game.tries().with_noun("try", "tries")]
  if not game.hinted.is_empty() { parts.push(game.hinted.size.with_noun("hint", "hints")) }
  if game.lamp == :never_lit { listed(parts) } else { "{listed(parts)}, with the lamp" }
}

pub fn candidates(game: Game) -> Text {
  search.candidates(game).size.with_noun("candidate", "candidates")
}

pub fn candidate(game: Game, position: Size) -> Text {
  "{position + 1} of {search.candidates(game).size}. {in_hand(game)}."
}

pub const no_candidates = "No candidates left. Press Shift X to clear your marks here."

pub fn ruled_out(found_next: Str) -> Text { "Ruled out. {found_next}" }
pub fn marks_cleared(game: Game) -> Text { "Marks cleared. {candidates(game)}." }

pub fn whereabouts(game: Game) -> Text {
  pair = game.pair() else return "The puzzle is complete, in {tally(game)}."
  nearby: List<Text> =
    game.loose.filter(piece => piece.is_nearby).map(piece => game.bird(piece.cell).title)
  kept = if nearby.is_empty() { "Nothing is nearby" } else { "Nearby: {listed(nearby)}" }
  "{facing(game, pair)} {kept}. {game.loose.size} to go, after {tally(game)}. {candidates(game)}."
}

pub fn board(game: Game) -> Text {
  var words = "Birds on {game.grid().rows} wires, as the sun comes up over the hills."
  for row in 0..game.grid().rows {
    first = row * game.grid().columns
    names = List.filled_by(game.grid().columns, column => name_at(game, first + column))
    words.add(" Row {row + 1}: {names.join(", ")}.")
  }

  words
}

fn name_at(game: Game, cell: Cell) -> Text {
  if game.is_placed(cell) { game.bird(cell).title } else { "empty" }
}

pub const give_up_question = "Give up the puzzle that you're on?"

pub fn give_up_detail(game: Game) -> Text {
  "It has {game.placed().size} of its {game.grid().size()} pieces in place."
}

// The voice doesn't read buttons, so it says how to reach them.
pub fn give_up_aloud(game: Game) -> Text {
  "{give_up_question} {give_up_detail(game)} "
    + "Press Escape to keep it, or Tab and Enter to start the new one."
}

pub const link_copied = "The link is copied. A friend who opens it gets the very same pieces."

pub fn link_to_send(link: Str) -> Text {
  "Send a friend this link, for the very same pieces: {link}"
}

pub const voice_sample = "Now you can play with your eyes shut."

fn listed(items: [Text]) -> Text {
  last = items.last() else return ""
  if items.size == 1 { last } else { "{items[..items.size - 1].join(", ")} and {last}" }
}
