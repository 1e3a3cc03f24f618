// The player's moves, and what each does to the game. answers.stet has what the page then says and
// plays.
import ../rules/game { Direction, Game }
import ../rules/grid { Cell, EdgeId }
import ../rules/search

pub type Move =
  | hear_open
  | hear_held
  | hear_both
  | hear_wanted
  | turn(Direction)
  | next_piece(Direction)
  | pick_up(Cell)
  | keep_or_put_back
  | next_nearby
  | next_candidate(Direction)
  | rule_out
  | clear_marks
  | next_open_edge(Direction)
  | choose_open_edge(EdgeId)
  | hint
  | switch_lamp
  | ask_where
  | ask_board
  | hear_tune

// Returns the move to answer, since with nothing to rule out, X only does what S does.
pub fn make_move(edit game: Game, move: Move) -> Move {
  // Only a try can put a piece on the board or miss. A hint or the lamp has to be asked for.
  claim game.joins == old game.joins and game.misses == old game.misses
  claim game.puzzle == old game.puzzle
  claim move == :hint or game.hinted == old game.hinted
  claim move == :switch_lamp or game.lamp == old game.lamp
  claim move == :rule_out or every mark in game.marks { (old game.marks).has(mark) }
  claim move is :rule_out | :clear_marks | :hint or game.marks == old game.marks
  claim result
    == if move == :rule_out and game.marks == old game.marks {
      :next_candidate(:forward)
    } else {
      move
    }

  claim if move == :hear_wanted { identical(game, old game) }
  claim if move is :pick_up(cell) and not game.is_placed(cell) { game.held()?.cell == cell }
  claim never panics

  match move {
    :turn(direction) => game.turn(direction)
    :next_piece(direction) => game.pick_up_next(direction)
    :pick_up(cell) => game.pick_up(cell)
    :keep_or_put_back => game.keep_or_put_back()
    :next_nearby => game.pick_up_next_nearby()
    :next_candidate(direction) => search.pick_up_candidate(edit game, direction)
    :rule_out => if not search.rule_out(edit game) { return :next_candidate(:forward) }
    :clear_marks => game.clear_marks()
    :next_open_edge(direction) => game.choose_next_open_edge(direction)
    :choose_open_edge(edge) => game.choose_open_edge(edge)
    :hint => game.take_hint()
    :switch_lamp => game.switch_lamp()
    :hear_open | :hear_held | :hear_both | :hear_wanted | :ask_where | :ask_board | :hear_tune => {}
  }

  move
}
