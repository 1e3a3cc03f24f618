// The board, where the picture grows as pieces are joined.
import ../rules/game { Game }
import ../rules/grid { Cell, EdgeId }
import ./outline { cell_size, piece_outline, ribbon_along, top_left }
import ./picture { Picture, height_of, width_of }

pub view Board(game: Game, singer: Cell?, on.choose: EdgeId) {
  live grid = game.grid()
  live placed = game.placed()

  <svg
    class="board"
    viewBox="-6 -6 {width_of(@grid) + 12.0} {height_of(@grid) + 12.0}"
    role="img"
    aria-label="The board, with {@placed.size} of {@grid.size()} pieces in place"
  >
    <clipPath id="placed-pieces">
      for cell in @placed { <path d={piece_outline(game, cell)}/> }
    </clipPath>
    for piece in game.loose {
      corner = top_left(@grid, piece.cell)
      <rect
        class="place"
        x={corner.x + 4.0}
        y={corner.y + 4.0}
        width={cell_size - 8.0}
        height={cell_size - 8.0}
        rx="8"
      />
    }
    <g clip-path="url(#placed-pieces)"><Picture puzzle={game.puzzle} singer={singer}/></g>
    for cell in @placed {
      <path class="piece" d={piece_outline(game, cell)}/>
    }
    // play/landmarks.stet finds these by the class `open-edge`.
    for edge in game.open_edges() key (edge.cell, edge.side.name) {
      <g
        role="presentation"
        class="open-edge"
        class.chosen={game.pair()?.open == edge}
        class.lit={game.lamp == :lit}
        on.click={on.choose(edge)}
      >
        <path class="ribbon" d={ribbon_along(@grid, edge)}/>
        <path class="stitches" d={ribbon_along(@grid, edge)}/>
      </g>
    }
  </svg>
}
