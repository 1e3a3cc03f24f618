import ./rules/game { Game }
import ./rules/maker
import ./rules/recipe { Recipe }
import ./views/board { Board }

var game = Game(maker.make(Recipe { grid: :nine, difficulty: :gentle, number: 1 }))

view Page() {
  <main class="flow dark">
    <h1>"A Jigsaw for Listening"</h1>
    <Board
      game={@game}
      is_lamp_lit={false}
      singer={none}
      on.choose={@game.choose_open_edge(value)}
    />
  </main>
}
