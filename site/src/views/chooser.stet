// The form for choosing a puzzle.
import ../play/session
import ../play/visit
import ../rules/grid { Grid }
import ../rules/recipe { Difficulty, Number, Recipe, first_recipe, last_number }
import ./controls { Choice }

table character(difficulty: Difficulty) -> Str {
  :gentle   => "No wrong edge comes near to fitting."
  :keen     => "Some wrong edges sound rather like the right one."
  :virtuoso => "A wrong edge may be out by just one or two notes."
}

// A friend's puzzle if there is one, and otherwise a new one that's like the last.
fn suggestion() -> Recipe {
  if visit.invitation is some(recipe) { return recipe }
  like = if session.has_game { session.game.puzzle.recipe } else { first_recipe }
  Recipe { ..like, number: 1 + Random.below(last_number) }
}

pub view Chooser() {
  var suggested = suggestion()
  var grid = @suggested.grid
  var difficulty = @suggested.difficulty
  var number: Number? = @suggested.number

  fn start() {
    chosen = @number else return
    visit.start(Recipe { grid: @grid, difficulty: @difficulty, number: chosen })
  }

  <form class="chooser" on.submit={start()}>
    if visit.invitation is some(recipe) {
      <p class="invitation">"This link is for {recipe.title()}."</p>
    }
    <fieldset>
      <legend>"Pieces"</legend>
      <div class="choices">
        for choice in Grid.all {
          <Choice group="grid" is_chosen={choice == @grid} on.choose={@grid = choice}>
            "{choice.size()}"
          </Choice>
        }
      </div>
    </fieldset>
    <fieldset aria-describedby="character">
      <legend>"Difficulty"</legend>
      <div class="choices">
        for choice in Difficulty.all {
          <Choice
            group="difficulty"
            is_chosen={choice == @difficulty}
            on.choose={@difficulty = choice}
          >
            {choice.title}
          </Choice>
        }
      </div>
    </fieldset>
    <p id="character">"{@difficulty.steps} notes to an edge. {character(@difficulty)}"</p>
    <div class="go">
      <label>
        "Puzzle number, 1 to {last_number}"
        <input inputmode="numeric" required value={edit @number}/>
      </label>
      <button class="primary">"Start listening"</button>
      if session.has_game {
        <button type="button" on.click={visit.carry_on()}>"Back to my puzzle"</button>
      }
    </div>
  </form>
}
