// What a player chooses. The same recipe always makes the same puzzle, so friends can share one.
import json { Json }
import ./grid { Grid }

// An edge has `steps` heights, and a false partner has to be out by at least `margin` in all.
pub table Difficulty | title: Str | steps: Int | margin: Int {
  gentle             | "Gentle"   | 5          | 7
  keen               | "Keen"     | 7          | 5
  virtuoso           | "Virtuoso" | 9          | 2
}

pub Difficulty is Json

// A puzzle's claims read their margin from that table, so this holds it to what players are told.
pub proof fn margins_are_as_promised() {
  claim Difficulty.gentle.margin == 7 and Difficulty.keen.margin == 5
  claim Difficulty.virtuoso.margin == 2
}

pub const last_number = 999

pub type Number = Int where 1 <= it <= last_number, "Choose a number from 1 to 999."

pub data Recipe is Json { grid: Grid, difficulty: Difficulty, number: Number }

pub const first_recipe = Recipe { grid: :four, difficulty: :gentle, number: 1 }

pub fn Recipe.title(self) -> Text { "{@difficulty.title} no. {@number}, {@grid.size()} pieces" }

// A recipe as it's written in a link, such as "nine-keen-42".
pub fn Recipe.code(self) -> Text { "{@grid.name}-{@difficulty.name}-{@number}" }

pub fn Recipe.from_code(code: Str) -> Recipe? {
  [grid, difficulty, number] = code.split('-').list() else return none
  Recipe {
    grid: try Grid.from_name(grid),
    difficulty: try Difficulty.from_name(difficulty),
    number: try Number.of(try number.to_int()),
  }
}

test "a recipe reads back from its code" (recipe: Recipe) {
  expect Recipe.from_code(recipe.code()) == recipe
}

expect Recipe.from_code(each("", "nine-keen", "ten-keen-1", "nine-keen-0", "nine-keen-1000"))
  is none
