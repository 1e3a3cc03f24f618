// What a player chooses. The same recipe always makes the same puzzle, so friends can share one.
import json { Json }
import ./grid { Grid }

// An edge has `steps` heights, and a false partner has to be out by at least `margin` in all.
pub table Difficulty | title: Str | steps: Int | margin: Int {
  gentle             | "Gentle"   | 5          | 7
  keen               | "Keen"     | 7          | 5
  virtuoso           | "Virtuoso" | 9          | 2
}

pub Difficulty is Json

pub const last_number = 999

pub type Number = Int where 1 <= it <= last_number, "Choose a number from 1 to 999."

pub data Recipe is Json { grid: Grid, difficulty: Difficulty, number: Number }

pub const first_recipe = Recipe { grid: :four, difficulty: :gentle, number: 1 }
