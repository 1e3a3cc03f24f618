// The first screen.
import ../play/visit
import ../rules/game { Game }
import ../rules/maker
import ../rules/puzzle { Puzzle }
import ./board { Board }
import ./chooser { Chooser }
import ./lesson { Lesson }
import ./verdict { Verdict }

pub view Home() {
  live sample = part_solved(maker.showpiece(), 8)

  <div class="hero">
    <div class="pitch">
      <Verdict words={visit.verdict}/>
      if visit.is_link_broken {
        <p class="broken-link" tabindex="-1" autofocus>
          "This link doesn't name a puzzle. Ask your friend for it again, or choose one here."
        </p>
      }
      <h2 tabindex="-1" autofocus={not visit.is_link_broken and visit.verdict is none}>
        "You can't see these pieces. " <em>"You can hear them."</em>
      </h2>
      <p>
        "Every edge is a little melody. Find the piece that sings it back upside down, and each join "
        "adds a phrase to a tune of your own. It's all played by ear and by keyboard, so blind and "
        "sighted friends are evenly matched."
      </p>
      <Chooser/>
    </div>
    <div class="sample" inert><Board game={@sample} singer={none} on.choose={}/></div>
  </div>
  <h2 class="sr-only">"What to listen for"</h2>
  <Lesson/>
}

fn part_solved(take puzzle: Puzzle, joins: Int) -> Game {
  var game = Game(puzzle)
  while game.joins.size < joins {
    game.take_hint()
    game.turn(:forward)
    game.try_together()
  }

  game
}
