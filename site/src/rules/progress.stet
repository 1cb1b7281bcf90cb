// All that's kept between visits. A saved neighborhood is checked against the rules as it's read.
import json { Json }
import ./chapters { Chapter }
import ./game { Game }

// A chapter stays in `won` even if it's started over.
pub data Progress {
  last_opened: Chapter = :first_pot,
  games: List<Game> = [],
  won: List<Chapter> = [],
}

pub Progress is Json

pub fn Progress.game(self, chapter: Chapter) -> Game {
  @games.first_where(game => game.chapter == chapter) else Game(chapter)
}

pub fn Progress.keep(edit self, game: Game) {
  @games.retain(other => other.chapter != game.chapter)
  @games.push(game)
  if game.is_won() and not @won.has(game.chapter) { @won.push(game.chapter) }
}
