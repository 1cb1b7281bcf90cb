// All that's kept between visits. A saved neighborhood is checked against the rules as it's read.
import json { Json }
import ./chapters { Chapter }
import ./game { Game }

// A chapter stays in `won` even if it's started over.
pub data Progress {
  last_opened: Chapter = :first_pot,
  games: List<Game> = [],
  won: List<Chapter> = [],
}

pub Progress is Json

fn Progress.saved(self, chapter: Chapter) -> Game? {
  @games.first_where(game => game.chapter == chapter)
}

pub fn Progress.game(self, chapter: Chapter) -> Game {
  claim result.chapter == chapter
  claim if @saved(chapter) is some(game) { result == game }

  @saved(chapter) else Game(chapter)
}

pub fn Progress.keep(edit self, game: Game) {
  claim @saved(game.chapter) == game and @last_opened == old @last_opened
  claim every other: Chapter { other == game.chapter or @saved(other) == old @saved(other) }

  // A tick is given only for a win, and is never taken away.
  claim every chapter: Chapter {
    @won.has(chapter) == (old @won.has(chapter) or (chapter == game.chapter and game.is_won()))
  }

  @games.retain(other => other.chapter != game.chapter)
  @games.push(game)
  if game.is_won() and not @won.has(game.chapter) { @won.push(game.chapter) }
}
