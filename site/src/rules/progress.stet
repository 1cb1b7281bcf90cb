// All that's kept between visits. A saved neighborhood is checked against the rules as it's read.
import json { Json, RawJson }
import ./chapters { Chapter }
import ./game { Game }

// A chapter stays in `won` even if it's started over.
pub type Progress {
  pub last_opened: Chapter = :first_pot,
  games: List<Game> = [],
  pub readonly won: List<Chapter> = [],
}

pub Progress is Json

pub fn Progress.new() -> Progress { Progress {} }

// Reads a save. If a part of it can't be read, such as one chapter's game, only that is left out.
pub fn from_text(text: Str) -> Progress? { json.try_decode<Progress>(text) else salvage(text) }

data Parts { last_opened: Text = "", games: List<RawJson> = [], won: List<Text> = [] }
Parts is Json

fn salvage(text: Str) -> Progress? {
  parts = try json.try_decode<Parts>(text)
  Progress {
    last_opened: Chapter.from_name(parts.last_opened) else :first_pot,
    games: parts.games.filter_map(game => json.try_decode<Game>(game.text())),
    won: parts.won.filter_map(name => Chapter.from_name(name)),
  }
}

// What a damaged save has cost. `chapters` have started afresh, and `has_unnamed` is for a game
// that was lost with no sign of its chapter.
pub data Loss { is_total: Bool, chapters: List<Chapter>, has_unnamed: Bool }

// The page writes all three fields. Progress's defaults would pass over one that had been garbled.
data Whole { last_opened: Chapter, games: List<Game>, won: List<Chapter> }
Whole is Json

// What `from_text` has to leave out of a save, or none if it's sound. `held` is what the tab has
// already, which it goes on with if none of the text can be read.
pub fn loss(text: Str, held: Progress) -> Loss? {
  if json.try_decode<Whole>(text) is not none { return none }
  kept = from_text(text)
  games = kept?.games else held.games

  // This goes by the text, since one that's been cut short is no longer JSON.
  unspaced = text.words().list().join("")
  chapters = Chapter.all.filter(chapter => {
    unspaced.contains("\"chapter\":\"{chapter.name}\"")
      and not games.any(game => game.chapter == chapter)
  })

  written = json.try_decode<Parts>(text)?.games.size else 0
  Loss { is_total: kept is none, chapters, has_unnamed: written > games.size + chapters.size }
}

fn Progress.saved(self, chapter: Chapter) -> Game? {
  @games.first_where(game => game.chapter == chapter)
}

pub fn Progress.game(self, chapter: Chapter) -> Game {
  claim result.chapter == chapter
  claim if @saved(chapter) is some(game) { result == game } else { result == Game(chapter) }

  @saved(chapter) else Game(chapter)
}

// Puts `next` in the place of `seen`, which is the game that the player had in front of them.
// Returns false if the chapter has moved on since then, as it may have in another tab.
pub fn Progress.keep(edit self, seen: Game, next: Game) -> Bool {
  // No game is written over unseen, and nothing else is refused.
  claim result == (old @game(next.chapter) == seen)
  claim if result { @saved(next.chapter) == next } else { identical(self, old self) }

  claim @last_opened == old @last_opened
  claim every other: Chapter { other == next.chapter or @saved(other) == old @saved(other) }

  // A tick is given only for a win, and is never taken away.
  claim every chapter: Chapter {
    @won.has(chapter)
      == (old @won.has(chapter) or (result and chapter == next.chapter and next.is_won()))
  }

  if @game(next.chapter) != seen { return false }
  @games.retain(other => other.chapter != next.chapter)
  @games.push(next)
  if next.is_won() and not @won.has(next.chapter) { @won.push(next.chapter) }
  true
}
