// The game that's being played, and its steps for Undo.
import extra/undo
import ./rules/chapters { Chapter }
import ./rules/game { Game }
import ./saves

// A step that mustn't pass without a word, even on Redo. The game alone doesn't show which of these
// led to it, or what was said.
pub type Milestone = start_over | end_day(told: Text) | choice_of_host(told: Text)

// A game, and the milestone that led to it. That's none after a move on the map.
data Stage { game: Game, milestone: Milestone? }

// The moves that this tab has made in a chapter, and the game as it left it.
data Trail { history: undo.History<Stage>, latest: Stage }

// Each tab can have its own chapter open.
var chapter = saves.saved.last_opened
var trails = Map<Chapter, Trail>()

pub live game = saves.saved.game(@chapter)
pub live waiting = @game.waiting()
pub live won_chapters = saves.saved.won

// If another tab has changed the chapter since, Undo would erase its work.
live trail = if @trails.get(@chapter) is some(own) and own.latest.game == @game {
  own
} else {
  Trail {
    history: undo.History<Stage>.new(max_steps: 200),
    latest: Stage { game: @game, milestone: none },
  }
}

pub live milestone = @trail.latest.milestone
pub live can_undo = @trail.history.can_undo()
pub live can_redo = @trail.history.can_redo()
pub live can_start_over = @game != Game(@chapter)

pub fn open(chapter: Chapter) {
  @chapter = chapter
  saves.change(it => it.last_opened = chapter)
}

// This and the changes below return whether they were kept, as `keep` does.
pub fn step_to(next: Game, milestone: Milestone?) -> Bool {
  var steps = copy @trail.history
  steps.record(@trail.latest)
  keep(Stage { game: next, milestone }, steps)
}

pub fn start_over() -> Bool { step_to(Game(@chapter), :start_over) }

// Outside a season a day isn't a step to undo, or watching for a while would bury the player's
// moves.
pub fn next_day() -> Bool {
  var tomorrow = copy @trail.latest
  tomorrow.game.next_day()
  keep(tomorrow, copy @trail.history)
}

pub fn undo_move() -> Bool {
  var earlier = copy @trail.latest, steps = copy @trail.history
  if not steps.undo(edit earlier) { panic("there's no step to undo") }
  keep(earlier, steps)
}

pub fn redo_move() -> Bool {
  var later = copy @trail.latest, steps = copy @trail.history
  if not steps.redo(edit later) { panic("there's no step to redo") }
  keep(later, steps)
}

// A tab that was frozen may have missed a save. It then takes up the newer game, and returns false.
fn keep(next: Stage, take steps: undo.History<Stage>) -> Bool {
  seen = copy @game
  if not saves.change(it => it.keep(seen, next.game)) { return false }
  @trails[@chapter] = Trail { history: steps, latest: next }
  true
}
