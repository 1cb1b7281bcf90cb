// What each control does to the game, the tool, the pointer, the caption and Watch. A control that
// does only one thing, such as Stop, goes straight to the file that holds it.
//
// They really do differ, as controls.tests and redo.tests show. One that leads to a milestone
// clears the pointer, since a preview would hide its words.
import widgets/dialog
import ./clock
import ./messages { Message }
import ./play { Milestone }
import ./pointing
import ./reports
import ./rules/chapters { Chapter }
import ./rules/game { Move, Refusal }
import ./rules/grid { Spot }
import ./rules/household { Household }
import ./toolbox { Tool }

pub fn open_chapter(chapter: Chapter) {
  if chapter != play.game.chapter {
    play.open(chapter)
    toolbox.reset()
    pointing.drop_tap()
    messages.clear()
  }

  pointing.clear()
  clock.stop()
}

pub fn choose_tool(tool: Tool) {
  toolbox.choose(tool)
  messages.clear()
}

pub fn choose_newcomer(household: Household) {
  toolbox.choose_newcomer(household)
  messages.clear()
}

// A click or Enter on a square, or the button for a tapped one. Another home that's pinned stays
// so, since the player may be building for it.
pub fn press_square(spot: Spot) {
  pointing.point_at(none)
  if pointing.is_pinnable(play.game, toolbox.tool, spot) { return pointing.toggle_pin(spot) }

  pointing.drop_tap()
  if pointing.pinned == spot { pointing.unpin() }
  if play.game.is_over() { return refuse(:season_over) }
  move = toolbox.move_for(toolbox.tool, toolbox.newcomer, spot) else return refuse(:not_waiting)
  after = play.game.after(move) catch refusal { return refuse(refusal) }
  report = reports.describe_move(play.game.place, after.place, move, :will)
  was_won = play.game.is_won()
  tell(play.step_to(after, none), :report(report))
  celebrate_fresh_win(was_won)
}

// A refused choice is told by the cards, so it can leave the pointer and Watch alone.
pub fn choose_host(guest: Spot) {
  move = Move.choose_host(guest)
  after = play.game.after(move) catch refusal {
    return messages.show(:refused_choice(reports.describe_refusal(play.game, refusal), guest))
  }

  pointing.drop_tap()
  report = reports.describe_move(play.game.place, after.place, move, :will)
  choice = Milestone.choice_of_host(report)
  if not play.step_to(after, choice) {
    return messages.show(:refused_choice(reports.changed_elsewhere, guest))
  }

  messages.show(:milestone(choice))
  pointing.clear()
  clock.stop()
}

// The button is End day in a season, and Next day elsewhere.
pub fn turn_day() {
  if play.game.chapter.is_season() { end_day() } else { next_day() }
}

// Watch does this too, so it leaves the player's pointer and tapped square alone.
pub fn next_day() {
  is_kept = play.next_day()
  tell(is_kept, :report(reports.describe_day(play.game.place)))
  clock.dawn()
}

fn end_day() {
  pointing.drop_tap()
  pointing.clear()
  clock.stop()
  if play.game.is_over() { return refuse(:season_over) }
  var tomorrow = copy play.game
  tomorrow.next_day()
  morning = Milestone.end_day(reports.describe_morning(play.game, tomorrow))
  was_won = play.game.is_won()
  tell(play.step_to(tomorrow, morning), :milestone(morning))
  celebrate_fresh_win(was_won)
}

pub action ask_to_start_over() {
  skip if running

  chapter = play.game.chapter
  is_sure = await dialog.confirm(
    "Start over in chapter {chapter.number()}, “{chapter.plan().title}”?",
    detail: "All that you've built in it will go. Undo can bring it back, but only until you reload.",
    accept: "Start over",
    decline: "Keep playing",
    is_destructive: true,
  )

  if not is_sure { return }
  tell(play.start_over(), :milestone(:start_over))
  toolbox.reset()
  pointing.drop_tap()
  pointing.clear()
  clock.stop()
}

pub fn undo() {
  pointing.drop_tap()
  if play.can_undo { tell(play.undo_move(), none) }
}

// This repeats a milestone's words, but not all else that its control does. It keeps the tool,
// celebrates no win, and stops Watch only for a Start over, whose words a new day would replace.
pub fn redo() {
  pointing.drop_tap()
  if not play.can_redo { return }
  is_kept = play.redo_move()
  retold = play.milestone.map(milestone => Message.milestone(milestone))
  tell(is_kept, retold)
  if not is_kept or retold is not none { pointing.clear() }
  if is_kept and play.milestone is some(:start_over) { clock.stop() }
}

// Says what came of a change. One that wasn't kept was made on a game that's out of date, and a
// tapped square's preview mustn't hide that.
fn tell(is_kept: Bool, message: Message?) {
  if is_kept { return messages.show(message) }
  pointing.drop_tap()
  messages.show(:refusal(reports.changed_elsewhere))
}

fn refuse(refusal: Refusal) {
  messages.show(:refusal(reports.describe_refusal(play.game, refusal)))
}

// The day begins to play by itself at the winning move, unless motion is unwelcome.
fn celebrate_fresh_win(was_won: Bool) {
  if was_won or not play.game.is_won() { return }
  pointing.unpin()
  if not clock.is_running and not Window.matches_media("(prefers-reduced-motion: reduce)") {
    clock.start()
  }
}
