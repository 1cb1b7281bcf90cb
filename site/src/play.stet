// The game that's being played, and the tool that's in the player's hand.
import extra/undo
import ./messages { Message }
import ./reports
import ./rules/chapters { Chapter }
import ./rules/game { Game, Move, Piece, Refusal }
import ./rules/grid { Spot }
import ./rules/household { Household }
import ./saves

pub type Tool = home | build(Piece) | take_back

// A step that mustn't pass without a word, even on Redo. The game alone doesn't show which of these
// led to it, or what was said.
pub type Milestone = start_over | end_day(told: Text) | choice_of_host(told: Text)

// A game, and the milestone that led to it. That's none after a move on the map.
data Stage { game: Game, milestone: Milestone? }

// The moves that this tab has made in a chapter, and the game as it left it.
data Trail { history: undo.History<Stage>, latest: Stage }

// Each tab can have its own chapter open.
var chapter = saves.saved.last_opened
var trails = Map<Chapter, Trail>()

pub live game = saves.saved.game(@chapter)
pub live won_chapters = saves.saved.won

// If another tab has changed the chapter since, Undo would erase its work.
live trail = if @trails.get(@chapter) is some(own) and own.latest.game == @game {
  own
} else {
  Trail {
    history: undo.History<Stage>.new(max_steps: 200),
    latest: Stage { game: @game, milestone: none },
  }
}

pub live milestone = @trail.latest.milestone
pub live can_undo = @trail.history.can_undo()
pub live can_redo = @trail.history.can_redo()
pub live can_start_over = @game != Game(@chapter)

var chosen_tool = Tool.home
var chosen_newcomer: Household? = none

// The square that's been tapped. Its move is previewed, and waits for the caption's button.
pub var chosen_spot: Spot? = none

pub live waiting = @game.waiting()

// Once the chosen household has moved in, the first in the line is up next.
pub live newcomer = @waiting.first_where(it => it == @chosen_newcomer) else @waiting.first()

// The pieces that a chapter has no supply of aren't offered.
pub live tools: List<Tool> = [Tool.home]
  + Piece.all.filter(piece => piece.supply(@game.chapter) != 0).map(piece => Tool.build(piece))
  + [Tool.take_back]

pub live tool = if @tools.has(@chosen_tool) { @chosen_tool } else { Tool.home }

pub fn open(chapter: Chapter) {
  if chapter == @chapter { return }
  @chapter = chapter
  saves.change(it => it.last_opened = chapter)
  (@chosen_tool, @chosen_newcomer, @chosen_spot) = (:home, none, none)
  messages.clear()
}

pub fn choose_tool(tool: Tool) {
  @chosen_tool = tool
  messages.clear()
}

pub fn choose_newcomer(household: Household) {
  choose_tool(:home)
  @chosen_newcomer = household
}

pub fn choose_spot(spot: Spot?) { @chosen_spot = spot }

// The move that a tool makes on a square. It's none if there's nobody left to house.
pub fn move_for(tool: Tool, newcomer: Household?, spot: Spot) -> Move? {
  match tool {
    :home => :settle(try newcomer, spot)
    :build(piece) => :build(piece, spot)
    :take_back => :take_back(spot)
  }
}

pub fn use_tool(spot: Spot) {
  @chosen_spot = none
  if @game.is_over() { return refuse(:season_over) }
  move = move_for(@tool, @newcomer, spot) else return refuse(:not_waiting)
  after = @game.after(move) catch refusal { return refuse(refusal) }
  report = reports.describe_move(@game.place, after.place, move, :will)
  tell(step_to(after, none), :report(report))
}

// Returns whether the choice was made.
pub fn choose_host(guest: Spot) -> Bool {
  move = Move.choose_host(guest)
  after = @game.after(move) catch refusal {
    messages.show(:refused_choice(reports.describe_refusal(@game, refusal), guest))
    return false
  }

  @chosen_spot = none
  choice = Milestone.choice_of_host(reports.describe_move(@game.place, after.place, move, :will))
  if not step_to(after, choice) {
    messages.show(:refused_choice(reports.changed_elsewhere, guest))
    return false
  }

  messages.show(:milestone(choice))
  true
}

pub fn start_over() {
  tell(step_to(Game(@chapter), :start_over), :milestone(:start_over))
  (@chosen_tool, @chosen_newcomer, @chosen_spot) = (:home, none, none)
}

// A day isn't a step to undo, or watching for a while would bury the player's moves.
pub fn next_day() {
  var tomorrow = copy @trail.latest
  tomorrow.game.next_day()
  tell(keep(tomorrow, copy @trail.history), :report(reports.describe_day(tomorrow.game.place)))
}

// In a season it is one, and only the player ends it.
pub fn end_day() {
  @chosen_spot = none
  if @game.is_over() { return refuse(:season_over) }
  var tomorrow = copy @game
  tomorrow.next_day()
  morning = Milestone.end_day(reports.describe_morning(@game, tomorrow))
  tell(step_to(tomorrow, morning), :milestone(morning))
}

pub fn undo_move() {
  @chosen_spot = none
  var earlier = copy @trail.latest, steps = copy @trail.history
  if steps.undo(edit earlier) { tell(keep(earlier, steps), none) }
}

// Returns what it has had to say, if anything.
pub fn redo_move() -> Message? {
  @chosen_spot = none
  var later = copy @trail.latest, steps = copy @trail.history
  if not steps.redo(edit later) { return none }
  tell(keep(later, steps), later.milestone.map(it => Message.milestone(it)))
  messages.latest
}

fn step_to(next: Game, milestone: Milestone?) -> Bool {
  var steps = copy @trail.history
  steps.record(@trail.latest)
  keep(Stage { game: next, milestone }, steps)
}

// A tab that was frozen may have missed a save. It then takes up the newer game, and returns false.
fn keep(next: Stage, take steps: undo.History<Stage>) -> Bool {
  seen = copy @game
  if not saves.change(it => it.keep(seen, next.game)) { return false }
  @trails[@chapter] = Trail { history: steps, latest: next }
  true
}

fn tell(is_kept: Bool, message: Message?) {
  if is_kept { return messages.show(message) }

  // A chosen square's preview would hide this.
  @chosen_spot = none
  messages.show(:refusal(reports.changed_elsewhere))
}

fn refuse(refusal: Refusal) {
  messages.show(:refusal(reports.describe_refusal(@game, refusal)))
}
