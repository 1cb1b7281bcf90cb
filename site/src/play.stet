// The game that's being played, and the tool that's in the player's hand.
import extra/undo
import ./reports
import ./rules/chapters { Chapter }
import ./rules/game { Game, Move, Piece, Refusal }
import ./rules/grid { Spot }
import ./rules/household { Household }
import ./saves

pub type Tool = home | build(Piece) | take_back

// A refused choice of host has that guest's home, and is told beside the circles' cards too.
pub data News { text: Text, is_refusal: Bool = false, refused_guest: Spot? = none }

// How a Redo went. Only a quiet one has nothing for the caption to say.
pub type Redone = quietly | with_news | started_over

// A game, and what Redo says on coming back to it. An End day, a Start over or a choice of host
// mustn't pass without a word, and the game alone doesn't show which of them led to it.
data Stage { game: Game, retold: Text? }

// The moves that this tab has made in a chapter, and the game as it left it.
data Trail { history: undo.History<Stage>, latest: Stage }

const started_over = "The chapter starts over. Until you reload, Undo will bring back what you had."

// Each tab can have its own chapter open.
var chapter = saves.saved.last_opened
var trails = Map<Chapter, Trail>()

pub live game = saves.saved.game(@chapter)
pub live won_chapters = saves.saved.won

// If another tab has changed the chapter since, Undo would erase its work.
live trail = if @trails.get(@chapter) is some(own) and own.latest.game == @game {
  own
} else {
  Trail {
    history: undo.History<Stage>.new(max_steps: 200),
    latest: Stage { game: @game, retold: none },
  }
}

pub live can_undo = @trail.history.can_undo()
pub live can_redo = @trail.history.can_redo()
pub live can_start_over = @game != Game(@chapter)

pub var news: News? = none

var chosen_tool = Tool.home
var chosen_newcomer: Household? = none

// The square that's been tapped. Its move is previewed, and waits for the caption's button.
pub var chosen_spot: Spot? = none

pub live waiting = @game.waiting()

// Once the chosen household has moved in, the first in the line is up next.
pub live newcomer = @waiting.first_where(it => it == @chosen_newcomer) else @waiting.first()

// The pieces that a chapter has no supply of aren't offered.
pub live tools: List<Tool> = [Tool.home]
  + Piece.all.filter(piece => piece.supply(@game.chapter) != 0).map(piece => Tool.build(piece))
  + [Tool.take_back]

pub live tool = if @tools.has(@chosen_tool) { @chosen_tool } else { Tool.home }

pub fn open(chapter: Chapter) {
  if chapter == @chapter { return }
  @chapter = chapter
  saves.change(it => it.last_opened = chapter)
  (@chosen_tool, @chosen_newcomer, @chosen_spot, @news) = (:home, none, none, none)
}

pub fn choose_tool(tool: Tool) { (@chosen_tool, @news) = (tool, none) }

pub fn choose_newcomer(household: Household) {
  choose_tool(:home)
  @chosen_newcomer = household
}

pub fn choose_spot(spot: Spot?) { @chosen_spot = spot }

// The move that a tool makes on a square. It's none if there's nobody left to house.
pub fn move_for(tool: Tool, newcomer: Household?, spot: Spot) -> Move? {
  match tool {
    :home => :settle(try newcomer, spot)
    :build(piece) => :build(piece, spot)
    :take_back => :take_back(spot)
  }
}

pub fn use_tool(spot: Spot) {
  @chosen_spot = none
  if @game.is_over() { return refuse(:season_over) }
  make(move_for(@tool, @newcomer, spot) else return refuse(:not_waiting))
}

// Returns whether the choice was made.
pub fn choose_host(spot: Spot) -> Bool {
  make(:choose_host(spot))
  if edit @news is some(told) and told.is_refusal {
    told.refused_guest = spot
    return false
  }

  @chosen_spot = none
  true
}

fn make(move: Move) {
  after = @game.after(move) catch refusal { return refuse(refusal) }
  report = reports.describe_move(@game.place, after.place, move, :will)
  step_to(after, report, is_retold: move is :choose_host(_))
}

pub fn start_over() {
  step_to(Game(@chapter), started_over, is_retold: true)
  (@chosen_tool, @chosen_newcomer, @chosen_spot) = (:home, none, none)
}

// A day isn't a step to undo, or watching for a while would bury the player's moves.
pub fn next_day() {
  var tomorrow = copy @trail.latest
  tomorrow.game.next_day()
  keep(tomorrow, copy @trail.history, reports.describe_day(tomorrow.game.place))
}

// In a season it is one, and only the player ends it.
pub fn end_day() {
  @chosen_spot = none
  if @game.is_over() { return refuse(:season_over) }
  var tomorrow = copy @game
  tomorrow.next_day()
  step_to(tomorrow, reports.describe_morning(@game, tomorrow), is_retold: true)
}

pub fn undo_move() {
  @chosen_spot = none
  var earlier = copy @trail.latest, steps = copy @trail.history
  if steps.undo(edit earlier) { keep(earlier, steps, none) }
}

pub fn redo_move() -> Redone {
  @chosen_spot = none
  var later = copy @trail.latest, steps = copy @trail.history
  if not steps.redo(edit later) { return :quietly }
  keep(later, steps, later.retold)
  told = @news else return :quietly
  if told.text == started_over { :started_over } else { :with_news }
}

fn step_to(next: Game, report: Str, is_retold: Bool) {
  var steps = copy @trail.history
  steps.record(@trail.latest)
  keep(Stage { game: next, retold: if is_retold { report } else { none } }, steps, report)
}

// A tab that was frozen may have missed a save. It then takes up the newer game instead.
fn keep(next: Stage, take steps: undo.History<Stage>, report: Str?) {
  seen = copy @game
  if saves.change(it => it.keep(seen, next.game)) {
    @trails[@chapter] = Trail { history: steps, latest: next }
    @news = report.map(text => News { text })
  } else {
    // A chosen square's preview would hide this.
    @chosen_spot = none
    @news = News {
      text: "This chapter has changed in another tab. Have a look, and try again.",
      is_refusal: true,
    }
  }
}

// A step's words stay for as long as the chapter is as that step left it.
pub fn catch_up() {
  if @news?.text != @trail.latest.retold { clear_news() }
}

pub fn tell_about(spot: Spot) {
  @news = News { text: reports.describe_square(@game.place, spot) }
}

pub fn clear_news() { @news = none }

fn refuse(refusal: Refusal) {
  @news = News { text: reports.describe_refusal(@game, refusal), is_refusal: true }
}
