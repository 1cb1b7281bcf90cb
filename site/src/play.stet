// The game that's being played, and the tool that's in the player's hand.
import ./reports
import ./rules/chapters { Chapter }
import ./rules/game { Game, Move, Piece, Refusal }
import ./rules/grid { Spot }
import ./rules/household { Household }

pub type Tool = home | build(Piece) | take_back
pub data News { text: Text, is_refusal: Bool = false }

pub var game = Game(:first_pot)
pub var news: News? = none

var chosen_tool = Tool.home
var chosen_newcomer: Household? = none

pub live waiting = @game.waiting()

// Once the chosen household has moved in, the first in the line is up next.
pub live newcomer = @waiting.first_where(it => it == @chosen_newcomer) else @waiting.first()

// The pieces that a chapter has no supply of aren't offered.
pub live tools: List<Tool> = [Tool.home]
  + Piece.all.filter(piece => piece.supply(@game.chapter) != 0).map(piece => Tool.build(piece))
  + [Tool.take_back]

pub live tool = if @tools.has(@chosen_tool) { @chosen_tool } else { Tool.home }

pub fn open(chapter: Chapter) {
  @game = Game(chapter)
  (@chosen_tool, @chosen_newcomer, @news) = (:home, none, none)
}

pub fn choose_tool(tool: Tool) { (@chosen_tool, @news) = (tool, none) }

pub fn choose_newcomer(household: Household) {
  choose_tool(:home)
  @chosen_newcomer = household
}

// The move that a tool makes on a square. It's none if there's nobody left to house.
pub fn move_for(tool: Tool, newcomer: Household?, spot: Spot) -> Move? {
  match tool {
    :home => :settle(try newcomer, spot)
    :build(piece) => :build(piece, spot)
    :take_back => :take_back(spot)
  }
}

pub fn use_tool(spot: Spot) {
  move = move_for(@tool, @newcomer, spot) else return refuse(:not_waiting)
  after = @game.after(move) catch refusal { return refuse(refusal) }
  @news = News { text: reports.describe_move(@game.place, after.place, move, :will) }
  @game = after
}

pub fn tell_about(spot: Spot) {
  @news = News { text: reports.describe_square(@game.place, spot) }
}

pub fn clear_news() { @news = none }

fn refuse(refusal: Refusal) {
  @news = News { text: reports.describe_refusal(@game, refusal), is_refusal: true }
}
