// The tool that's in the player's hand, and the household that's next to be housed.
import ./play
import ./rules/game { Move, Piece }
import ./rules/grid { Spot }
import ./rules/household { Household }

pub type Tool = home | build(Piece) | take_back

var chosen_tool = Tool.home
var chosen_newcomer: Household? = none

// Once the chosen household has moved in, the first in the line is up next.
pub live newcomer = play.waiting.first_where(it => it == @chosen_newcomer) else play.waiting.first()

// The pieces that a chapter has no supply of aren't offered.
pub live tools: List<Tool> = [Tool.home]
  + Piece.all.filter(piece => piece.supply(play.game.chapter) != 0).map(piece => Tool.build(piece))
  + [Tool.take_back]

pub live tool = if @tools.has(@chosen_tool) { @chosen_tool } else { Tool.home }

// The move that a tool makes on a square. It's none if there's nobody left to house.
pub fn move_for(tool: Tool, newcomer: Household?, spot: Spot) -> Move? {
  match tool {
    :home => :settle(try newcomer, spot)
    :build(piece) => :build(piece, spot)
    :take_back => :take_back(spot)
  }
}

pub fn choose(tool: Tool) { @chosen_tool = tool }

pub fn choose_newcomer(household: Household) {
  (@chosen_tool, @chosen_newcomer) = (:home, household)
}

pub fn reset() { (@chosen_tool, @chosen_newcomer) = (:home, none) }
