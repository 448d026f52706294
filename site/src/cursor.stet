// Where the train stands on the chart.
import ./rules/units { Position }
import ./session

var placed = 0

// The pointer borrows the train while it's over the chart, and gives it back when it leaves.
var hovered: Int? = none

pub live front: Position = (@hovered else @placed).clamp(session.trace.first, session.trace.last())
pub live point = session.trace.points[@front]

pub fn place(at: Int) {
  @placed = at
  @hovered = none
}

pub fn hover(at: Int?) { @hovered = at }
