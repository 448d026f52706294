// The temporary restriction, as a chart marks it. With none set, these views draw nothing.
import ../session
import ../wording
import ./frame { Frame }
import ./track { Side }

// Its board has a row above the line's own, so that neither ever hides the other.
const row_height = 24.0

// The pixels that a chart has to leave for that row.
pub fn headroom() -> F64 {
  if session.restriction is none { 0.0 } else { row_height }
}

fn row_y(frame: Frame) -> F64 { frame.top - 15.0 - row_height }

// The stretch is shaded on the plot, and taped off in the board's row.
pub view Stretch(frame: Frame) {
  restriction = session.restriction else return
  (left, right) = (frame.x(restriction.from), frame.x(restriction.to))

  <rect
    class="restriction-stretch"
    x={left}
    y={row_y(frame)}
    width={max(right - left, 1.5)}
    height={frame.bottom - row_y(frame)}
  />
  <Tape outline="M{left},{row_y(frame)} H{right}"/>
}

pub view Rails(side: Side) {
  restriction = session.restriction else return

  <Tape outline={side.along(session.route, restriction.from, restriction.to)}/>
}

view Tape(outline: Str) {
  <g class="restriction-tape"><path d={outline}/><path d={outline}/></g>
}

// Like the line's own boards, it waits at the left edge for as long as any of its stretch shows.
pub view Board(frame: Frame) {
  restriction = session.restriction else return

  if restriction.to <= frame.first() or restriction.from > frame.last() { return }

  <g
    class="restriction-board"
    class.behind={not frame.shows(restriction.from)}
    transform="translate({frame.x(restriction.from).clamp(frame.left, frame.right)} {row_y(frame)})"
  >
    <rect x="-12" y="-10" width="24" height="20" rx="2"/>
    <text>{wording.board(restriction.limit)}</text>
  </g>
}
