// The layers of the speed plot.
import ../rules/coasting { Coast }
import ../rules/line { Line }
import ../rules/route { Route }
import ../rules/speeding { Spell }
import ../rules/stretches { Stretch, stretches_of }
import ../rules/trace { Trace }
import ../rules/units { Speed }
import ../wording
import ./frame { Frame }
import ./paths

pub view Grid(frame: Frame) {
  <g class="grid">
    for speed in frame.speed_ticks() {
      <line x1={frame.left} x2={frame.right} y1={frame.y(speed)} y2={frame.y(speed)}/>
      <text class="speed-tick" x={frame.left - 8.0} y={frame.y(speed)}>{wording.board(speed)}</text>
    }
    <text class="unit" x={frame.left - 4.0} y={frame.top - 14.0}>"km/h"</text>
    for at in frame.distance_ticks() {
      <line x1={frame.x(at)} x2={frame.x(at)} y1={frame.bottom} y2={frame.bottom + 4.0}/>
      <text class="distance-tick" x={frame.x(at)} y={frame.bottom + 14.0}>
        "{F64(at) / 1000.0} km"
      </text>
    }
  </g>
}

pub view Ceiling(frame: Frame, line: Line, ceiling: [Speed]) {
  <path class="permitted" d={paths.band(frame, 0, line.length, at => ceiling[at], _ => 0)}/>
  <path class="posted" d={paths.posted_limits(frame, line.zones)}/>
  <path class="ceiling" d={paths.curve(frame, 0, line.length, at => ceiling[at])}/>
}

// A board stands above the plot where each limit begins.
pub view Boards(frame: Frame, line: Line) {
  is_crowded = line.zones.any(zone => frame.x(zone.to) - frame.x(zone.from) < 22.0)

  for index, zone in line.zones key zone.from {
    if zone.to <= frame.first() or zone.from > frame.last() { continue }

    // The limit that's in force at the left edge keeps its board there, until the next needs room.
    x = max(frame.x(zone.from), frame.left + 12.0)
    if frame.x(zone.to) - x < 24.0 and frame.x(zone.from) < x { continue }

    // Where boards would overlap, the lower limits are the ones to keep.
    if is_crowded and index > 0 and zone.limit > line.zones[index - 1].limit { continue }
    <g
      class="board"
      class.behind={not frame.shows(zone.from)}
      transform="translate({x} {frame.top - 15.0})"
    >
      <circle r="11"/>
      <text>{wording.board(zone.limit)}</text>
    </g>
  }
}

// The run's line takes its color from the handle.
pub view Run(frame: Frame, trace: Trace) {
  live power = stretches_in_mode(trace, 1)
  live coast = stretches_in_mode(trace, 0)
  live brake = stretches_in_mode(trace, -1)

  <path class="run power" d={run_along(frame, trace, @power)}/>
  <path class="run coast" d={run_along(frame, trace, @coast)}/>
  <path class="run brake" d={run_along(frame, trace, @brake)}/>
}

pub view OtherRun(frame: Frame, trace: Trace) {
  <path
    class="other-run"
    d={paths.curve(frame, trace.first, trace.last(), at => trace.points[at].speed)}
  />
}

fn stretches_in_mode(trace: Trace, sign: Int) -> List<Stretch> {
  stretches_of(trace.points.map(point => Int(point.notch).sign() == sign))
}

fn run_along(frame: Frame, trace: Trace, stretches: [Stretch]) -> Text {
  stretches
    .map(
      it => paths.curve(
        frame,
        max(it.start, trace.first),
        min(it.end, trace.last()),
        at => trace.points[at].speed,
      )
    )
    .join("")
}

pub view Spells(frame: Frame, trace: Trace, ceiling: [Speed], spells: [Spell]) {
  for spell in spells key spell.stretch.start {
    (start, end) = (spell.stretch.start, spell.end(trace))
    if end < frame.first() or start > frame.last() { continue }
    <rect
      class="spell"
      x={frame.x(start)}
      y={frame.top}
      width={max(frame.x(end) - frame.x(start), 1.5)}
      height={frame.height()}
    />
    <path
      class="excess"
      d={paths.band(
        frame,
        start,
        spell.stretch.end - 1,
        at => trace.points[at].speed,
        at => ceiling[at],
      )}
    />
  }
}

// The run as it would have been with the power shut off sooner.
pub view Coasts(frame: Frame, trace: Trace, coasts: [Coast]) {
  for i, coast in coasts key i {
    (from, to) = (coast.from, coast.from + coast.speeds.size - 1)
    <path
      class="given-up"
      d={paths.band(frame, from, to, at => trace.points[at].speed, at => coast.speeds[at - from])}
    />
    <path class="ghost-run" d={paths.curve(frame, from, to, at => coast.speeds[at - from])}/>
  }
}
