// A train that obeys its handle, and keeps a log as the school's simulator does.
import ../rules/route { Route, drag }
import ../rules/samples { Notch, Sample, Time, full_notch }
import ../rules/units { Position, Speed, energy_of, energy_per_acceleration }

// In milliseconds.
pub const tick = 100
const log_interval = 1000

// The motors give this many m/s² from a stand, and this many watts for each kilogram once under
// way.
const starting_pull = 0.85
const power = 11.0

// It keeps meters and meters a second, and rounds them only for the log.
pub type Simulator {
  pub readonly time: Time = 0,
  pub readonly meters: F64,
  pub readonly velocity: F64 = 0.0,
  pub readonly notch: Notch = 0,
  pub readonly log: List<Sample> = [],
}

pub fn Simulator.new(start: Position) -> Simulator {
  var simulator = Simulator { meters: F64(start) }
  simulator.record()
  simulator
}

pub fn Simulator.at(self) -> Position { @meters.round().to_int_clamped() }

// To a tenth of a km/h, or a hundredth at a crawl, where tenths wouldn't add up to the distance.
// It's only 0 if the train is really standing still.
pub fn Simulator.speed(self) -> Speed {
  if @velocity == 0.0 { return 0 }
  if @velocity * 3.6 < 1.0 { return max((@velocity * 360.0).round().to_int_clamped(), 1) }
  (@velocity * 36.0).round().to_int_clamped() * 10
}

pub fn Simulator.set_notch(edit self, notch: Notch) {
  if notch == @notch { return }
  @notch = notch
  @record()
}

// Moves on by one tick. The train never rolls back, and goes no further than the buffers.
pub fn Simulator.advance(edit self, route: Route) {
  seconds = F64(tick) / 1000.0
  before = @velocity
  after = max(before + (@handle_effort(route) - @resistance(route)) * seconds, 0.0)
  has_stopped = before > 0.0 and after == 0.0

  // The last tick takes off less speed than the others, so the log has both of its ends.
  if has_stopped { @record() }
  @velocity = after
  @meters = min(@meters + (before + after) / 2.0 * seconds, F64(route.line.length))
  @time += tick
  if @time % log_interval == 0 or has_stopped or @is_at_buffers(route) { @record() }
}

// Whether it's standing, and will stay so until the handle is moved.
pub fn Simulator.is_standing(self, route: Route) -> Bool {
  @velocity == 0.0 and @handle_effort(route) <= @resistance(route)
}

// The log, brought up to this moment.
pub fn Simulator.log_so_far(self) -> List<Sample> {
  @log.filter(sample => sample.time < @time) + [@sample()]
}

pub fn Simulator.is_at_buffers(self, route: Route) -> Bool { @meters >= F64(route.line.length) }

// The m/s² that the gradient and the drag take off.
pub fn Simulator.resistance(self, route: Route) -> F64 {
  F64(route.climb(@at()) + drag(energy_of(@speed()))) / F64(energy_per_acceleration)
}

// The m/s² that the handle's top notch of power would give.
pub fn Simulator.full_power(self) -> F64 { min(starting_pull, power / max(@velocity, 1.0)) }

fn Simulator.handle_effort(self, route: Route) -> F64 {
  most = if @notch > 0 { @full_power() } else { F64(route.train.brake) / 1000.0 }
  most * F64(@notch) / F64(full_notch)
}

// The log has one sample for any moment, so a handle that's moved twice in a tick is logged once.
fn Simulator.record(edit self) {
  if @log.last()?.time == @time { _ = @log.pop() }
  @log.push(@sample())
}

pub fn Simulator.sample(self) -> Sample {
  Sample { time: @time, at: @at(), speed: @speed(), notch: @notch }
}
