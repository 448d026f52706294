// What a simulator's log holds: a sample of the train for each of its rows.
import ./units { Position, Speed }

// The combined power and brake handle. Power is positive, the brake is negative, and 0 coasts.
pub type Notch = Int where -full_notch <= it <= full_notch
pub const full_notch = 4

// Milliseconds on the simulator's clock, which runs for a day at most.
pub type Time = Int where 0 <= it <= 86_400_000

pub data Sample { time: Time, at: Position, speed: Speed, notch: Notch }
