// The rules work in whole numbers, one meter at a time, so that "exactly at the limit" is never
// mistaken for speeding by a rounding error.

// Meters from the start of the line. A train's position is that of its front.
pub type Position = Int where 0 <= it <= 100_000

// Hundredths of a km/h.
pub type Speed = Int where 0 <= it <= top_speed
pub const top_speed = 30_000
pub const one_kmh = 100

// A speed squared. Braking at a steady rate takes the same amount off it in every meter, so curves
// and gradients can simply be added up.
pub fn energy_of(speed: Speed) -> Int { speed * speed }

// What an acceleration of 1 m/s² adds to the energy in one meter. That's 2 × 360², since 1 m/s is
// a Speed of 360.
pub const energy_per_acceleration = 259_200

// The milliseconds that it takes to go this far at a steady speed.
pub fn time_to_cover(meters: Int, speed: Speed) -> Int {
  require speed > 0

  meters * 360_000 / speed
}
