// The school's invented line. It climbs from the harbor to a summit, and falls steeply to Dunmere.
import ../rules/line { Grade, Line, Slope, Station, Train, Zone }
import ../rules/timetable { Timetable }
import ../rules/units { Position, one_kmh }

pub const school_train = Train { length: 160, brake: 700 }

// Each platform ends just past its station's mark, and holds the longest train.
pub const platform_before_mark = 300
pub const platform_after_mark = 15

pub const moor_line = Line {
  name: "Cray Moor line",
  length: 14_000,
  zones: [
    zone(0, 700, 40),
    zone(700, 2400, 90),
    zone(2400, 2900, 60),
    zone(2900, 5600, 100),
    zone(5600, 6100, 50),
    zone(6100, 8900, 100),
    zone(8900, 11_400, 120),
    zone(11_400, 12_100, 70),
    zone(12_100, 13_400, 90),
    zone(13_400, 14_000, 40),
  ],
  slopes: [
    slope(800, 2200, 5),
    slope(3000, 3800, -6),
    slope(4500, 5500, 12),
    slope(6200, 8100, 18),
    slope(8700, 10_000, -8),
    slope(10_000, 12_000, -22),
    slope(12_400, 13_200, 4),
  ],
  origin: Station { name: "Aldermouth", mark: 320 },
  stops: [
    Station { name: "Birch Hollow", mark: 4300 },
    Station { name: "Cray Summit", mark: 8500 },
    Station { name: "Dunmere", mark: 13_900 },
  ],
}

// Birch Hollow at 4:20 and 4:40, Cray Summit at 9:00 and 9:20, and Dunmere at 14:40.
pub const usual_timetable = Timetable([0, 260_000, 280_000, 540_000, 560_000, 880_000])

fn zone(from: Position, to: Position, kmh: Int) -> Zone { Zone { from, to, limit: kmh * one_kmh } }

fn slope(from: Position, to: Position, grade: Grade) -> Slope { Slope { from, to, grade } }
