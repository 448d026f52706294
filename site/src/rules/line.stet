// A railway line and the train that runs on it.
import ./units { Position, Speed }

// A speed limit's board stands at `from`, and the next board at `to`.
pub data Zone { from: Position, to: Position, limit: Speed } where from < to

// Millimeters of height gained in each meter, so a fall is negative.
pub type Grade = Int where -40 <= it <= 40
pub data Slope { from: Position, to: Position, grade: Grade } where from < to

// The train's front should stop at `mark`.
pub data Station { name: Text, mark: Position }

// The train starts at `origin`, and calls at each of the `stops`. Track that no slope covers is
// level.
pub data Line {
  name: Text,
  length: Position,
  zones: List<Zone>,
  slopes: List<Slope>,
  origin: Station,
  stops: List<Station>,
} where not stops.is_empty()

// The station that's this many stops down the line, which for 0 is the origin.
pub fn Line.station(self, stops_made: Size) -> read Station {
  if stops_made == 0 { @origin } else { @stops[stops_made - 1] }
}

pub type TrainLength = Int where 20 <= it <= 300

// The deceleration of a full brake on level track, in mm/s². Even the weakest holds a train on the
// steepest Grade.
pub type BrakeRate = Int where 400 <= it <= 1200

pub data Train { length: TrainLength, brake: BrakeRate }

// The grade of the meter that begins at `at`.
pub fn Line.grade_at(self, at: Int) -> Grade {
  claim (any slope in @slopes { slope.from <= at < slope.to and result == slope.grade })
    or (result == 0 and every slope in @slopes { at < slope.from or at >= slope.to })

  @slopes.first_where(slope => slope.from <= at < slope.to)?.grade else 0
}
