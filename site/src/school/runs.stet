// The sample runs that come with the page. Each driver's faults are written into their script.
import ../rules/route { Route }
import ../rules/samples { Sample }
import ./driver { Order, drive }
import ./moor_line { moor_line, school_train }

// A run that was opened has its file's text. One that was driven here has no other copy until its
// log is saved.
pub data Run {
  name: Text,
  samples: List<Sample>,
  original: Text? = none,
  is_only_copy: Bool = false,
}

pub const instructor_index = 2

pub fn sample_runs() -> List<Run> {
  route = Route(moor_line, school_train)
  [
    Run { name: "Priya, in a hurry", samples: drive(route, hasty) },
    Run { name: "Tom, first solo", samples: drive(route, timid) },
    Run { name: "Instructor's run", samples: drive(route, expert) },
  ]
}

// She opens up at the boards, forgets the fall to the 70, and overruns at Cray Summit.
const hasty: List<Order> = [
  :run(39, 715), :run(89, 2030), :slow(59, 3), :run(59, 3070), :run(99, 3600), :stop(4299),
  :wait(30), :run(99, 5290), :slow(49, 4), :run(49, 6170), :run(99, 8055), :stop(8500), :wait(30),
  :run(118, 9800), :coast(10_080), :slow(108, 3), :coast(10_850), :slow(60, 4), :coast(11_820),
  :slow(62, 3), :coast(12_270), :run(89, 13_020), :slow(39, 3), :run(39, 13_806), :stop(13_898),
  :wait(3),
]

// He keeps every limit, but brakes far too soon and has to draw up to the mark at Birch Hollow.
const timid: List<Order> = [
  :run(36, 930), :run(82, 1640), :slow(54, 2), :run(55, 3130), :run(85, 3480), :stop(4255),
  :wait(6), :run(10, 4282), :stop(4298), :wait(30), :run(75, 4950), :slow(44, 2), :run(45, 6330),
  :run(88, 7650), :stop(8491), :wait(35), :run(95, 9900), :slow(56, 3), :coast(10_950),
  :slow(52, 3), :coast(11_550), :slow(52, 3), :coast(12_330), :run(76, 12_750), :slow(34, 2),
  :run(35, 13_730), :stop(13_894), :wait(3),
]

const expert: List<Order> = [
  :run(39, 865), :run(88, 1550), :coast(2080), :slow(59, 2), :run(59, 3065), :run(90, 3400),
  :coast(3700), :stop(4300), :wait(30), :run(80, 4950), :coast(5380), :slow(49, 2), :run(49, 6265),
  :run(98, 7450), :coast(8060), :stop(8500), :wait(30), :run(105, 9350), :coast(10_420),
  :slow(60, 3), :coast(11_620), :slow(55, 2), :coast(12_265), :run(82, 12_480),
  :coast(13_020), :slow(39, 3), :coast(13_770), :stop(13_900), :wait(3),
]
