// The run that's under review, and all that follows from it.
import ./rules/gaps
import ./rules/legs { Leg, legs_of }
import ./rules/line { Train, Zone }
import ./rules/restriction { restricted }
import ./rules/review { Review }
import ./rules/route { Route }
import ./rules/samples { Sample }
import ./rules/timetable { Timetable }
import ./rules/timing { first_departure }
import ./rules/trace { Trace }
import ./school/moor_line { moor_line, school_train, usual_timetable }
import ./school/runs { Run, instructor_index, sample_runs }

pub var runs = sample_runs()
pub var run_index = 0
pub var train = school_train
pub var timetable = usual_timetable
pub var restriction: Zone? = none
pub var shows_instructor = false

live line = restricted(moor_line, @restriction)

pub live run = @runs[@run_index]
pub live route = Route(@line, @train)
pub live trace = Trace(@run.samples)
pub live review = Review(@route, @trace)
pub live instructor_trace = Trace(@runs[instructor_index].samples)

pub live untrusted_gap = gaps.untrusted_gap(@run.samples)
pub live start = first_departure(moor_line, @trace.stands)

pub live legs: List<Leg> = if @start is some(start) {
  legs_of(moor_line, @timetable, start, @trace, @review)
} else {
  []
}

pub fn set_train(next: Train) { @train = next }

pub fn set_timetable(next: Timetable) { @timetable = next }

pub fn set_restriction(next: Zone?) { @restriction = next }

pub fn show_instructor(is_shown: Bool) { @shows_instructor = is_shown }

pub fn choose_run(index: Int) { @run_index = index }

pub fn mark_saved() { @runs[@run_index].is_only_copy = false }

// Returns the new run's index. If its name is taken, it gets a number too.
pub fn add_run(
  name: Str,
  samples: [Sample],
  original: Text? = none,
  is_only_copy: Bool = false,
) -> Int {
  var free_name: Text = name, number = 1
  while @runs.any(other => other.name == free_name) {
    number += 1
    free_name = "{name} ({number})"
  }

  @runs.push(Run { name: free_name, samples, original, is_only_copy })
  @runs.size - 1
}
