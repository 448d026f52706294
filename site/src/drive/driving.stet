// A run that the person is driving themselves.
import router
import ../debrief
import ../rules/calls { calls_so_far }
import ../rules/ceiling { ceiling_of }
import ../rules/samples { full_notch }
import ../rules/stands { stands_in }
import ../rules/timing { clock_so_far, due_out_at }
import ../school/moor_line { moor_line }
import ../school/simulator { Simulator, tick }
import ../session

// The train only moves while the cab is open, so closing it is a pause.
pub var is_open = false
pub var train = Simulator(moor_line.origin.mark)
pub var pace = 3

pub live log = @train.log_so_far()
live stands = stands_in(@log)
pub live calls = calls_so_far(moor_line, @stands, @train.at())
pub live ceiling = ceiling_of(session.route, @calls)

// The index of the stop that the train has to make next.
pub live next_stop =
  @calls.find_where(call => @train.at() <= min(call.station.mark, call.binds_until))

pub live has_moved = @train.at() > moor_line.origin.mark

// These two are on the timetable's clock. The train is only due out while it stands at a stop.
pub live clock = clock_so_far(moor_line, session.timetable, @stands, @train.time)
pub live due_out = due_out_at(moor_line, session.timetable, @train.sample())

// The clock waits while the train stands, so that nobody has to hurry away from a platform. But it
// first runs on until the train is due out, so that nobody has to leave early either.
live is_clock_running =
  @is_open and (not @train.is_standing(session.route) or (@due_out is some(time) and @clock < time))

pub fn open() { @is_open = true }

pub fn close() { @is_open = false }

pub fn set_pace(times_real: Int) { @pace = times_real }

pub fn set_handle(notch: Int) { @train.set_notch(notch.clamp(-full_notch, full_notch)) }

pub fn start_over() { @train = Simulator(moor_line.origin.mark) }

pub fn finish() {
  debrief.choose_run(session.add_run("Your run", @log, is_only_copy: true))
  start_over()
  close()
}

task ask_before_losing {
  run while @has_moved or session.runs.any(run => run.is_only_copy)

  await router.ask_before_leaving("Your driving hasn't been saved. Leave anyway?")
}

task advance {
  run while @is_clock_running

  var last_frame = await Window.next_frame(), owed = 0.0
  loop {
    now = await Window.next_frame()

    // A hidden tab gets no frames, so a long gap counts as a short one.
    owed += min(now - last_frame, 250.0) * F64(@pace)
    last_frame = now
    while owed >= F64(tick) and @is_clock_running {
      owed -= F64(tick)
      was_moving = @train.speed() > 0
      @train.advance(session.route)
      if @train.is_at_buffers(session.route) { return finish() }

      // The frame ends as the train stops, so that the clock is seen at its arrival.
      if was_moving and @train.speed() == 0 { owed = 0.0 }
    }
  }
}
