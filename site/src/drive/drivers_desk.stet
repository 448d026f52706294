// The dialog in which a person drives the line.
import icons { Icon }
import widgets/dialog
import ../dial { Dial }
import ../rules/samples { full_notch }
import ../rules/timing { nearest_second }
import ../session
import ../wording
import ./driving
import ./view_ahead { ViewAhead }

pub view DriveButton() {
  <button class="drive" on.click={driving.open()}>
    <Icon name={icons.gauge}/>
    if driving.has_moved { "Resume driving" } else { "Drive it yourself" }
  </button>
  if driving.is_open { <Desk/> }
}

fn press_key(event: KeyEvent) {
  match event.key {
    "ArrowUp" => driving.set_handle(driving.train.notch + 1)
    "ArrowDown" => driving.set_handle(driving.train.notch - 1)
    else => return
  }

  event.prevent_default()
}

fn guidance() -> Text {
  if not driving.has_moved {
    return "Move the handle, or press ↑ and ↓. Keep under the amber line."
  }

  at = driving.train.at()
  here = driving.calls.first_where(call => call.stand?.at == at and driving.train.speed() == 0)
  if here is some(call) and not call.is_short() {
    return "Stopped at {call.station.name}, {wording.from_mark(at - call.station.mark)}"
  }

  next = driving.calls[driving.next_stop else return "Stop! The buffers are just ahead."]
  advice = if here is none { "" } else { ". You've stopped short, so draw up." }
  "Next stop {next.station.name}, in {wording.meters(next.station.mark - at)}{advice}"
}

// The button is about to be disabled, so the keys need somewhere else to go.
fn start_over() {
  driving.start_over()
  Window.focus("handle")
}

view Desk() {
  <dialog.AlertDialog
    class="drivers-desk dark"
    aria-label="Drive the line"
    on.close={driving.close()}
    on.keydown={press_key(event)}
  >
    <h2>{guidance()}</h2>
    <Times/>
    <ViewAhead/>
    <div class="controls">
      <Dial speed={driving.train.speed()} permitted={driving.ceiling[driving.train.at()]}/>
      <Handle/>
    </div>
    <footer>
      <div class="segmented" role="group" aria-label="Driving speed">
        for pace in [1, 3, 6] {
          <button aria-pressed={pace == driving.pace} on.click={driving.set_pace(pace)}>
            "{pace}× time"
          </button>
        }
      </div>
      <button class="ghost" disabled={not driving.has_moved} on.click={start_over()}>
        "Start over"
      </button>
      <button on.click={driving.close()}>
        if driving.has_moved { "Take a break" } else { "Close" }
      </button>
      <button class="primary" disabled={not driving.has_moved} on.click={driving.finish()}>
        "Review my run"
      </button>
    </footer>
  </dialog.AlertDialog>
}

view Times() {
  live now = nearest_second(driving.clock)

  <p class="times">
    <strong role="timer" aria-label="Timetable's clock">{wording.clock(@now)}</strong>
    if driving.due_out is some(time) {
      <span class="due-out" class.waiting={@now < time}>
        "Due out at {wording.clock(time)}"
        if @now < time { ", in {wording.clock(time - @now)}" }
      </span>
    }
    if driving.next_stop is some(stop) {
      name = driving.calls[stop].station.name
      <span class="due">"{name} due at {wording.clock(session.timetable.due(stop))}"</span>
    }
  </p>
}

view Handle() {
  live notch = Int(driving.train.notch)

  <div class="handle">
    <strong class.power={@notch > 0} class.coast={@notch == 0} class.brake={@notch < 0}>
      {wording.handle(driving.train.notch)}
    </strong>
    <input
      type="range"
      id="handle"
      aria-label="Power and brake handle"
      aria-valuetext={wording.handle(driving.train.notch)}
      autofocus
      min={-full_notch}
      max={full_notch}
      value={@notch}
      on.input={driving.set_handle(value)}
    />
    <div class="ends"><span>"Full brake"</span><span>"Coast"</span><span>"Full power"</span></div>
  </div>
}
