// The cab's instruments at the train's position, and the controls of the replay.
import icons { Icon }
import ./camera
import ./cursor
import ./dial { Dial }
import ./session
import ./wording

pub view Cab() {
  live permitted = session.review.ceiling[cursor.front]
  live is_over = cursor.point.speed > @permitted

  <section class="panel cab dark" aria-label="In the cab">
    <Dial speed={cursor.point.speed} permitted={@permitted}/>
    <dl>
      <dt>"Speed"</dt>
      <dd class.over={@is_over}>{wording.kmh(cursor.point.speed)}</dd>
      <dt>"Permitted"</dt>
      <dd>{wording.kmh(@permitted)}</dd>
      <dt>"Handle"</dt>
      <dd>
        if cursor.point.speed == 0 { "At rest" } else { {wording.handle(cursor.point.notch)} }
      </dd>
      <dt>"Gradient"</dt>
      <dd>{wording.gradient(session.route.height_gain(cursor.front), session.train.length)}</dd>
      <dt>"Position"</dt>
      <dd>{wording.kilometers(cursor.front)}</dd>
    </dl>
    <Replay/>
  </section>
}

view Replay() {
  <div class="replay">
    <button
      class="icon"
      aria-label={if cursor.is_playing { "Pause" } else { "Replay" }}
      on.click={if cursor.is_playing { cursor.pause() } else { cursor.play() }}
    >
      <Icon name={if cursor.is_playing { icons.pause } else { icons.play }}/>
    </button>
    <input
      type="range"
      aria-label="Train's position"
      aria-valuetext={wording.kilometers(cursor.front)}
      min={session.trace.first}
      max={session.trace.last()}
      value={Int(cursor.front)}
      on.input={
        cursor.place(value)
        camera.bring_into_view(value)
      }
    />
    <span class="clock">{wording.clock(cursor.time)}</span>
    <select aria-label="Replay speed" value={cursor.pace} on.change={cursor.set_pace(value)}>
      for pace in [1, 8, 30] { <option value={pace}>"{pace}×"</option> }
    </select>
  </div>
}
