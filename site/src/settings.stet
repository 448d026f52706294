// The chart's key, and the train that the run is judged for.
import ./debrief
import ./rules/line { Train }
import ./school/moor_line { school_train }
import ./session
import ./wording

pub view Legend() {
  <div class="legend">
    <span class="key-ceiling">"Permitted"</span>
    <span class="key-posted">"Posted limit"</span>
    <span class="power">"Power"</span>
    <span class="coast">"Coasting"</span>
    <span class="brake">"Brake"</span>
    <span class="key-excess">"Speeding"</span>
    if session.restriction is some(restriction) {
      <span class="key-restriction">
        <b>{wording.board(restriction.limit)}</b> "Temporary restriction"
      </span>
    }
    if session.shows_instructor { <span class="key-other-run">"Instructor"</span> }
    <label>
      <input
        type="checkbox"
        checked={session.shows_instructor}
        on.change={session.show_instructor(checked)}
      />
      "Compare with the instructor"
    </label>
  </div>
}

pub view TrainSettings() {
  live train = session.train

  <div class="train-settings">
    <label>
      <span>"Train length " <strong>{wording.meters(@train.length)}</strong></span>
      <input
        type="range"
        aria-label="Train length"
        min="20"
        max="300"
        step="20"
        value={@train.length}
        on.input={debrief.change_train(Train { ..@train, length: value })}
      />
    </label>
    <label>
      <span>"Full brake " <strong>"{(F64(@train.brake) / 1000.0).to_fixed(2)} m/s²"</strong></span>
      <input
        type="range"
        aria-label="Braking ability"
        min="400"
        max="1200"
        step="50"
        value={@train.brake}
        on.input={debrief.change_train(Train { ..@train, brake: value })}
      />
    </label>
    <button
      class="ghost small"
      disabled={@train == school_train}
      on.click={debrief.change_train(school_train)}
    >
      "Reset train"
    </button>
  </div>
}
