// The Trainee's Run: an instructor and a trainee go over a simulator run together.
import icons { Icon }
import uploads
import widgets/tabs
import widgets/toasts
import ./cab { Cab }
import ./chart/chart { Chart }
import ./debrief
import ./drive/drivers_desk { DriveButton }
import ./log_buttons
import ./notes/listing { Listing }
import ./notes/views
import ./restriction_fields { RestrictionFields }
import ./session
import ./settings
import ./timetable_fields { TimetableFields }
import ./wording

view Page() {
  <uploads.DropZone class="app" on.files={log_buttons.open_files(value)}>
    <Masthead/>
    <main>
      <views.Scores/>
      <views.GapWarning/>
      <tabs.Panel id="topics" class="desk">
        <section class="panel run-panel" aria-label="The run">
          <Chart/>
          <settings.Legend/>
          <settings.TrainSettings/>
          <TimetableFields/>
          <RestrictionFields/>
        </section>
        <aside>
          <Cab/>
          <views.Card/>
        </aside>
        if not debrief.notes.is_empty() {
          <section class="panel listing">
            <Listing key={debrief.topic} notes={debrief.notes}/>
          </section>
        }
      </tabs.Panel>
    </main>
    <toasts.ToastList/>
  </uploads.DropZone>
}

view Masthead() {
  live line = session.route.line

  <header class="masthead">
    <span class="emblem"><Icon name={icons.train_front}/></span>
    <hgroup>
      <h1>"The Trainee's Run"</h1>
      <p>
        "{@line.name} · {wording.meters(session.trace.last() - session.trace.first)} in "
        {wording.clock(session.trace.duration())}
      </p>
    </hgroup>
    <select aria-label="Run" value={session.run_index} on.change={debrief.choose_run(value)}>
      for index, run in session.runs key index { <option value={index}>{run.name}</option> }
    </select>
    <log_buttons.Buttons/>
    <DriveButton/>
  </header>
}
