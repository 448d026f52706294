// The Trainee's Run: an instructor and a trainee go over a simulator run together.
import icons { Icon }
import ./cab { Cab }
import ./chart/chart { Chart }
import ./session
import ./wording

view Page() {
  <div class="app">
    <Masthead/>
    <main class="desk">
      <section class="panel run-panel" aria-label="The run">
        <Chart/>
      </section>
      <aside>
        <Cab/>
      </aside>
    </main>
  </div>
}

view Masthead() {
  live line = session.route.line

  <header class="masthead">
    <span class="emblem"><Icon name={icons.train_front}/></span>
    <hgroup>
      <h1>"The Trainee's Run"</h1>
      <p>
        "{@line.name} · {wording.meters(session.trace.last() - session.trace.first)} in "
        {wording.clock(session.trace.duration())}
      </p>
    </hgroup>
    <select aria-label="Run" value={session.run_index} on.change={session.choose_run(value)}>
      for index, run in session.runs key index { <option value={index}>{run.name}</option> }
    </select>
  </header>
}
