// The scores along the top, and the card beside the chart.
import icons { Icon }
import widgets/tabs
import ../coasting_plan
import ../debrief { Topic }
import ../rules/log_file
import ../session
import ../wording
import ./coasting_views
import ./note { Note }

pub view Scores() {
  <tabs.Tabs
    id="topics"
    class="scores"
    aria-label="Topics"
    items={Topic.all}
    selected={debrief.topic}
    on.select={debrief.choose_topic(value)}
  >
    view label(topic) {
      report = debrief.report_on(topic)
      <span class="topic">{topic.label}</span>
      <strong class="tone-{report.tone.name}">{report.headline}</strong>
      <small>{report.detail}</small>
    }
  </tabs.Tabs>
}

pub view GapWarning() {
  <div role="status">
    if session.untrusted_gap is some(gap) {
      <p class="alert warning gap-warning">
        "The train moved between samples that are up to "
        <strong>{wording.exact_seconds(gap)}</strong>
        " apart. What's found between samples is an estimate, which can add faults or miss them."
      </p>
    }
  </div>
}

pub view Card() {
  <section class="panel note" aria-label="Debrief" tabindex="-1">
    if debrief.chosen is some(note) and debrief.chosen_index is some(index) {
      <Pager index={index}/>
      <Detail note={note}>
        if debrief.topic == :coasting {
          <coasting_views.WhatIf
            key={note.id}
            approach={session.review.approaches[index]}
            coast={coasting_plan.coasts[index]}
          />
        }
      </Detail>
      <p class="tips">{debrief.topic.rule()}</p>
    } else {
      <Introduction/>
    }
  </section>
}

view Introduction() {
  <h2>{debrief.topic.label}</h2>
  <p>{debrief.topic.rule()}</p>
  if debrief.topic == :coasting { <coasting_views.Allowance/> }
  if debrief.notes.first() is some(first) {
    <button class="primary" on.click={debrief.choose(first)}>
      "Go through them" <Icon name={icons.arrow_right}/>
    </button>
  } else {
    <p class="muted">{debrief.report_on(debrief.topic).if_empty}</p>
  }
  <ul class="tips">
    <li>"Pick a numbered pin, or a row of the table, to zoom to it."</li>
    <li>"Drag the chart to move along the line. Double-click, pinch or Ctrl-scroll to zoom."</li>
    <li>
      "A log of your own is a CSV file with " <code>{log_file.columns.join(", ")}</code>
      ". The control runs from -4, full brake, to 4, full power."
    </li>
  </ul>
}

view Pager(index: Int) {
  fn go(to: Int) {
    if debrief.notes.get(to) is some(note) { debrief.choose(note) }
  }

  <header>
    <span>"{debrief.topic.label}, {index + 1} of {debrief.notes.size}"</span>
    <button
      class="icon ghost small"
      aria-label="Previous"
      disabled={index == 0}
      on.click={go(index - 1)}
    >
      <Icon name={icons.chevron_left}/>
    </button>
    <button
      class="icon ghost small"
      aria-label="Next"
      disabled={index + 1 == debrief.notes.size}
      on.click={go(index + 1)}
    >
      <Icon name={icons.chevron_right}/>
    </button>
    <button
      class="icon ghost small"
      aria-label="Back to the journey"
      on.click={debrief.step_back()}
    >
      <Icon name={icons.x}/>
    </button>
  </header>
}

view Detail(note: Note, children: view()) {
  <div class="heading" aria-live="polite">
    <h2>{note.title}</h2>
    <span class={note.tone.badge}>{note.verdict}</span>
  </div>
  children()
  <p class="story">{note.story}</p>
  <dl class="figures">
    for figure in note.figures key figure.label {
      <div><dt>{figure.label}</dt><dd>{figure.text}</dd></div>
    }
  </dl>
}
