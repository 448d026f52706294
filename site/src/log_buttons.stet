// Opening a simulator's log, and saving one. A file never leaves the browser.
import browser
import icons { Icon }
import uploads
import widgets/toasts
import ./debrief
import ./rules/log_file { BadLog }
import ./session

pub view Buttons() {
  <uploads.FileButton accept=".csv,.tsv,.txt,text/csv" on.files={open_files(value)}>
    <Icon name={icons.folder_open}/> "Open a log"
  </uploads.FileButton>
  <button on.click={save()}><Icon name={icons.download}/> "Save log"</button>
}

pub action open_files(files: List<File>) {
  queue if running

  for file in files {
    await open(file) catch BadLog(bad) {
      toasts.show("{Files.name(file)} wasn't opened. {bad.message}", kind: :error, duration: 15s)
    }
  }
}

fn open(file: File) {
  if Files.size(file) > log_file.most_bytes {
    fail BadLog { message: "It's over {log_file.most_bytes / 1_000_000} MB." }
  }

  text = await Files.read_text(file) else fail BadLog { message: "It isn't UTF-8 text." }
  samples = log_file.read(text, session.route.line.length)
  name = Files.name(file)
  debrief.choose_run(session.add_run(name.strip_suffix(".csv") else name, samples, original: text))
}

fn save() {
  text = log_file.text_to_save(session.run.samples, session.run.original)
  Files.download(File([text], "{session.run.name}.csv"))
  session.mark_saved()
}
