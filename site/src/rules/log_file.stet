// Reads and writes a simulator's log, which is a CSV file with a row for each sample.
import csv
import ./samples { Notch, Sample, Time, full_notch }
import ./units { Position, Speed, one_kmh, top_speed }

pub const columns: List<Text> = ["time_s", "distance_m", "speed_kmh", "control"]

pub const most_bytes = 20_000_000

// Samples that are more than this many milliseconds apart are believed.
const longest_checked_gap = 10_000

// A log is refused if its distances and its speeds disagree by this much, over this many meters.
const least_agreement_percent = 80
const least_checked_meters = 200

// Two Speeds added together, times the milliseconds between them, come to this for each meter.
const parts_per_meter = 720_000

// What's wrong with a file, in a sentence for the person who chose it.
pub data BadLog { message: Text }

// The samples' clock starts at 0, whatever the file's does.
pub fn read(text: Str, line_length: Position) -> List<Sample> fails BadLog {
  claim if succeeds { is_sound(result, line_length) and result.size >= 2 }
  claim if succeeds { adds_up(result) }

  samples = read_rows(text, line_length) catch csv.ParseError(error) {
    fail BadLog { message: "Line {error.line} isn't valid CSV: {error.kind.message()}." }
  }

  if samples.first()?.at == samples.last()?.at {
    fail BadLog { message: "The train never moves in this log." }
  }

  check_units(samples)
  samples
}

// It takes the samples as they're rounded, since those are what the page would save.
fn check_units(samples: [Sample]) {
  claim succeeds == adds_up(samples)

  var logged = 0, by_speed = 0
  for i in 1..samples.size {
    (from, to) = (samples[i - 1], samples[i])
    if to.time - from.time > longest_checked_gap { continue }
    logged += (to.at - from.at) * parts_per_meter
    by_speed += (from.speed + to.speed) * (to.time - from.time)
  }

  (smaller, larger) = (min(logged, by_speed), max(logged, by_speed))
  if larger < least_checked_meters * parts_per_meter { return }
  if smaller * 100 >= larger * least_agreement_percent { return }
  fail BadLog {
    message: "Between samples up to {longest_checked_gap / 1000} s apart it logs "
      + "{in_meters(logged)}, but its speeds give {in_meters(by_speed)}. "
      + "Speeds must be in km/h, times in seconds and distances in meters.",
  }
}

fn in_meters(parts: Int) -> Text {
  "{((parts + parts_per_meter / 2) / parts_per_meter).with_commas()} m"
}

// Neither time nor distance goes backward, and the train stays on the line.
spec fn is_sound(samples: [Sample], line_length: Position) -> Bool {
  (every sample in samples { sample.at <= line_length }) and every i in 1..samples.size {
    samples[i - 1].time <= samples[i].time and samples[i - 1].at <= samples[i].at
  }
}

// Over the gaps of up to 10 s, the distance that's logged and the one that the speeds give are both
// under 200 m, or each is at least 80% of the other. They're in 720,000ths of a meter here.
spec fn adds_up(samples: [Sample]) -> Bool {
  logged = range_list(1, samples.size).sum(i => logged_before(samples, i)) * 720_000
  by_speed = range_list(1, samples.size).sum(i => by_speed_before(samples, i))
  (logged < 200 * 720_000 and by_speed < 200 * 720_000)
    or (logged * 100 >= by_speed * 80 and by_speed * 100 >= logged * 80)
}

spec fn follows_closely(samples: [Sample], i: Int) -> Bool {
  0 < i < samples.size and samples[i].time - samples[i - 1].time <= 10_000
}

spec fn logged_before(samples: [Sample], i: Int) -> Int {
  if follows_closely(samples, i) { samples[i].at - samples[i - 1].at } else { 0 }
}

spec fn by_speed_before(samples: [Sample], i: Int) -> Int {
  if not follows_closely(samples, i) { return 0 }
  (samples[i - 1].speed + samples[i].speed) * (samples[i].time - samples[i - 1].time)
}

// `original` is the text that the samples were read from, if they were. It's saved as it came if
// the page's own way of writing them would be too long to open.
pub fn text_to_save(samples: [Sample], original: Text?) -> Text {
  claim if original is some(text) and text.size <= most_bytes { result.size <= most_bytes }

  written = write(samples)
  if written.size > most_bytes and original is some(text) { text } else { written }
}

fn write(samples: [Sample]) -> Text {
  var out = csv.Writer.for_programs(',')
  out.write_row(columns)
  for sample in samples {
    (seconds, kmh) = (F64(sample.time) / 1000.0, F64(sample.speed) / F64(one_kmh))
    out.write_row(["{seconds}", "{sample.at}", "{kmh}", "{sample.notch}"])
  }

  out.take_text()
}

fn read_rows(text: Str, line_length: Position) -> List<Sample> {
  claim if succeeds { is_sound(result, line_length) }

  var rows = csv.named_reader(text, csv.guess_separator(text))
  rows.rename_columns(name => name.trim().lower_ascii())
  if columns.first_where(name => not rows.names.has(name)) is some(missing) {
    fail BadLog { message: "There's no {missing} column. A log needs {columns.join(", ")}." }
  }

  var samples = List<Sample>(), start: F64? = none
  while rows.next() {
    if rows.row.all(cell => cell.is_blank()) { continue }
    if start is none { start = number(rows, "time_s") }
    sample = sample_of(rows, start else 0.0, line_length)
    if samples.last() is some(last) {
      if sample.time < last.time { fail bad_row(rows, "the time goes backward") }
      if sample.at < last.at { fail bad_row(rows, "the train goes backward") }
    }

    samples.push(sample)
  }

  samples
}

fn sample_of(row: csv.Reader, start: F64, line_length: Position) -> Sample {
  elapsed = number(row, "time_s") - start
  if elapsed < 0.0 { fail bad_row(row, "the time goes backward") }
  time = Time.of(whole(elapsed * 1000.0)) else fail bad_row(row, "the run has lasted over a day")

  at = whole(number(row, "distance_m"))
  if not (0 <= at <= line_length) {
    fail bad_row(row, "the distance has to be from 0 to {line_length.with_commas()} m")
  }

  speed = Speed.of(whole(number(row, "speed_kmh") * F64(one_kmh)))
    else fail bad_row(row, "the speed has to be from 0 to {top_speed / one_kmh} km/h")

  control = number(row, "control")
  if control != control.round() or control.abs() > F64(full_notch) {
    fail bad_row(row, "the control has to be a whole number from -{full_notch} to {full_notch}")
  }

  Sample { time, at, speed, notch: Notch(whole(control)) }
}

// A spreadsheet may have saved the file with decimal commas.
fn number(row: csv.Reader, column: Str) -> F64 {
  cell = row.get(column) else panic("the header was checked")
  if cell.trim().replace(",", ".").to_float() is some(value) and value.is_finite() { return value }
  fail bad_row(row, "{column} isn't a number")
}

fn whole(value: F64) -> Int { value.round().to_int_clamped() }

fn bad_row(row: csv.Reader, problem: Str) -> BadLog {
  BadLog { message: "On line {row.line}, {problem}." }
}
