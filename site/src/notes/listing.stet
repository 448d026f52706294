// The table of a topic's notes.
import fields
import extra/data_table
import ../debrief
import ./note { Figure, Note }

// A table sorts by its rows' fields, so a row has one for each figure that a note can have.
data Row { number: Int, title: Text, verdict: Text, a: Int, b: Int, c: Int, d: Int, e: Int, f: Int }
Row is fields.Fields

const figure_fields: List<Text> = ["a", "b", "c", "d", "e", "f"]

fn row_of(note: Note, number: Int) -> Row {
  values = List.filled_by(figure_fields.size, i => note.figures.get(i)?.value else 0)
  [a, b, c, d, e, f] = values else panic("there's a value for each field")
  Row { number, title: note.title, verdict: note.verdict, a, b, c, d, e, f }
}

fn figure_in(note: Note, field: Str) -> Figure? { note.figures.get(try figure_fields.find(field)) }

fn columns_for(figures: [Figure]) -> List<data_table.Column> {
  var columns = [
    data_table.column("number", "No.", width: 72),
    data_table.column("title", "What", width: 310),
  ].list()
  for i, figure in figures {
    // There's room for the title and its sorting arrow.
    width = max(10 * figure.label.size + 20, 120)
    columns.push(data_table.column(figure_fields[i], figure.label, width: width, numeric: true))
  }

  columns + [data_table.column("verdict", "Verdict", width: 140)]
}

pub view Listing(notes: List<Note>) {
  live columns = columns_for(notes.first()?.figures else [])
  live rows = List.filled_by(notes.size, i => row_of(notes[i], i + 1))
  live table = data_table.table(@rows, row => "{row.number}", @columns, is_paged: false)

  <p class="count">"{debrief.topic.label}, {notes.size.with_noun("row")}"</p>
  <data_table.Table table={@table} label={debrief.topic.label} class="notes-table">
    view cell(row, field) {
      note = notes.get(row.number - 1) else return
      match field {
        "number" => <span class="pin-number tone-{note.tone.name}">"{row.number}"</span>
        "title" => <RowButton note={note}/>
        "verdict" => <span class={note.tone.badge}>{note.verdict}</span>
        else => "{figure_in(note, field)?.text else ""}"
      }
    }
  </data_table.Table>
}

view RowButton(note: Note) {
  <button
    class="link row-link"
    aria-current={debrief.chosen?.id == note.id}
    on.click={
      debrief.choose(note)
      Window.scroll_into_view("chart")
    }
  >
    {note.title}
  </button>
}
