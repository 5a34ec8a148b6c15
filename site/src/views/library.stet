// The station's tracks, from which the DJ builds the queue.
import fields
import icons { Icon }
import extra/data_table { DataTable }
import widgets/dialog
import ../rules/entries { Entry }
import ../rules/times { length_text }
import ../rules/tracks { Track }
import ../state/editing
import ../state/shelf
import ./library_files { DifferingRows, DoubtfulNames, FileButtons }
import ./parts { ExplicitMark }
import ./track_dialog { TrackDialog }

// A track as plain fields, for the table to sort and search.
data Row { id: Int, title: Text, version: Text, artists: Text, album: Text, seconds: Int }
Row is fields.Fields

fn row_for(track: Track) -> Row {
  Row {
    id: track.id,
    title: track.title.written,
    version: track.version,
    artists: track.credit(),
    album: track.album?.written else "",
    seconds: track.seconds,
  }
}

// The form's first contents, and the track that it corrects.
data Form { entry: Entry, original: Track? }

pub view LibraryPanel() {
  var form: Form? = none

  live columns = [
    data_table.column("title", "Title", also_shows: ["version"]),
    data_table.column("artists", "Artists"),
    data_table.column("album", "Album"),
    data_table.column("seconds", "Length", numeric: true, searchable: false),
    data_table.actions_column("Actions", width: 170),
  ]
  live rows = shelf.library.tracks.map(track => row_for(track))
  live table = data_table.table(@rows, row => "{row.id}", @columns, default_sort: "title")

  <section class="panel library" aria-labelledby="library-heading">
    <header>
      <h2 id="library-heading">"Library"</h2>
      <FileButtons/>
      <button class="primary small" on.click={@form = Form { entry: Entry {}, original: none }}>
        "Add a track"
      </button>
    </header>
    <DifferingRows/>
    <DoubtfulNames/>
    <DataTable
      table={@table}
      label="Tracks"
      class="in-pane"
      empty="There are no tracks yet. Add one, or import a spreadsheet."
    >
      view cell(row, field) {
        track = shelf.library.track(row.id) else return
        match field {
          "title" => <Title track={track}/>
          "seconds" => "{length_text(row.seconds)}"
          "actions" => <Actions
            track={track}
            on.edit={@form = Form { entry: Entry.of(track), original: track }}
          />
          else => "{@table.cell_text(row, field)}"
        }
      }
    </DataTable>
    if @form is some(open) {
      <TrackDialog
        initial={open.entry}
        original={open.original}
        on.save={@form = none}
        on.close={@form = none}
      />
    }
  </section>
}

view Title(track: Track) {
  <span class="title">
    <b>"{track.title}"</b>
    <ExplicitMark track={track}/>
    if track.version != entries.usual_version { <small>{track.version}</small> }
  </span>
}

view Actions(track: Track, on.edit) {
  live name = "{track.title} ({track.version})"

  <span class="actions">
    <button
      class="small"
      aria-label="Queue {@name}"
      data-tip="Add it at the first good place after the last song"
      on.click={editing.queue_last(track)}
    >
      "Queue"
    </button>
    <button class="ghost icon small" aria-label="Edit {@name}" data-tip="Edit" on.click={on.edit()}>
      <Icon name={icons.pencil}/>
    </button>
    <button
      class="ghost icon small"
      aria-label="Delete {@name}"
      data-tip="Delete"
      on.click={delete(track.id, @name)}
    >
      <Icon name={icons.trash_2}/>
    </button>
  </span>
}

action delete(id: Int, name: Text) {
  skip if running

  detail = "It stays wherever it has aired or is queued."
  if await dialog.confirm(
    "Delete {name}?",
    detail: detail,
    accept: "Delete",
    is_destructive: true,
  ) {
    shelf.remove(id)
  }
}
