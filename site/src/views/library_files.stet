// Takes the whole library in from a spreadsheet, or out to one.
import browser
import icons { Icon }
import uploads
import widgets/dialog
import widgets/toasts
import ../rules/credits
import ../rules/libraries { Import }
import ../rules/names { Name }
import ../rules/sheets
import ../rules/times { length_text }
import ../rules/tracks { Track }
import ../state/shelf
import ../words

// The ids of the imported tracks whose names are listed, until the DJ hides the list.
var unchecked = Set<Int>()

// The rows that the last import left out, though they differ from the library's versions.
var left_out = List<Track>()

pub view FileButtons() {
  <uploads.FileButton
    class="ghost small"
    accept=".csv,text/csv"
    multiple={false}
    data-tip="A CSV file with the columns title, version, artists, album, length and explicit"
    on.files={for file in value { import_sheet(file) }}
  >
    <Icon name={icons.upload}/>"Import"
  </uploads.FileButton>
  <button class="ghost small" on.click={export_sheet()}>
    <Icon name={icons.download}/>"Export"
  </button>
  <button class="ghost small" disabled={shelf.library.tracks.is_empty()} on.click={delete_all()}>
    "Delete all"
  </button>
}

action import_sheet(file: File) {
  queue if running

  text = await Files.read_text(file) else return refuse("Save it as CSV in UTF-8.")
  sheet = sheets.read_sheet(text) catch bad { return refuse(bad.message) }
  Import { added, positions, differing } = shelf.add_new(sheet.tracks)

  var news = "Added {added.size.with_noun("track", "tracks")}."
  skipped = sheet.tracks.size - added.size - differing.size
  if skipped > 0 { news.add(" Skipped {skipped} that the library already had.") }
  toasts.show(news, kind: :success)
  warn_of_guesses(positions.count(position => sheet.unmarked.has(position)))
  if not added.is_empty() { warn_of_ignored(sheet.ignored) }

  @left_out = differing
  if not differing.is_empty() {
    toasts.show("{left_out_heading()}.", kind: :warning, duration: 0s)
  }

  names = doubtful_in(added)
  if names.is_empty() { return }
  for track in added { _ = @unchecked.add(track.id) }

  count = names.size.with_noun("name", "names")
  detail = if names.size == 1 {
    words.doubt(names[0])
  } else {
    "Each counts as one. They're listed at the top of the Library."
  }

  toasts.show("Added {count} that may be several artists. {detail}", kind: :warning, duration: 0s)
}

fn warn_of_guesses(count: Int) {
  if count == 0 { return }
  added = count.with_noun("added track", "added tracks")
  are = if count == 1 { "is" } else { "are" }
  toasts.show(
    "{added} had a blank explicit cell, and {are} taken as clean.",
    kind: :warning,
    duration: 0s,
  )
}

fn warn_of_ignored(headings: [Text]) {
  if headings.is_empty() { return }
  columns = headings.size.with_noun("column", "columns")
  toasts.show(
    "Ignored {columns}: {sheets.quoted_headings(headings)}.",
    kind: :warning,
    duration: 0s,
  )
}

fn doubtful_in(tracks: [Track]) -> List<Name> {
  credits.doubtful(tracks.flat_map(track => copy track.artists))
}

// The imported names that may be several. One leaves the list when its tracks have been corrected.
pub view DoubtfulNames() {
  live names = doubtful_in(shelf.library.tracks.filter(track => @unchecked.has(track.id)))

  if @names.is_empty() { return }
  <section class="doubtful alert warning" aria-labelledby="doubtful-heading">
    <header>
      <b id="doubtful-heading">
        "{@names.size.with_noun("imported name", "imported names")} may be several artists"
      </b>
      <button class="ghost small" on.click={@unchecked.clear()}>"Hide the list"</button>
    </header>
    <p>"Each counts as one artist. Wherever a name is several, edit the track to part them."</p>
    <ul tabindex="0" aria-labelledby="doubtful-heading">
      for name in @names key name.key { <li>"{name}"</li> }
    </ul>
  </section>
}

fn left_out_heading() -> Text {
  rows = @left_out.size.with_noun("row that differs", "rows that differ")
  "Left out {rows} from the library's version"
}

pub view DifferingRows() {
  if @left_out.is_empty() { return }
  <section class="differing alert warning" aria-labelledby="differing-heading">
    <header>
      <b id="differing-heading">{left_out_heading()}</b>
      <button class="ghost small" on.click={@left_out.clear()}>"Hide the rows"</button>
    </header>
    <p>
      "Edit the library's track, or give the row a version name of its own and import it again."
    </p>
    <ul tabindex="0" aria-labelledby="differing-heading">
      for i, track in @left_out key i { <li>{row_text(track)}</li> }
    </ul>
  </section>
}

fn row_text(track: Track) -> Text {
  var text = "{words.quoted(track)} by {track.credit()} ({track.version})"
  if track.album is some(album) { text.add(" on {album}") }
  text.add(", {length_text(track.seconds)}")
  if track.is_explicit { text.add(", explicit") }
  text
}

fn refuse(reason: Str) {
  toasts.show("Nothing was imported. {reason}", kind: :error, duration: 0s)
}

// Excel needs the mark at the start to read the file as UTF-8.
fn export_sheet() {
  Files.download(File(["\u{feff}{sheets.write_sheet(shelf.library.tracks)}"], "library.csv"))
}

action delete_all() {
  skip if running

  detail = "Export them first if you might want them back. The running order keeps its songs."
  if await dialog.confirm(
    "Delete every track?",
    detail: detail,
    accept: "Delete them",
    is_destructive: true,
  ) {
    shelf.clear()
  }
}
