// Takes the whole library in from a spreadsheet, or out to one.
import browser
import icons { Icon }
import uploads
import widgets/dialog
import widgets/toasts
import ../rules/credits
import ../rules/libraries { Import }
import ../rules/names { Name }
import ../rules/sheets { Sheet }
import ../rules/times { length_text }
import ../rules/tracks { Track }
import ../state/shelf
import ../words

// The ids of the tracks from each import that had a name which may be several artists. Such names
// are listed from these tracks, until the DJ hides the list.
var imported_with_doubts = Set<Int>()

// The rows that the last import left out, though they differ from the library's versions.
var left_out = List<Track>()

pub view FileButtons() {
  <uploads.FileButton
    class="ghost small"
    accept=".csv,text/csv"
    multiple={false}
    data-tip="A CSV file with the columns title, version, artists, album, length and explicit"
    on.files={for file in value { import_sheet(file) }}
  >
    <Icon name={icons.upload}/>"Import"
  </uploads.FileButton>
  <button class="ghost small" on.click={export_sheet()}>
    <Icon name={icons.download}/>"Export"
  </button>
  <button class="ghost small" disabled={shelf.library.tracks.is_empty()} on.click={delete_all()}>
    "Delete all"
  </button>
}

action import_sheet(file: File) {
  queue if running

  text = await Files.read_text(file) else return refuse("Save it as CSV in UTF-8.")
  sheet = sheets.read_sheet(text) catch bad { return refuse(bad.message) }
  done = shelf.add_new(sheet.tracks)
  doubtful = doubtful_in(done.added)
  @left_out = copy done.differing
  if not doubtful.is_empty() {
    for track in done.added { _ = @imported_with_doubts.add(track.id) }
  }

  toasts.show(summary(sheet, done), kind: :success)
  warn(guesses_warning(sheet, done))
  warn(ignored_warning(sheet, done))
  warn(left_out_warning(done.differing))
  warn(doubts_warning(doubtful))
}

// A warning stays until it's dismissed.
fn warn(warning: Text?) {
  if warning is some(text) { toasts.show(text, kind: :warning, duration: 0s) }
}

fn summary(sheet: Sheet, done: Import) -> Text {
  added = "Added {done.added.size.with_noun("track", "tracks")}."
  skipped = sheet.tracks.size - done.added.size - done.differing.size
  if skipped == 0 { added } else { "{added} Skipped {skipped} that the library already had." }
}

fn guesses_warning(sheet: Sheet, done: Import) -> Text? {
  count = done.positions.count(position => sheet.unmarked.has(position))
  if count == 0 { return none }
  added = count.with_noun("added track", "added tracks")
  are = if count == 1 { "is" } else { "are" }
  "{added} had a blank explicit cell, and {are} taken as clean."
}

fn ignored_warning(sheet: Sheet, done: Import) -> Text? {
  if sheet.ignored.is_empty() or done.added.is_empty() { return none }
  columns = sheet.ignored.size.with_noun("column", "columns")
  "Ignored {columns}: {sheets.quoted_headings(sheet.ignored)}."
}

fn left_out_warning(tracks: [Track]) -> Text? {
  if tracks.is_empty() { return none }
  "{left_out_heading(tracks)}."
}

fn doubts_warning(names: [Name]) -> Text? {
  if names.is_empty() { return none }
  detail = if names.size == 1 {
    words.doubt(names[0])
  } else {
    "Each counts as one. They're listed at the top of the Library."
  }

  "Added {names.size.with_noun("name", "names")} that may be several artists. {detail}"
}

fn doubtful_in(tracks: [Track]) -> List<Name> {
  credits.doubtful(tracks.flat_map(track => copy track.artists))
}

// The imported names that may be several. One leaves the list when its tracks have been corrected.
pub view DoubtfulNames() {
  live names =
    doubtful_in(shelf.library.tracks.filter(track => @imported_with_doubts.has(track.id)))

  if @names.is_empty() { return }
  <section class="doubtful alert warning" aria-labelledby="doubtful-heading">
    <header>
      <b id="doubtful-heading">
        "{@names.size.with_noun("imported name", "imported names")} may be several artists"
      </b>
      <button class="ghost small" on.click={@imported_with_doubts.clear()}>"Hide the list"</button>
    </header>
    <p>"Each counts as one artist. Wherever a name is several, edit the track to part them."</p>
    <ul tabindex="0" aria-labelledby="doubtful-heading">
      for name in @names key name.key { <li>"{name}"</li> }
    </ul>
  </section>
}

fn left_out_heading(tracks: [Track]) -> Text {
  rows = tracks.size.with_noun("row that differs", "rows that differ")
  "Left out {rows} from the library's version"
}

pub view DifferingRows() {
  if @left_out.is_empty() { return }
  <section class="differing alert warning" aria-labelledby="differing-heading">
    <header>
      <b id="differing-heading">{left_out_heading(@left_out)}</b>
      <button class="ghost small" on.click={@left_out.clear()}>"Hide the rows"</button>
    </header>
    <p>
      "Edit the library's track, or give the row a version name of its own and import it again."
    </p>
    <ul tabindex="0" aria-labelledby="differing-heading">
      for i, track in @left_out key i { <li>{row_text(track)}</li> }
    </ul>
  </section>
}

fn row_text(track: Track) -> Text {
  var text = words.full_name(track)
  if track.album is some(album) { text.add(" on {album}") }
  text.add(", {length_text(track.seconds)}")
  if track.is_explicit { text.add(", explicit") }
  text
}

fn refuse(reason: Str) {
  toasts.show("Nothing was imported. {reason}", kind: :error, duration: 0s)
}

// Excel needs the mark at the start to read the file as UTF-8.
fn export_sheet() {
  Files.download(File(["\u{feff}{sheets.write_sheet(shelf.library.tracks)}"], "library.csv"))
}

action delete_all() {
  skip if running

  detail = "Export them first if you might want them back. The running order keeps its songs."
  if await dialog.confirm(
    "Delete every track?",
    detail: detail,
    accept: "Delete them",
    is_destructive: true,
  ) {
    shelf.clear()
  }
}
