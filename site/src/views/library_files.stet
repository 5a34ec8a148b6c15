// Takes the whole library in from a spreadsheet, or out to one.
import browser
import icons { Icon }
import uploads
import widgets/dialog
import widgets/toasts
import ../rules/credits
import ../rules/entries
import ../rules/names { Name }
import ../rules/tracks { Track }
import ../state/shelf
import ../words

// The ids of the imported tracks whose names are listed, until the DJ hides the list.
var unchecked = Set<Int>()

pub view FileButtons() {
  <uploads.FileButton
    class="ghost small"
    accept=".csv,text/csv"
    multiple={false}
    data-tip="A CSV file with the columns title, version, artists, album, length and explicit"
    on.files={for file in value { import_sheet(file) }}
  >
    <Icon name={icons.upload}/>"Import"
  </uploads.FileButton>
  <button class="ghost small" on.click={export_sheet()}>
    <Icon name={icons.download}/>"Export"
  </button>
  <button class="ghost small" disabled={shelf.library.tracks.is_empty()} on.click={delete_all()}>
    "Delete all"
  </button>
}

action import_sheet(file: File) {
  queue if running

  text = await Files.read_text(file) else return refuse("Save it as CSV in UTF-8.")
  found = entries.read_sheet(text) catch bad { return refuse(bad.message) }
  added = shelf.add_new(found).added

  var news = "Added {added.size.with_noun("track", "tracks")}."
  if added.size < found.size {
    news.add(" Skipped {found.size - added.size} that the library already had.")
  }

  toasts.show(news, kind: :success)

  names = doubtful_in(added)
  if names.is_empty() { return }
  for track in added { _ = @unchecked.add(track.id) }

  count = names.size.with_noun("name", "names")
  detail = if names.size == 1 {
    words.doubt(names[0])
  } else {
    "Each counts as one. They're listed at the top of the Library."
  }

  toasts.show("Added {count} that may be several artists. {detail}", kind: :warning, duration: 0s)
}

fn doubtful_in(tracks: [Track]) -> List<Name> {
  credits.doubtful(tracks.flat_map(track => copy track.artists))
}

// The imported names that may be several. One leaves the list when its tracks have been corrected.
pub view DoubtfulNames() {
  live names = doubtful_in(shelf.library.tracks.filter(track => @unchecked.has(track.id)))

  if @names.is_empty() { return }
  <section class="doubtful alert warning" aria-labelledby="doubtful-heading">
    <header>
      <b id="doubtful-heading">
        "{@names.size.with_noun("imported name", "imported names")} may be several artists"
      </b>
      <button class="ghost small" on.click={@unchecked.clear()}>"Hide the list"</button>
    </header>
    <p>"Each counts as one artist. Wherever a name is several, edit the track to part them."</p>
    <ul tabindex="0" aria-labelledby="doubtful-heading">
      for name in @names key name.key { <li>"{name}"</li> }
    </ul>
  </section>
}

fn refuse(reason: Str) {
  toasts.show("Nothing was imported. {reason}", kind: :error, duration: 0s)
}

// Excel needs the mark at the start to read the file as UTF-8.
fn export_sheet() {
  Files.download(File(["\u{feff}{entries.write_sheet(shelf.library.tracks)}"], "library.csv"))
}

action delete_all() {
  skip if running

  detail = "Export them first if you might want them back. The running order keeps its songs."
  if await dialog.confirm(
    "Delete every track?",
    detail: detail,
    accept: "Delete them",
    is_destructive: true,
  ) {
    shelf.clear()
  }
}
