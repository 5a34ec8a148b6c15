// Importing and exporting the library, and all that an import says.
import test_tabs { BrowserTab, css, open_tab, role, wait }
import ../steps { ask, edit_track, import_rows, import_sheet, order, said, search_library }

with test_tabs

// The sheet that the page exports.
fn exported(tab: BrowserTab) -> Text {
  tab.click("Export")
  (tab.downloads().last() else panic("nothing was exported")).text()
}

test "an exported library can be imported after everything is deleted" {
  tab = open_tab("/")
  tab.click(role(:tab, "Library"))
  saved = exported(tab)
  tab.click("Delete all")
  tab.click("Delete them")
  expect tab.is_visible("There are no tracks yet. Add one, or import a spreadsheet.")
  import_sheet(tab, saved)
  expect tab.is_visible("Added 37 tracks.")
  import_rows(tab, ["Heron,Wren Adeyemi,3:29,no", "New,Ann & Bo,3:00,no"])
  expect tab.is_visible("Added 1 track. Skipped 1 that the library already had.")
  expect tab.has_text(css(".toasts"), "“Ann & Bo” counts as one artist.")
}

test "a row that differs from the library's version is named, and isn't said to be there already" {
  tab = open_tab("/")
  import_rows(tab, ["Tide,Ann,3:00,no", "Tide (feat. Mara Voss),Ann,4:00,yes", "tide,ann,3:00,no"])
  expect tab.is_visible("Added 1 track. Skipped 1 that the library already had.")
  expect tab.has_text(css(".toasts"), "Left out 1 row that differs from the library's version.")
  expect tab.texts(css(".differing li")) == ["“Tide” by Ann & Mara Voss (Original), 4:00, explicit"]
  tab.click("Hide the rows")
  expect tab.count(css(".differing")) == 0
}

test "a sheet with one bad row imports nothing" {
  tab = open_tab("/")
  search_library(tab, "ann")
  import_rows(tab, ["Good,Ann,3:00,no", "Bad,Ann,soon,no"])
  expect tab.has_text(css(".toasts"), "Nothing was imported. Line 3: Give the length")
  expect not tab.texts(css(".library .title b")).has("Good")
}

test "hundreds of names that may be several are all listed, with one warning" {
  tab = open_tab("/")
  names = List.filled_by(300, i => "Ann & Bo {i}")
  import_rows(tab, names.map(name => "New,{name},3:00,no"))
  expect tab.texts(css(".doubtful li")) == names
  expect tab.count(css(".toast[data-kind=warning]")) == 1
  expect tab.has_text(css(".toasts"), "Added 300 names that may be several artists.")
}

test "imported names stay listed until they're corrected or hidden, and skipped rows add none" {
  tab = open_tab("/")
  import_rows(tab, ["New 1,Ann & Bo,3:00,no"])
  import_rows(tab, ["New 2,Cy/Di,3:00,no", "Heron,Wren Adeyemi; Ed & Flo,3:29,no"])
  tab.click(role(:tab, "Requests"))
  tab.click(role(:tab, "Library"))
  expect tab.texts(css(".doubtful li")) == ["Ann & Bo", "Cy/Di"]

  edit_track(tab, "New 1")
  tab.click(css(".chip-remove"))
  tab.type("Artists", "Ann,Bo,")
  tab.click("Save")
  expect tab.texts(css(".doubtful li")) == ["Cy/Di"]
  tab.click("Hide the list")
  expect tab.count(css(".doubtful")) == 0
}

test "a blank explicit cell is taken as clean, with a warning that stays until it's dismissed" {
  tab = open_tab("/")
  search_library(tab, "zed")
  import_rows(tab, ["Filth,Zed,3:00,", "Calm,Zed,3:00,no"])
  expect tab.is_visible("Added 2 tracks.")
  expect tab.texts(css(".library .title")) == ["Calm", "Filth"]
  tab.click(role(:tab, "Requests"))
  wait(10m)
  expect said(tab, "warning") == ["1 added track had a blank explicit cell, and is taken as clean."]
  tab.click("Dismiss")
  wait(1s)
  expect said(tab, "warning").is_empty()
}

table Mark | written: Str {
  empty    | ""
  spaces   | "  "
  clean    | "no"
  explicit | "yes"
}

// The sample's library has the last of these already.
table Song | written: Str {
  tide     | "Tide,Ann"
  wave     | "Wave,Ann"
  foam     | "Foam,Bo"
  heron    | "Heron,Wren Adeyemi"
}

test "the warning counts just the added tracks whose own row was blank" (rows: [(Song, Mark)]) {
  set_time_limit(120s)

  tab = open_tab("/")
  import_rows(tab, rows.map(((song, mark)) => "{song.written},3:29,{mark.written}"))
  guesses = [Song.tide, :wave, :foam].count(
    song => rows.first_where(row => row.0 == song)?.1 is some(:empty | :spaces)
  )
  expect said(tab, "warning").filter(text => text.contains("blank")) == match guesses {
    0 => []
    1 => ["1 added track had a blank explicit cell, and is taken as clean."]
    else => ["{guesses} added tracks had a blank explicit cell, and are taken as clean."]
  }
}

test "an empty row is skipped, and still counts as a line" {
  tab = open_tab("/")
  search_library(tab, "zed")
  text = "title,artists,length,explicit\nFilth,Zed,3:00,\n,,,\nCalm,Zed,3:00,no"
  import_sheet(tab, "{text}\n,Zed,3:00,no")
  expect tab.is_visible("Nothing was imported. Line 5: Give the track a title.")
  expect tab.texts(css(".library .title")).is_empty() and said(tab, "warning").is_empty()
  import_sheet(tab, text)
  expect tab.is_visible("Added 2 tracks.")
  expect said(tab, "warning") == ["1 added track had a blank explicit cell, and is taken as clean."]
}

test "an import's notices come in order, and all but the first stay" {
  set_time_limit(120s)

  tab = open_tab("/")
  rows = ["One,Ann & Bo,3:00,", "Heron,Wren Adeyemi,3:30,no", "Window Seat,Tomo Reyes,3:54,no"]
  import_sheet(tab, "title,artists,length,explicit,year\n{rows.join(",2020\n")},2020")
  notices: List<Text> = [
    "Added 1 track. Skipped 1 that the library already had.",
    "1 added track had a blank explicit cell, and is taken as clean.",
    "Ignored 1 column: “year”.",
    "Left out 1 row that differs from the library's version.",
    "Added 1 name that may be several artists. “Ann & Bo” counts as one artist. If it's several, edit the track in the Library to part them.",
  ]

  // The page lists the newest first.
  expect tab.texts(css(".toast")).reversed() == notices.map(notice => "{notice} ×")
  wait(2m)
  expect said(tab, "success").is_empty() and said(tab, "warning").reversed() == notices[1..]
  expect tab.texts(css(".differing li")) == ["“Heron” by Wren Adeyemi (Original), 3:30"]
  expect tab.texts(css(".doubtful li")) == ["Ann & Bo"]
}

test "a repeated heading is refused first, then stray albums, and then a missing column" {
  (header, reason) = each(
    ("title,Title,Album Name", "Line 1 can't be read as CSV."),
    (
      "title,Album Artist,ALBUM_TITLE,length,explicit",
      "It has “Album Artist”, “ALBUM_TITLE”, but no “album” column. Call one of those “album”.",
    ),
    ("title,album,length,explicit", "It has no “artists” column."),
  )
  tab = open_tab("/")
  import_sheet(tab, header)
  expect said(tab, "error") == ["Nothing was imported. {reason}"]
}

const plain_cut = "Plain Cut,Cy,Estuary,3:00,no"

test "a sheet whose albums are under another heading imports nothing, and says which" {
  tab = open_tab("/")
  import_sheet(tab, "title,artists,Album Name,length,explicit\n{plain_cut}")
  expect said(tab, "error")
    == ["Nothing was imported. It has “Album Name”, but no “album” column. Call that one “album”."]
  expect not exported(tab).contains("Plain Cut")
}

test "an ignored heading is named in a warning that stays until it's dismissed" {
  tab = open_tab("/")
  import_sheet(tab, "title,artists,record,length,explicit\n{plain_cut}")
  expect exported(tab).contains("Plain Cut,Original,Cy,,3:00,no")
  wait(10m)
  expect said(tab, "warning") == ["Ignored 1 column: “record”."]
  tab.click("Dismiss")
  wait(1s)
  expect said(tab, "warning").is_empty()
}

test "there's no such warning if no heading was ignored, or no track was added" {
  tab = open_tab("/")
  import_sheet(tab, "title,artists,length,explicit\nPlain Cut,Cy,3:00,no")
  expect tab.is_visible("Added 1 track.")
  import_sheet(tab, "title,artists,length,explicit,year\nPlain Cut,Cy,3:00,no,2020")
  expect tab.is_visible("Added 0 tracks. Skipped 1 that the library already had.")
  sheet = exported(tab)
  tab.click("Delete all")
  tab.click("Delete them")
  import_sheet(tab, sheet)
  expect tab.is_visible("Added 38 tracks.") and said(tab, "warning").is_empty()
}

test "a sheet with an album column may have that word in another heading too" {
  tab = open_tab("/")
  import_sheet(
    tab,
    "title,artists,album,album artist,year,length,explicit\nPlain Cut,Cy,Estuary,Various,2020,3:00,no",
  )
  expect said(tab, "warning") == ["Ignored 2 columns: “album artist”, “year”."]
  tab.click(role(:tab, "Requests"))
  ask(tab, "plain cut")
  expect order(tab).has("22:52:10 Plain Cut 3:00")
}

// Each column's cell is its own, so the exported library shows which were read.
table Extra | heading: Str   | cell: Str {
  album     | " ALBUM "      | "Shore"
  version   | "Version"      | "Dub"
  name      | "Album Name"   | "Estuary"
  plural    | "albums"       | "Towpath 2"
  joined    | "myALBUMtitle" | "Crumbs 2"
  year      | "year"         | "2020"
  mix       | "version name" | "Remix"
  guest     | "Artist 2"     | "Zed"
  foreign   | "曲名"         | "Quay"
  empty     | ""             | "Unheaded"
  spaces    | " \u{a0}"      | "Spaced"
}

test "each headed column is read or named, and albums are never left behind" (
  before: [Extra],
  after: [Extra],
) {
  set_time_limit(120s)

  first = Set.of(before).keys()
  last = Set.of(after).keys().filter(it => not first.has(it))
  headings = first.map(it => "{it.heading},")
    + ["title,artists,length,explicit"]
    + last.map(it => ",{it.heading}")
  cells = first.map(it => "{it.cell},") + ["Plain Cut,Cy,3:00,no"] + last.map(it => ",{it.cell}")
  tab = open_tab("/")
  import_sheet(tab, "{headings.join("")}\n{cells.join("")}")
  row = exported(tab).lines().first_where(line => line.starts_with("Plain Cut"))
  extras = first + last
  albums = extras.filter(it => it is :name | :plural | :joined)
  expect (row is none) == (not albums.is_empty() and not extras.has(:album))

  unread = if row is some(added) {
    extras.filter(it => it is not :empty | :spaces and not added.contains(it.cell))
  } else {
    albums
  }

  told = said(tab, if row is none { "error" } else { "warning" }).join(" ")
  expect told.is_empty() == unread.is_empty()
  expect extras.filter(it => told.contains("“{it.heading}”")) == unread
}
