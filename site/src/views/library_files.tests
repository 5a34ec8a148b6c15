// What an import says of a sheet's headings.
import test_tabs { BrowserTab, css, open_tab, role, wait }
import ../steps { ask, import_file, order }

with test_tabs

fn open_and_import(sheet: Str) -> BrowserTab {
  tab = open_tab("/")
  tab.click(role(:tab, "Library"))
  import_file(tab, sheet)
  tab
}

// What each toast of a kind says, without its button.
fn said(tab: BrowserTab, kind: Str) -> List<Text> {
  tab.texts(css(".toast[data-kind={kind}]")).map(text => text.replace(" ×", ""))
}

// The sheet that the page exports.
fn exported(tab: BrowserTab) -> Text {
  tab.click("Export")
  (tab.downloads().last() else panic("nothing was exported")).text()
}

const plain_cut = "Plain Cut,Cy,Estuary,3:00,no"

test "a sheet whose albums are under another heading imports nothing, and says which" {
  tab = open_and_import("title,artists,Album Name,length,explicit\n{plain_cut}")
  expect said(tab, "error")
    == ["Nothing was imported. It has “Album Name”, but no “album” column. Call that one “album”."]
  expect not exported(tab).contains("Plain Cut")
}

test "an ignored heading is named in a warning that stays until it's dismissed" {
  tab = open_and_import("title,artists,record,length,explicit\n{plain_cut}")
  expect exported(tab).contains("Plain Cut,Original,Cy,,3:00,no")
  wait(10m)
  expect said(tab, "warning") == ["Ignored 1 column: “record”."]
  tab.click("Dismiss")
  wait(1s)
  expect said(tab, "warning").is_empty()
}

test "there's no such warning if no heading was ignored, or no track was added" {
  tab = open_and_import("title,artists,length,explicit\nPlain Cut,Cy,3:00,no")
  expect tab.is_visible("Added 1 track.")
  import_file(tab, "title,artists,length,explicit,year\nPlain Cut,Cy,3:00,no,2020")
  expect tab.is_visible("Added 0 tracks. Skipped 1 that the library already had.")
  sheet = exported(tab)
  tab.click("Delete all")
  tab.click("Delete them")
  import_file(tab, sheet)
  expect tab.is_visible("Added 38 tracks.") and said(tab, "warning").is_empty()
}

test "a sheet with an album column may have that word in another heading too" {
  tab = open_and_import(
    "title,artists,album,album artist,year,length,explicit\nPlain Cut,Cy,Estuary,Various,2020,3:00,no"
  )
  expect said(tab, "warning") == ["Ignored 2 columns: “album artist”, “year”."]
  tab.click(role(:tab, "Requests"))
  ask(tab, "plain cut")
  expect order(tab).has("22:52:10 Plain Cut 3:00")
}

// Each column's cell is its own, so the exported library shows which were read.
table Extra | heading: Str   | cell: Str {
  album     | " ALBUM "      | "Shore"
  version   | "Version"      | "Dub"
  name      | "Album Name"   | "Estuary"
  plural    | "albums"       | "Towpath 2"
  joined    | "myALBUMtitle" | "Crumbs 2"
  year      | "year"         | "2020"
  mix       | "version name" | "Remix"
  guest     | "Artist 2"     | "Zed"
  foreign   | "曲名"         | "Quay"
  empty     | ""             | "Unheaded"
  spaces    | " \u{a0}"      | "Spaced"
}

test "each headed column is read or named, and albums are never left behind" (
  before: [Extra],
  after: [Extra],
) {
  set_time_limit(120s)

  first = Set.of(before).keys()
  last = Set.of(after).keys().filter(it => not first.has(it))
  headings = first.map(it => "{it.heading},")
    + ["title,artists,length,explicit"]
    + last.map(it => ",{it.heading}")
  cells = first.map(it => "{it.cell},") + ["Plain Cut,Cy,3:00,no"] + last.map(it => ",{it.cell}")
  tab = open_and_import("{headings.join("")}\n{cells.join("")}")
  row = exported(tab).lines().first_where(line => line.starts_with("Plain Cut"))
  extras = first + last
  albums = extras.filter(it => it is :name | :plural | :joined)
  expect (row is none) == (not albums.is_empty() and not extras.has(:album))

  unread = if row is some(added) {
    extras.filter(it => it is not :empty | :spaces and not added.contains(it.cell))
  } else {
    albums
  }

  told = said(tab, if row is none { "error" } else { "warning" }).join(" ")
  expect told.is_empty() == unread.is_empty()
  expect extras.filter(it => told.contains("“{it.heading}”")) == unread
}
