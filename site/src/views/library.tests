import test_tabs { BrowserTab, css, open_tab, role }
import ../steps { answer, ask, import_file, order }

with test_tabs

fn open_library(search: Str) -> BrowserTab {
  tab = open_tab("/")
  tab.click(role(:tab, "Library"))
  tab.type(css(".library input[type=search]"), search)
  test_tabs.wait(1s)
  tab
}

test "a queued track goes after the last song, and waits for its limits" {
  tab = open_library("saltmarsh")
  expect tab.texts(css(".library .title b"))
    == ["Harbour Lights", "Low Tide Disco", "Seagull Summer"]
  tab.click("Queue Seagull Summer (Original)")
  expect order(tab).last_items(3)
    == ["22:44:44 Open time 7:26", "22:52:10 Seagull Summer 4:30", "22:56:40 Open time 3:20"]
  tab.click("Queue Seagull Summer (Original)")
  expect tab.is_visible(
    "“Seagull Summer” has no place after the last song. Check it as a request to see why."
  )
}

test "correcting a queued track changes the running order, and marks a breach" {
  tab = open_library("sodium")
  tab.click("Edit Sodium Light (Original)")
  tab.type("Length", "4:18")
  tab.click("It has explicit lyrics")
  tab.click("Save")
  expect order(tab)[1..3] == ["21:42:50 Sodium Light 4:18", "21:47:08 Pocket Money 2:51"]
  expect tab.texts(css(".breach")) == ["In breach: explicit in the clean hours"]
  expect tab.is_disabled("Undo")
}

test "an artist who's added to a track counts in its plays, whether they've aired or are queued" {
  // Tomo Reyes has one play in the last hour, and the radio edit is his alone.
  title = each("Marigold", "Sodium Light")
  tab = open_library(title)
  tab.click("Edit {title} (Original)")
  tab.type("Artists", "Tomo Reyes,")
  tab.click("Save")
  tab.click(role(:tab, "Requests"))
  ask(tab, "afterglow")
  tab.click("Radio edit")
  expect tab.texts(css(".reasons b")).has("Too soon for Tomo Reyes")
}

test "a correction reaches the plays of a track that was deleted and imported again" {
  tab = open_library("")
  tab.click("Delete all")
  tab.click("Delete them")
  import_file(tab, "title,artists,length,explicit\nSodium Light,Halcyon Drive,4:08,no")
  tab.click("Edit Sodium Light (Original)")
  tab.type("Title", "Sodium Lights")
  tab.type("Artists", "Tomo Reyes,")
  tab.click("Save")
  expect order(tab)[1] == "21:42:50 Sodium Lights 4:08"
  expect tab.texts(css(".to-come .credit"))[1] == "Halcyon Drive & Tomo Reyes"
}

test "a correction leaves another song alone, even one whose id was given out again" {
  tab = open_library("new")
  header = "title,artists,length,explicit\n"

  // The library is too large to save, and the show isn't.
  tab.set_storage_full(true)
  import_file(tab, "{header}New Tide,Ann,3:00,no")
  tab.set_storage_full(false)
  tab.click("Queue New Tide (Original)")
  tab.close()

  later = open_library("new")
  import_file(later, "{header}New Wave,Bo,3:00,no")
  later.click("Edit New Wave (Original)")
  later.click("Save")
  expect order(later).last_items(2)[0] == "22:44:44 New Tide 3:00"
}

test "a correction reaches a request that was passed on, which then leaves the list when it's played" {
  tab = open_library("heron")
  tab.click(role(:tab, "Requests"))
  ask(tab, "heron")
  tab.click("Pass to the next DJ")
  tab.click(role(:tab, "Library"))
  tab.click("Edit Heron (Original)")
  tab.type("Title", "Herons")
  tab.click("Save")
  tab.click(role(:tab, "Requests"))
  expect tab.texts(css(".passed li > span")) == ["“Herons” by Wren Adeyemi (Original)"]
  tab.click("Check Herons again")
  tab.click("Play it next")
  expect tab.count(css(".passed li")) == 0
}

test "a correction still counts in the sample once that's been reset" {
  tab = open_library("sodium")
  tab.click("Edit Sodium Light (Original)")
  tab.type("Artists", "Tomo Reyes,")
  tab.click("Save")
  tab.click("Reset the sample show")
  expect tab.texts(css(".to-come .credit"))[1] == "Halcyon Drive & Tomo Reyes"
}

test "a correction that would overrun the show changes nothing" {
  tab = open_library("sodium")
  tab.click("Edit Sodium Light (Original)")
  tab.type("Length", "40:00")
  tab.click("Save")
  expect tab.has_text(css("dialog .alert"), "The last song wouldn't end before the show does.")
  tab.click("Cancel")
  expect order(tab)[1] == "21:42:50 Sodium Light 4:08"
  expect tab.has_text(css(".library tbody"), "4:08")
}

test "a deleted track stays in the queue, and still counts" {
  tab = open_library("pocket")
  tab.click("Delete Pocket Money (Original)")
  tab.click("Delete")
  expect tab.texts(css(".library .title b")).is_empty()
  tab.click(role(:tab, "Requests"))
  ask(tab, "afterglow")
  expect answer(tab)[0] == "Play it after “Last Orders”"
}

test "an exported library can be imported after everything is deleted" {
  tab = open_library("")
  tab.click("Export")
  saved = tab.downloads()[0].text()
  tab.click("Delete all")
  tab.click("Delete them")
  expect tab.is_visible("There are no tracks yet. Add one, or import a spreadsheet.")
  import_file(tab, saved)
  expect tab.is_visible("Added 37 tracks.")
  import_file(
    tab,
    "title,artists,length,explicit\nHeron,Wren Adeyemi,3:29,no\nNew,Ann & Bo,3:00,no",
  )
  expect tab.is_visible("Added 1 track. Skipped 1 that the library already had.")
  expect tab.has_text(css(".toasts"), "“Ann & Bo” counts as one artist.")
}

test "a row that differs from the library's version is named, and isn't said to be there already" {
  tab = open_library("tide")
  rows = ["Tide,Ann,3:00,no", "Tide (feat. Mara Voss),Ann,4:00,yes", "tide,ann,3:00,no"]
  import_file(tab, "title,artists,length,explicit\n{rows.join("\n")}")
  expect tab.is_visible("Added 1 track. Skipped 1 that the library already had.")
  expect tab.has_text(css(".toasts"), "Left out 1 row that differs from the library's version.")
  expect tab.texts(css(".differing li")) == ["“Tide” by Ann & Mara Voss (Original), 4:00, explicit"]
  tab.click("Hide the rows")
  expect tab.count(css(".differing")) == 0
}

test "a sheet with one bad row imports nothing" {
  tab = open_library("ann")
  import_file(tab, "title,artists,length,explicit\nGood,Ann,3:00,no\nBad,Ann,soon,no")
  expect tab.has_text(css(".toasts"), "Nothing was imported. Line 3: Give the length")
  expect not tab.texts(css(".library .title b")).has("Good")
}

test "hundreds of names that may be several are all listed, with one warning" {
  tab = open_library("")
  names = List.filled_by(300, i => "Ann & Bo {i}")
  rows = names.map(name => "New,{name},3:00,no\n")
  import_file(tab, "title,artists,length,explicit\n{rows.join("")}")
  expect tab.texts(css(".doubtful li")) == names
  expect tab.count(css(".toast[data-kind=warning]")) == 1
  expect tab.has_text(css(".toasts"), "Added 300 names that may be several artists.")
}

test "imported names stay listed until they're corrected or hidden, and skipped rows add none" {
  tab = open_library("new")
  header = "title,artists,length,explicit\n"
  import_file(tab, "{header}New 1,Ann & Bo,3:00,no")
  import_file(tab, "{header}New 2,Cy/Di,3:00,no\nHeron,Wren Adeyemi; Ed & Flo,3:29,no")
  tab.click(role(:tab, "Requests"))
  tab.click(role(:tab, "Library"))
  expect tab.texts(css(".doubtful li")) == ["Ann & Bo", "Cy/Di"]

  tab.type(css(".library input[type=search]"), "new")
  test_tabs.wait(1s)
  tab.click("Edit New 1 (Original)")
  tab.click(css(".chip-remove"))
  tab.type("Artists", "Ann,Bo,")
  tab.click("Save")
  expect tab.texts(css(".doubtful li")) == ["Cy/Di"]
  tab.click("Hide the list")
  expect tab.count(css(".doubtful")) == 0
}

// What each warning says, without its button.
fn warnings(tab: BrowserTab) -> List<Text> {
  tab.texts(css(".toast[data-kind=warning]")).map(text => text.replace(" ×", ""))
}

test "a blank explicit cell is taken as clean, with a warning that stays until it's dismissed" {
  tab = open_library("zed")
  import_file(tab, "title,artists,length,explicit\nFilth,Zed,3:00,\nCalm,Zed,3:00,no")
  expect tab.is_visible("Added 2 tracks.")
  expect tab.texts(css(".library .title")) == ["Calm", "Filth"]
  tab.click(role(:tab, "Requests"))
  test_tabs.wait(10m)
  expect warnings(tab) == ["1 added track had a blank explicit cell, and is taken as clean."]
  tab.click("Dismiss")
  test_tabs.wait(1s)
  expect warnings(tab).is_empty()
}

table Mark | written: Str {
  empty    | ""
  spaces   | "  "
  clean    | "no"
  explicit | "yes"
}

// The sample's library has the last of these already.
table Song | written: Str {
  tide     | "Tide,Ann"
  wave     | "Wave,Ann"
  foam     | "Foam,Bo"
  heron    | "Heron,Wren Adeyemi"
}

test "the warning counts just the added tracks whose own row was blank" (rows: [(Song, Mark)]) {
  set_time_limit(120s)

  tab = open_tab("/")
  tab.click(role(:tab, "Library"))
  lines = rows.map(((song, mark)) => "{song.written},3:29,{mark.written}\n")
  import_file(tab, "title,artists,length,explicit\n{lines.join("")}")
  guesses = [Song.tide, :wave, :foam].count(
    song => rows.first_where(row => row.0 == song)?.1 is some(:empty | :spaces)
  )
  expect warnings(tab).filter(text => text.contains("blank")) == match guesses {
    0 => []
    1 => ["1 added track had a blank explicit cell, and is taken as clean."]
    else => ["{guesses} added tracks had a blank explicit cell, and are taken as clean."]
  }
}

test "an empty row is skipped, and still counts as a line" {
  tab = open_library("zed")
  text = "title,artists,length,explicit\nFilth,Zed,3:00,\n,,,\nCalm,Zed,3:00,no"
  import_file(tab, "{text}\n,Zed,3:00,no")
  expect tab.is_visible("Nothing was imported. Line 5: Give the track a title.")
  expect tab.texts(css(".library .title")).is_empty() and warnings(tab).is_empty()
  import_file(tab, text)
  expect tab.is_visible("Added 2 tracks.")
  expect warnings(tab) == ["1 added track had a blank explicit cell, and is taken as clean."]
}
