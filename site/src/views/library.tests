// Queueing, correcting and deleting the Library's tracks. Imports are in library_files.tests.
import test_tabs { css, open_tab, role }
import ../steps { answer, ask, edit_track, import_rows, open_with, order, search_library }

with test_tabs

test "a queued track goes after the last song, and waits for its limits" {
  tab = open_tab("/")
  search_library(tab, "saltmarsh")
  expect tab.texts(css(".library .title b"))
    == ["Harbour Lights", "Low Tide Disco", "Seagull Summer"]
  tab.click("Queue Seagull Summer (Original)")
  expect order(tab).last_items(3)
    == ["22:44:44 Open time 7:26", "22:52:10 Seagull Summer 4:30", "22:56:40 Open time 3:20"]
  tab.click("Queue Seagull Summer (Original)")
  expect tab.is_visible(
    "“Seagull Summer” has no place after the last song. Check it as a request to see why."
  )
}

test "correcting a queued track changes the running order, and marks a breach" {
  tab = open_tab("/")
  edit_track(tab, "Sodium Light")
  tab.type("Length", "4:18")
  tab.click("It has explicit lyrics")
  tab.click("Save")
  expect order(tab)[1..3] == ["21:42:50 Sodium Light 4:18", "21:47:08 Pocket Money 2:51"]
  expect tab.texts(css(".breach")) == ["In breach: explicit in the clean hours"]
  expect tab.is_disabled("Undo")
}

test "an artist who's added to a track counts in its plays, whether they've aired or are queued" {
  // Tomo Reyes has one play in the last hour, and the radio edit is his alone.
  title = each("Marigold", "Sodium Light")
  tab = open_tab("/")
  edit_track(tab, title)
  tab.type("Artists", "Tomo Reyes,")
  tab.click("Save")
  tab.click(role(:tab, "Requests"))
  ask(tab, "afterglow")
  tab.click("Radio edit")
  expect tab.texts(css(".reasons b")).has("Too soon for Tomo Reyes")
}

test "a correction reaches the plays of a track that was deleted and imported again" {
  tab = open_tab("/")
  tab.click(role(:tab, "Library"))
  tab.click("Delete all")
  tab.click("Delete them")
  import_rows(tab, ["Sodium Light,Halcyon Drive,4:08,no"])
  tab.click("Edit Sodium Light (Original)")
  tab.type("Title", "Sodium Lights")
  tab.type("Artists", "Tomo Reyes,")
  tab.click("Save")
  expect order(tab)[1] == "21:42:50 Sodium Lights 4:08"
  expect tab.texts(css(".to-come .credit"))[1] == "Halcyon Drive & Tomo Reyes"
}

test "a correction leaves another song alone, even one whose id was given out again" {
  tab = open_tab("/")
  search_library(tab, "new")

  // The library is too large to save, and the show isn't.
  tab.set_storage_full(true)
  import_rows(tab, ["New Tide,Ann,3:00,no"])
  tab.set_storage_full(false)
  tab.click("Queue New Tide (Original)")
  tab.close()

  later = open_tab("/")
  search_library(later, "new")
  import_rows(later, ["New Wave,Bo,3:00,no"])
  later.click("Edit New Wave (Original)")
  later.click("Save")
  expect order(later).last_items(2)[0] == "22:44:44 New Tide 3:00"
}

test "a correction reaches a request that was passed on, which then leaves the list when it's played" {
  tab = open_with("heron")
  tab.click("Pass to the next DJ")
  edit_track(tab, "Heron")
  tab.type("Title", "Herons")
  tab.click("Save")
  tab.click(role(:tab, "Requests"))
  expect tab.texts(css(".passed li > span")) == ["“Herons” by Wren Adeyemi (Original)"]
  tab.click("Check Herons again")
  tab.click("Play it next")
  expect tab.count(css(".passed li")) == 0
}

test "a correction still counts in the sample once that's been reset" {
  tab = open_tab("/")
  edit_track(tab, "Sodium Light")
  tab.type("Artists", "Tomo Reyes,")
  tab.click("Save")
  tab.click("Reset the sample show")
  expect tab.texts(css(".to-come .credit"))[1] == "Halcyon Drive & Tomo Reyes"
}

test "a correction that would overrun the show changes nothing" {
  tab = open_tab("/")
  edit_track(tab, "Sodium Light")
  tab.type("Length", "40:00")
  tab.click("Save")
  expect tab.has_text(css("dialog .alert"), "The last song wouldn't end before the show does.")
  tab.click("Cancel")
  expect order(tab)[1] == "21:42:50 Sodium Light 4:08"
  expect tab.has_text(css(".library tbody"), "4:08")
}

test "a deleted track stays in the queue, and still counts" {
  tab = open_tab("/")
  search_library(tab, "pocket")
  tab.click("Delete Pocket Money (Original)")
  tab.click("Delete")
  expect tab.texts(css(".library .title b")).is_empty()
  tab.click(role(:tab, "Requests"))
  ask(tab, "afterglow")
  expect answer(tab)[0] == "Play it after “Last Orders”"
}
