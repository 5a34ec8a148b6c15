// Who the track form credits, as names are typed and picked in Artists.
import test_tabs { BrowserTab, css, open_tab, role, wait }
import ../steps { import_file, open_live, order, queue_last }

with test_tabs

fn suggestions(tab: BrowserTab) -> List<Text> { tab.texts(css("dialog [role=option]")) }

fn begin_song(tab: BrowserTab, title: Str, artist: Str) {
  tab.type("Which song?", title)
  tab.press("escape")
  tab.click("Add a new song")
  tab.type("Length", "3:00")
  tab.type("Artists", artist)
}

// Presses Enter in Artists, saves the song, and gives its length and its artists.
fn enter_and_save(tab: BrowserTab) -> List<Text> {
  tab.press("enter")
  tab.click("Save")
  tab.texts(css(".version small"))
}

test "Enter credits Queen, and not a band whose name has that in it" {
  set_time_limit(120s)

  tab = open_live()
  tab.click(role(:tab, "Library"))
  rows = ["Go,Queens of the Stone Age,3:00,no", "One,Queen,3:00,no", "Two,Queen,3:00,no"]
  import_file(tab, "title,artists,length,explicit\n{rows.join("\n")}")
  for title in ["One", "Two"] { queue_last(tab, title) }
  tab.click(role(:tab, "Requests"))
  wait(7m - 2s)
  begin_song(tab, "Three", "Queen")
  expect enter_and_save(tab) == ["3:00 · Queen"]
  expect order(tab).has("10:03:00 Three 3:00")
}

test "Enter credits a new artist as typed, and the arrows pick one from the library" {
  tab = open_tab("/")
  begin_song(tab, "First", "Yes")
  expect enter_and_save(tab) == ["3:00 · Yes"]
  begin_song(tab, "Second", "Mara")
  tab.press("down")
  expect enter_and_save(tab) == ["3:00 · Mara Voss"]
  expect order(tab).has("22:03:00 Second 3:00")
}

test "an artist whose whole name is typed is offered, however many others have it in theirs" {
  tab = open_tab("/")
  tab.click(role(:tab, "Library"))
  artists = ["Hannah", "Joanna", "Annie", "Danny", "Suzanne", "Manny", "Ann"]
  rows = artists.map(artist => "Tide,{artist},3:00,no")
  import_file(tab, "title,artists,length,explicit\n{rows.join("\n")}")
  tab.click(role(:tab, "Requests"))
  begin_song(tab, "Third", "Ann")
  expect suggestions(tab).has("Ann")
  expect enter_and_save(tab) == ["3:00 · Ann"]
}
